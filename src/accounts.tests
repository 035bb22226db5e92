import keys
import server/db { Schema }
import server/scenarios { anonymous }
import server/test_db
import ./database
import ./main
import ./scenes { add_customer, add_reseller, developer, is_conflict, test_keys, with_server }

with scenarios
with Keys, keys.KeyChecks = test_keys()

test "an address has one account in each role, however it's capitalized" {
  with_server(() => {
    expect scenes.add_account("Ann@Example.com", "customer").text_at("email") == "ann@example.com"
    expect is_conflict(scenes.add_account("ann@example.com", "customer"), "email_taken")
    expect scenes.add_account("ann@example.com", "reseller").status() == 201
  })
}

test "an account needs an address, a lesser role and the developer's token" {
  with_server(() => {
    expect scenes.add_account("ann", "customer").status() == 400
    expect scenes.add_account("ann@example.com", "developer").status() == 400
    expect anonymous().post("/accounts", `{"email":"a@example.com","role":"customer"}`).status()
      == 401
  })
}

test "only the developer hands out tokens, and a new token ends the last one" {
  with_server(() => {
    ann = add_customer("ann")
    expect ann.client.get("/me").int_at("id") == ann.id
    expect add_reseller("shop").client.post("/accounts/{ann.id}/token", "").status() == 403
    expect developer().post("/accounts/{ann.id}/token", "").status() == 201
    expect ann.client.get("/me").status() == 401
  })
}

test "a token that's asked for again under its idempotency key is a new one" {
  with_server(() => {
    path = "/accounts/{add_customer("ann").id}/token"
    store = developer().with_header("idempotency-key", "k")
    (first, second) = (store.post(path, ""), store.post(path, ""))
    expect first.status() == 201 and second.status() == 201
    expect scenes.with_token("ann", first.text_at("token")).get("/me").status() == 401
    expect scenes.with_token("ann", second.text_at("token")).get("/me").status() == 200
  })
}

test "the developer's own account can't be given a stored token" {
  with_server(() => {
    id = developer().get("/me").int_at("id")
    expect developer().post("/accounts/{id}/token", "").status() == 404
  })
}

test "the developer finds an account by its address" {
  with_server(() => {
    (ann, bo) = (add_customer("ann"), add_customer("bo"))
    expect developer().get("/accounts").int_at("items.size") == 2
    expect developer().get("/accounts?email=BO@example.com").int_at("items.0.id") == bo.id
    expect ann.client.get("/accounts").status() == 403
  })
}

test "a purchase is credited whichever way its store spelled the address" {
  with_server(() => {
    (echo, tape) = (scenes.add_plugin("Echo", 10_000), scenes.add_plugin("Tape", 10_000))
    both = scenes.add_bundle("Both", 15_000, [echo, tape])
    for (known, reported) in [
      ("νίκος.π@example.com", "ΝΊΚΟΣ.Π@EXAMPLE.COM"),
      ("jos\u{e9}@example.com", "jose\u{301}@example.com"),
    ] {
      id = scenes.add_account(known, "customer").int_at("id")
      expect scenes.sell(developer(), reported, known, [echo], 10_000).status() == 201
      expect developer().get("/customers/{id}/quotes/{both}").int_at("price_cents") == 5_000
    }
  })
}

test "addresses that only look alike are two customers" {
  with_server(() => {
    a = scenes.add_plugin("A", 10_000)
    for (name, other) in [("ışık", "IŞIK"), ("straße", "STRASSE"), ("o'b", "o’b")] {
      id = scenes.sell(developer(), "{name}@example.com", name, [a], 10_000).int_at("customer_id")
      found = developer().get(scenes.by_address("/purchases", "{other}@example.com"))
      expect scenes.is_unknown_customer(found)
      sold = scenes.sell(developer(), "{other}@example.com", other, [a], 10_000)
      expect sold.status() == 201 and sold.int_at("customer_id") != id
    }
  })
}

// This tries each letter of most alphabets. A few, such as ß and ı, become other letters when
// they're capitalized, so those aren't tried in capitals.
test "every spelling of an address is stored alike" {
  for code in 0xc0..0x2000 {
    letter = "{Char.of(u32(code)) else continue}"
    capital = unicode.upper(letter)
    has_capital = unicode.lower(capital) == letter or unicode.lower("a{capital}") == "a{letter}"

    for name in ["ab{letter}.c", "a{letter}b.c", "ab.c{letter}"] {
      typed = Email.of("{name}@example.com") else continue
      var spellings: List<Text> = [unicode.nfd(typed), unicode.nfc(typed), unicode.lower(typed)]
      if has_capital { spellings.push(unicode.upper(typed)) }
      for spelling in spellings {
        expect stored_form(Email.of(spelling) else continue) == stored_form(typed)
      }

      expect stored_form(stored_form(typed)) == stored_form(typed)

      // No two people's addresses are merged.
      expect unicode.name_key(stored_form(typed)) == unicode.name_key(typed)
    }
  }
}

// Returns as many of the letter as fit in `size` bytes, after any a's that it takes to fill them.
fn filled(letter: Str, size: Int) -> Text {
  "a".repeat(size % letter.size) + letter.repeat(size / letter.size)
}

fn address_of(letter: Str, name_size: Int, size: Int) -> Text {
  start = "{filled(letter, name_size)}@{"{filled(letter, 60)}.".repeat(3)}"
  start + "a".repeat(size - start.size)
}

test "in any letter, the longest address is taken with its accents joined or apart, and no longer" {
  // The second range has a sample of Korean's syllables, and the third has Japanese's.
  (first, end) = each((0xc0, 0x2000), (0xac00, 0xad00), (0x3041, 0x30ff))
  for code in first..end {
    letter = stored_form("{Char.of(u32(code)) else continue}")
    if not unicode.is_letter(letter.char_list()[0]) { continue }
    if Email.of("{letter}@{letter}.com") is none { continue }

    for (name_size, size, fits) in [(64, 254, true), (65, 254, false), (64, 255, false)] {
      kept = address_of(letter, name_size, size)
      expect (Email.of(kept) is not none) == fits
      expect (Email.of(unicode.nfd(kept)) is not none) == fits
    }
  }
}

test "accounts that were stored in another spelling are still found" {
  older = database.Migrations.steps[..26]  // Those before respell_addresses.

  // Accounts 3 and 4 have one address, and so do 5 and 6.
  accounts: Sql = """
    insert into account (role, email) values
      ('customer', 'νικος@example.com'),
      ('customer', 'jose\u{301}@example.com'), ('customer', 'jos\u{e9}@example.com'),
      ('customer', 'ςς@example.com'), ('customer', 'σς@example.com'),
      ('reseller', 'νικος@example.com')
    """
  test_db.run(main.main, older, inserts: [accounts], () => {
    echo = scenes.add_plugin("Echo", 10_000)
    for (name, id) in [("νικος", 2), ("jose\u{301}", 4), ("σς", 5)] {
      sold = scenes.sell(developer(), "{name}@example.com", name, [echo], 10_000)
      expect sold.int_at("customer_id") == id
      found = developer().get(scenes.by_address("/purchases", "{name}@example.com"))
      expect scenes.column(found, "items", "id") == [sold.int_at("id")]
    }

    expect is_conflict(scenes.add_account("νικος@example.com", "reseller"), "email_taken")
    expect developer().get("/accounts").int_at("items.size") == 6
  })
}
