import keys
import sql
import server/scenarios { Reply }
import server/test_db
import ./database
import ./lookups { a, with_sales }
import ./main
import ./scenes {
  add_account, add_bundle, add_plugin, by_address, column, developer, has_no_items, is_conflict,
  is_unknown_customer, references_in, refund, refunds_in, refuses_field, sell, test_keys,
  with_server,
}

with scenarios
with Keys, keys.KeyChecks = test_keys()

// ## Spelling

test "capitals and the way that an accent is written don't matter, but a plus does" {
  with_sales((shop, ann) => {
    _ = sell(shop.client, "zo\u{eb}@example.com", "S3", [a], 10_000)
    _ = sell(shop.client, "ann+shop@example.com", "S4", [a], 10_000)
    expect references_in(shop.client.get(by_address("/purchases", "ZOE\u{308}@EXAMPLE.COM")))
      == ["S3"]
    expect references_in(shop.client.get(by_address("/purchases", "ann+shop@example.com")))
      == ["S4"]
    expect references_in(developer().get(by_address("/purchases", ann.email))) == ["S1", "D1"]
  })
}

test "a purchase is credited whichever way its store spelled the address" {
  with_server(() => {
    (echo, tape) = (add_plugin("Echo", 10_000), add_plugin("Tape", 10_000))
    both = add_bundle("Both", 15_000, [echo, tape])
    for (known, reported) in [
      ("νίκος.π@example.com", "ΝΊΚΟΣ.Π@EXAMPLE.COM"),
      ("jos\u{e9}@example.com", "jose\u{301}@example.com"),
    ] {
      id = add_account(known, "customer").int_at("id")
      expect sell(developer(), reported, known, [echo], 10_000).status() == 201
      expect developer().get("/customers/{id}/quotes/{both}").int_at("price_cents") == 5_000
    }
  })
}

test "addresses that only look alike are two customers" {
  with_sales((_, _) => {
    for (name, other) in [("ışık", "IŞIK"), ("straße", "STRASSE"), ("o'b", "o’b")] {
      id = sell(developer(), "{name}@example.com", name, [a], 10_000).int_at("customer_id")
      found = developer().get(by_address("/purchases", "{other}@example.com"))
      expect is_unknown_customer(found)
      sold = sell(developer(), "{other}@example.com", other, [a], 10_000)
      expect sold.status() == 201 and sold.int_at("customer_id") != id
    }
  })
}

// This tries each letter of most alphabets. A few, such as ß and ı, become other letters when
// they're capitalized, so those aren't tried in capitals.
test "every spelling of an address is stored alike" {
  for code in 0xc0..0x2000 {
    letter = "{Char.of(u32(code)) else continue}"
    capital = unicode.upper(letter)
    has_capital = unicode.lower(capital) == letter or unicode.lower("a{capital}") == "a{letter}"

    for name in ["ab{letter}.c", "a{letter}b.c", "ab.c{letter}"] {
      typed = Email.of("{name}@example.com") else continue
      var spellings: List<Text> = [unicode.nfd(typed), unicode.nfc(typed), unicode.lower(typed)]
      if has_capital { spellings.push(unicode.upper(typed)) }
      for spelling in spellings {
        expect stored_form(Email.of(spelling) else continue) == stored_form(typed)
      }

      expect stored_form(stored_form(typed)) == stored_form(typed)

      // No two people's addresses are merged.
      expect unicode.name_key(stored_form(typed)) == unicode.name_key(typed)
    }
  }
}

test "accounts that were stored in another spelling are still found" {
  // Accounts 3 and 4 have one address, and so do 5 and 6.
  accounts: Sql = """
    insert into account (role, email) values
      ('customer', 'νικος@example.com'),
      ('customer', 'jose\u{301}@example.com'), ('customer', 'jos\u{e9}@example.com'),
      ('customer', 'ςς@example.com'), ('customer', 'σς@example.com'),
      ('reseller', 'νικος@example.com')
    """
  test_db.run(main.main, database.before_respelling, inserts: [accounts], () => {
    echo = add_plugin("Echo", 10_000)
    for (name, id) in [("νικος", 2), ("jose\u{301}", 4), ("σς", 5)] {
      sold = sell(developer(), "{name}@example.com", name, [echo], 10_000)
      expect sold.int_at("customer_id") == id
      found = developer().get(by_address("/purchases", "{name}@example.com"))
      expect column(found, "items", "id") == [sold.int_at("id")]
    }

    expect is_conflict(add_account("νικος@example.com", "reseller"), "email_taken")
    expect developer().get("/accounts").int_at("items.size") == 6
  })
}

// ## Length

test "a seller finds a sale and its refund by the address that they reported, however odd" {
  with_sales((shop, _) => {
    longest = "{"é".repeat(32)}@{"{"d".repeat(61)}.".repeat(3)}com"
    expect longest.size == 254

    for email in [
      longest,
      "{"İ".repeat(32)}@example.com",  // In lower case, it's longer than an address may be.
      "ΝΊΚΟΣ@BÜCHER.example",
      "o'b&limit=1#?/%41@example.com",
      shop.email,
    ] {
      id = sell(shop.client, email, email.first_bytes(99), [a], 7).int_at("id")
      expect refund(shop.client, id).status() == 200
      expect column(shop.client.get(by_address("/purchases", email)), "items", "id") == [id]
      expect refunds_in(shop.client.get(by_address("/refunds", email))) == [(id, 7)]
    }
  })
}

test "a long address finds its customer with its accents apart, on every route that takes one" {
  with_sales((_, _) => {
    for name in ["αλεξάνδρα.παπακωνσταντινοπούλου", "대한민국음악제작소"] {
      expect name.size <= 64 and unicode.nfd(name).size > 64
      apart = unicode.nfd("{name}@example.com")
      id = sell(developer(), "{name}@example.com", name, [a], 10_000).int_at("customer_id")

      expect references_in(developer().get(by_address("/purchases", apart))) == [name]
      expect has_no_items(developer().get(by_address("/refunds", apart)))
      found = developer().get("/accounts?email={apart.percent_encode()}")
      expect column(found, "items", "id") == [id]
      expect is_conflict(add_account(apart, "customer"), "email_taken")
      expect sell(developer(), apart, "{name} 2", [a], 10_000).int_at("customer_id") == id
    }
  })
}

fn sell_to(name: Str) -> Reply { sell(developer(), "{name}@example.com", name, [a], 10_000) }

test "an address is short enough if it fits as it's sent, or as it's kept" {
  with_sales((_, _) => {
    id = sell_to("e\u{301}".repeat(32)).int_at("customer_id")
    expect sell_to("\u{e9}".repeat(32)).int_at("customer_id") == id
    expect sell_to("\u{130}".repeat(32)).status() == 201
    for name in ["e\u{301}".repeat(33), "\u{e9}".repeat(33), "a".repeat(65)] {
      expect refuses_field(sell_to(name), "customer_email")
    }
  })
}

// Returns as many of the letter as fit in `size` bytes, after any a's that it takes to fill them.
fn filled(letter: Str, size: Int) -> Text {
  "a".repeat(size % letter.size) + letter.repeat(size / letter.size)
}

fn address_of(letter: Str, name_size: Int, size: Int) -> Text {
  start = "{filled(letter, name_size)}@{"{filled(letter, 60)}.".repeat(3)}"
  start + "a".repeat(size - start.size)
}

test "in any letter, the longest address is taken with its accents joined or apart, and no longer" {
  // The second range has a sample of Korean's syllables, and the third has Japanese's.
  (first, end) = each((0xc0, 0x2000), (0xac00, 0xad00), (0x3041, 0x30ff))
  for code in first..end {
    letter = stored_form("{Char.of(u32(code)) else continue}")
    if not unicode.is_letter(letter.char_list()[0]) { continue }
    if Email.of("{letter}@{letter}.com") is none { continue }

    for (name_size, size, fits) in [(64, 254, true), (65, 254, false), (64, 255, false)] {
      kept = address_of(letter, name_size, size)
      expect (Email.of(kept) is not none) == fits
      expect (Email.of(unicode.nfd(kept)) is not none) == fits
    }
  }
}
