// What the rules about money need to know of a plugin.
import json { Json }
import sql { Row }
import ./money { Cents }

// A promised title ends up released or canceled, and then stays so.
pub type Status = promised | released | canceled
pub Status is Json
pub Status is Row

pub data Title is Row { id: Int, price_cents: Cents, status: Status }

// An amount that's assigned to one title.
pub data Share is Json { plugin_id: Int, cents: Cents }

// Whether two lists have just the same titles, in any order.
pub fn are_same(plugin_ids: [Int], other_ids: [Int]) -> Bool {
  claim result == every id: Int { plugin_ids.has(id) == other_ids.has(id) }

  Set.of(plugin_ids) == Set.of(other_ids)
}

// Whether `cents` is this title's part of `total`, to within a cent. That goes by the titles'
// prices, or evenly if they're all free.
pub spec fn is_part_for(title: Title, titles: [Title], total: Int, cents: Int) -> Bool {
  whole = titles.sum(each => each.price_cents)
  if whole > 0 {
    money.is_in_proportion(cents, total, title.price_cents, whole)
  } else {
    money.is_in_proportion(cents, total, 1, titles.size)
  }
}

// Shares `total` among the titles, in proportion to their list prices.
pub fn share_out(total: Cents, titles: [Title]) -> List<Share> {
  require not titles.is_empty()
  claim result.size == titles.size
  claim every i in 0..titles.size { result[i].plugin_id == titles[i].id }
  claim result.sum(share => share.cents) == total
  claim every i in 0..titles.size { is_part_for(titles[i], titles, total, result[i].cents) }

  // If no more than the list prices was paid, no title is given more than its own.
  claim if total <= titles.sum(title => title.price_cents) {
    every i in 0..titles.size { result[i].cents <= titles[i].price_cents }
  }

  amounts = money.split(total, titles.map(title => title.price_cents))
  List.filled_by(titles.size, i => Share { plugin_id: titles[i].id, cents: amounts[i] })
}

// Returns a bundle's price once one of its titles has been taken out.
pub fn price_without(plugin_id: Int, price: Cents, bundle: [Title]) -> Cents {
  require bundle.any(title => title.id == plugin_id)
  claim any title in bundle {
    title.id == plugin_id and is_part_for(title, bundle, price, price - result)
  }

  // Nobody is asked for more for less, or for anything for an empty bundle.
  claim result <= price
  claim if bundle.size == 1 { result == 0 }

  at = bundle.find_where(title => title.id == plugin_id) else panic("it's in the bundle")
  price - share_out(price, bundle)[at].cents
}
