// What the rules about money need to know of a plugin.
import json { Json }
import sql { Row }
import ./money { Cents }

// A promised title ends up released or canceled, and then stays so.
pub type Status = promised | released | canceled
pub Status is Json
pub Status is Row

pub data Title is Row { id: Int, price_cents: Cents, status: Status }

// An amount that's assigned to one title.
pub data Share is Json { plugin_id: Int, cents: Cents }

// Shares `total` among the titles, in proportion to their list prices.
pub fn share_out(total: Cents, titles: [Title]) -> List<Share> {
  require not titles.is_empty()
  claim result.size == titles.size
  claim every i in 0..titles.size { result[i].plugin_id == titles[i].id }
  claim result.sum(share => share.cents) == total

  amounts = money.split(total, titles.map(title => title.price_cents))
  List.filled_by(titles.size, i => Share { plugin_id: titles[i].id, cents: amounts[i] })
}
