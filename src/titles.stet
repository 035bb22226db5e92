// What the rules about money need to know of a plugin.
import json { Json }
import sql { Row }
import ./money { Cents }

// A promised title ends up released or canceled, and then stays so.
pub type Status = promised | released | canceled
pub Status is Json
pub Status is Row

pub data Title is Row { id: Int, price_cents: Cents, status: Status }
