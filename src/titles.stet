// What the rules about money need to know of a plugin.
import json { Json }
import sql { Row }

// A promised title ends up released or canceled, and then stays so.
pub type Status = promised | released | canceled
pub Status is Json
pub Status is Row
