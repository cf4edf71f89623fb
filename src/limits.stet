// The seller's settings for how much is enough for a listing. They count its units.
import json { Json }
import sql { Row }

pub type MaxOffer = Int where 1 <= it <= 1_000_000

pub data Limits { max_offer: MaxOffer? = none }
pub Limits is Json { writes_null = true }
pub Limits is Row

pub fn Limits.most(self) -> Int { @max_offer else Int.max_value() }
