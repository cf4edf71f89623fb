// The seller's settings for how much is enough for a listing. They count its units.
import json { Json }
import sql { Row }

pub type MaxOffer = Int where 1 <= it <= 1_000_000
pub type TopUpAt = Int where 0 <= it <= 999_999

pub data Settings { max_offer: MaxOffer? = none, top_up_at: TopUpAt? = none }
  where (top_up_at else 0) < (max_offer else Int.max_value()), "top_up_at must be below max_offer"

pub Settings is Json { writes_null = true }
pub Settings is Row

pub fn Settings.most(self) -> Int { @max_offer else Int.max_value() }
