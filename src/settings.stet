// The seller's settings for how much is enough for a listing. They count its units.
import json { Json }
import sql { Row }

pub type MaxOffer = Int where 1 <= it <= 1_000_000
pub type TopUpAt = Int where 0 <= it <= 999_999

pub data Settings { max_offer: MaxOffer? = none, top_up_at: TopUpAt? = none }
  where (top_up_at else 0) < (max_offer else Int.max_value()), "top_up_at must be below max_offer"

pub Settings is Json { writes_null = true }
pub Settings is Row

pub fn Settings.most(self) -> Int { @max_offer else Int.max_value() }

// A low offer shows by itself that a top-up has begun. `is_mid_top_up` remembers one that's still
// short of its share, since a first raise or a new setting may take the offer above `top_up_at`.
pub fn Settings.is_topping_up(self, offered: Size, is_mid_top_up: Bool) -> Bool {
  @top_up_at is some(low) and (offered <= low or is_mid_top_up)
}

// Whether a top-up that's under way goes on under these new settings. An offer at the maximum has
// reached its share, so raising that again before the next division doesn't resume it.
pub fn Settings.lets_top_up_go_on(self, offered: Size) -> Bool {
  @top_up_at is not none and offered < @most()
}
