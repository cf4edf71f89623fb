// The rule for top-ups. A listing with a `top_up_at` is raised only during a top-up, which begins
// whenever its offer is at or below that number, and ends when the offer reaches its share.
//
// A low offer shows by itself that a top-up has begun. But a first raise or a new setting may leave
// the offer above `top_up_at` and still short of its share. So after a division or a change, a
// listing saves whether its top-up goes on, as `is_mid_top_up`.
import ./settings { Settings }

pub type Phase = no_top_ups | topping_up | between_top_ups

pub fn phase(settings: Settings, offered: Size, is_mid_top_up: Bool) -> Phase {
  low = settings.top_up_at else return :no_top_ups
  if offered <= low or is_mid_top_up { :topping_up } else { :between_top_ups }
}

pub fn Phase.allows_raises(self) -> Bool { self != :between_top_ups }

// `self` is the phase before the division, and `offered` is the offer after it.
pub fn Phase.goes_on_after_division(self, offered: Size, share: Int) -> Bool {
  self == :topping_up and offered < share
}

// `self` is the phase before the seller's change, and the others are as it leaves them. An offer at
// the maximum has reached its share, so raising that again before the next division doesn't resume
// the top-up.
pub fn Phase.goes_on_after_change(self, offered: Size, settings: Settings) -> Bool {
  self == :topping_up and settings.top_up_at is not none and offered < settings.most()
}
