// The rules for one listing's offer: what it may advertise, and how much stock is held for it.
import json { Json }
import sql { Row }
import ./settings { Settings }

// All in units of the listing.
// - `offered` is what the storefront should display.
// - `held` is the most that it may be displaying, and has stock set aside for it. It stays above a
//   lowered offer until the storefront confirms.
// - `revision` counts the times that the offer was raised.
pub data Offer { offered: Size = 0, held: Size = 0, revision: Size = 0 } where offered <= held
pub Offer is Json, Row

// An offer isn't raised while a lower number awaits confirmation. That keeps its revision still, so
// a slow storefront's confirmation isn't stale every time.
pub fn Offer.may_rise(self) -> Bool { @held == @offered }

// A cut lets go of nothing. A raise is newly held, under a new revision.
pub fn Offer.changed_to(self, offered: Size) -> Offer {
  if offered <= @offered { return Offer { ..self, offered } }
  Offer { offered, held: @held + (offered - @offered), revision: @revision + 1 }
}

// Returns the offer after an order, and how many of the order's units had no stock held for them.
pub fn Offer.sold(self, quantity: Size) -> (Offer, Size) {
  // An order lets go of no more held stock than it takes for itself.
  claim (@held - result.0.held) + result.1 == quantity
  claim result.1 == 0 or result.0.held == 0
  claim result.0.offered == max(@offered - quantity, 0) and result.0.revision == @revision

  covered = min(quantity, @held)
  (
    Offer { ..self, offered: max(@offered - quantity, 0), held: @held - covered },
    quantity - covered,
  )
}

// The storefront may go on displaying the old offer, so pausing lets go of nothing.
pub fn Offer.paused(self) -> Offer {
  claim result.offered == 0 and result.held == @held and result.revision == @revision

  @changed_to(0)
}

// Like any cut, this lets go of nothing until the storefront confirms.
pub fn Offer.within(self, settings: Settings) -> Offer {
  claim result.offered == min(@offered, settings.max_offer else @offered)
  claim result.held == @held and result.revision == @revision

  @changed_to(min(@offered, settings.most()))
}

pub type Refusal = wrong_revision | more_than_held

// The storefront has applied `revision`, and is displaying `displayed`. An earlier revision frees
// nothing, since the storefront may have gone on to display a raise that came after it.
pub fn Offer.confirmed(self, revision: Int, displayed: Size) -> Offer {
  claim succeeds == (revision == @revision and displayed <= @held)
  claim if succeeds { result == Offer { ..self, held: max(displayed, @offered) } }

  // Whatever is still on sale keeps its stock, and a confirmation can't be used to get more.
  claim if succeeds { displayed <= result.held <= @held }

  if revision != @revision { fail Refusal.wrong_revision }
  if displayed > @held { fail Refusal.more_than_held }
  Offer { ..self, held: max(displayed, @offered) }
}
