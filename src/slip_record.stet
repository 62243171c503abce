// A slip as it's saved. It only ever gains things: signatures, an ending, and perhaps a landing.
import time { Date }
import server/store
import ../share/inputs { Count, Note, SavedReason, WaitingDays }
import ../share/waiting { Handling }
import ./records { Signature }

// This keeps the names of the line and the area, so that renaming them changes no slip.
pub data Request {
  line_id: Text,
  line_name: Text,
  area_id: Text,
  area_name: Text,
  count: Count,
  day: Date,
  note: Note,
  signature: Signature,
}

pub data Release { number: Int, signature: Signature }

// A yard lead's signature for a last drying that changed after the slip was confirmed.
pub data Reconfirmation { handling: Handling, signature: Signature }

pub type VoidCause = drying | closure | longer_wait

pub type Outcome =
  | harvested(landed: Count)
  | voided(cause: VoidCause, reason: Text)
  | declined(reason: SavedReason)
  | withdrawn

pub data Ending {
  outcome: Outcome,
  signature: Signature,

  // The line's dates when a harvest was logged. It's none for any other ending, and for a harvest
  // that was saved before these were kept.
  handling: Handling? = none,
}

// Oysters that came ashore on a release that was then voided or withdrawn.
pub data Landing { count: Count, signature: Signature }

pub data Slip {
  request: Request,
  handling: Handling,  // as the yard lead confirmed it, or until then as it was at the request
  yard_signature: Signature? = none,
  release: Release? = none,
  ending: Ending? = none,
  reconfirmations: List<Reconfirmation> = [],  // oldest first
  landing: Landing? = none,
}

pub fn Slip.is_unused(self) -> Bool { @ending is none }

// The dates that a yard lead last signed for, if one has signed.
pub fn Slip.signed_handling(self) -> Handling { @reconfirmations.last()?.handling else @handling }

// This is for a slip that something was landed on.
pub fn Slip.release_number(self) -> Int {
  @release?.number else panic("nothing is landed without a release")
}

// The latest waiting period on a slip that has ended.
pub fn Slip.latest_wait(self) -> WaitingDays {
  (@ending?.handling else @signed_handling()).waiting_days
}

// Whether it's signed, but was last signed for another drying than the one in `latest`.
pub fn Slip.has_unsigned_drying(self, latest: Handling) -> Bool {
  @yard_signature is not none and latest.last_drying != @signed_handling().last_drying
}

// Nobody can sign for a drying until its cages are back.
pub fn Slip.awaits_yard_lead(self, latest: Handling) -> Bool {
  @has_unsigned_drying(latest) and not latest.is_up()
}

pub fn Slip.ended(self, outcome: Outcome, signature: Signature) -> Slip {
  Slip { ..self, ending: Ending { outcome, signature } }
}

// How many came ashore, whether as a harvest or on a stopped release.
pub fn Slip.landed(self) -> Count? {
  if @ending?.outcome is some(:harvested(count)) { count } else { @landing?.count }
}

// When a release was taken from its skipper, who may still have had the paper copy.
pub fn Slip.revoked_at(self) -> Moment? {
  if @release is none { return none }
  Ending { outcome, signature, .. } = try @ending
  is_by_another = signature.user_id != @request.signature.user_id
  is_revoked = outcome is :voided(_, _) or (outcome is :withdrawn and is_by_another)
  if is_revoked { signature.at } else { none }
}

pub data SlipIndexes {
  is_unused: store.Index<Bool>,
  day: store.Index<Date>,
  revoked_at: store.Index<Moment>,

  // The harvest day of each lot. It's a number, since a proof can't follow a walk by dates.
  lot_day: store.Index<Int>,
}

pub SlipIndexes is store.Indexes<Int, Slip> {
  fn add_keys(edit self, _id: Int, slip: Slip) {
    @day.add(slip.request.day)
    @is_unused.add(slip.is_unused())
    if slip.revoked_at() is some(at) { @revoked_at.add(at) }
    if slip.landed() is not none { @lot_day.add(slip.request.day.day_number()) }
  }
}
