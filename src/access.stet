// Who may do what. Everyone who can sign in was invited by a manager, and may read all of the
// farm's records, as they could the whiteboard. So these functions only decide who may change them.
import calls
import time { Date }
import server/backend { User }
import ../share/days
import ../share/inputs { Count }
import ../share/roles { Role }
import ./lot_record { Delivery, Lot, Recall }
import ./records { Area, Closure, Drying, Line }
import ./slip_record { Ending, Slip }
import ./state { State }

// The jobs that aren't open to everyone, and what anyone else is told.
pub table Duty        | refusal: Str {
  set_up_farm         | "Only a manager can change how the farm is set up."
  confirm_dates       | "Only a yard lead can sign for the handling dates."
  release_slip        | "Only a manager can sign that the area is open."
  withdraw_for_others | "Only whoever requested it, or a manager, can withdraw a slip."
  log_for_others      | "Only whoever requested it, a yard lead or a manager can log a harvest."
  record_landing      | "Only a manager can record a landing on a stopped release."
  close_area          | "Only a manager can close or reopen an area."
  strike_drying       | "Only a yard lead or a manager can strike out a drying."
  deliver_for_others  | "Only whoever requested it, a yard lead or a manager can record a delivery."
  strike_delivery     | "Only a yard lead or a manager can strike out a delivery."
  change_recalled     | "This lot is recalled, so only a manager can change its deliveries."
  answer_recall       | "Only a yard lead or a manager can record what was recovered."
  end_recall          | "Only a manager can end a recall."
}

table has_duty(role: Role, duty: Duty) -> Bool {
  :manager   | :confirm_dates => false
  :manager   | _              => true
  :yard_lead | :confirm_dates or :log_for_others or :strike_drying => true
  :yard_lead | :deliver_for_others or :strike_delivery or :answer_recall => true
  _          | _              => false
}

pub fn may(user: User, duty: Duty) -> Bool { has_duty(roles.with_rank(user.role), duty) }

pub fn permit(user: User, duty: Duty) {
  if not may(user, duty) { fail calls.forbidden(duty.refusal) }
}

pub fn area(db: State, id: Str) -> Area {
  db.areas.get(id) else fail calls.not_found("There's no such growing area.")
}

pub fn line(db: State, id: Str) -> Line {
  db.lines.get(id) else fail calls.not_found("There's no such line.")
}

pub fn drying(db: State, id: Str) -> Drying {
  found = db.dryings.get(id) else fail calls.not_found("There's no such drying.")
  if found.struck_out is some(by) { fail calls.invalid("{by.name} has struck that drying out.") }
  found
}

pub fn closure(db: State, id: Str) -> Closure {
  db.closures.get(id) else fail calls.not_found("There's no such closure.")
}

pub fn slip(db: State, id: Int) -> Slip {
  db.slips.get(id) else fail calls.not_found("There's no such slip.")
}

pub fn delivery(lot: Lot, id: Int) -> Delivery {
  found = lot.deliveries.get(id) else fail calls.not_found("There's no such delivery.")
  if found.struck_out is some(by) {
    fail calls.invalid("{by.name} has struck that delivery out.")
  }

  found
}

pub fn open_recall(lot: Lot, id: Int) -> Recall {
  found = lot.open_recall else fail calls.invalid("This lot has no open recall.")
  if id != lot.open_recall_id() {
    fail calls.invalid("That recall has ended, and another has opened since.")
  }

  found
}

pub type SlipAction =
  | confirm
  | reconfirm
  | release
  | decline
  | withdraw
  | log_harvest
  | record_landing

// Returns why `user` may not do this to the slip, or none if they may. The slip's screen asks this
// too, so it offers only what the server would allow.
pub fn slip_refusal(user: User, saved: Slip, action: SlipAction, today: Date) -> Text? {
  if action is not :record_landing and saved.ending is some(ending) { return ended_refusal(ending) }
  match action {
    :confirm => confirm_refusal(user, saved) else signer_refusal(user, saved, today)
    :reconfirm => reconfirm_refusal(user, saved, today)
    :release => release_refusal(user, saved) else signer_refusal(user, saved, today)
    :decline => turn_refusal(user, saved) else signer_refusal(user, saved, today)
    :withdraw => owner_refusal(user, saved, :withdraw_for_others)
    :log_harvest => owner_refusal(user, saved, :log_for_others) else harvest_refusal(saved, today)
    :record_landing => landing_refusal(user, saved, today)
  }
}

fn ended_refusal(ending: Ending) -> Text {
  name = ending.signature.name
  match ending.outcome {
    :harvested(_) => "{name} has already logged this harvest."
    :voided(_, reason) => "This slip is void. {reason}"
    :declined(_) => "{name} has declined this slip."
    :withdrawn => "{name} has withdrawn this slip."
  }
}

fn turn_refusal(user: User, saved: Slip) -> Text? {
  if saved.yard_signature is none {
    confirm_refusal(user, saved)
  } else {
    release_refusal(user, saved)
  }
}

fn confirm_refusal(user: User, saved: Slip) -> Text? {
  if not may(user, :confirm_dates) { return Duty.confirm_dates.refusal }
  saved.yard_signature.map(signature => "{signature.name} has already signed for the dates.")
}

fn reconfirm_refusal(user: User, saved: Slip, today: Date) -> Text? {
  if not may(user, :confirm_dates) { return Duty.confirm_dates.refusal }
  if saved.yard_signature is none { return "No yard lead has signed for the dates yet." }
  release = saved.release else return signer_refusal(user, saved, today)

  // A release can be signed for after its day, so that its harvest can be logged.
  if release.signature.user_id != user.id { return requester_refusal(user, saved) }
  "You released it, so another yard lead has to sign for the dates."
}

fn release_refusal(user: User, saved: Slip) -> Text? {
  if not may(user, :release_slip) { return Duty.release_slip.refusal }
  confirmed = saved.yard_signature else return "The yard lead has to sign first."
  if saved.release is some(release) { return "{release.signature.name} has already released it." }
  has_signed =
    confirmed.user_id == user.id or saved.reconfirmations.any(it => it.signature.user_id == user.id)
  if not has_signed { return none }
  "You signed for the dates, so another manager has to release it."
}

fn signer_refusal(user: User, saved: Slip, today: Date) -> Text? {
  if requester_refusal(user, saved) is some(reason) { return reason }
  if saved.request.day < today { "This slip expired when its day passed." } else { none }
}

fn requester_refusal(user: User, saved: Slip) -> Text? {
  if is_own(user, saved) { "You can't approve your own request." } else { none }
}

fn owner_refusal(user: User, saved: Slip, duty: Duty) -> Text? {
  if is_own(user, saved) or may(user, duty) { none } else { duty.refusal }
}

fn harvest_refusal(saved: Slip, today: Date) -> Text? {
  if saved.yard_signature is none or saved.release is none {
    return "This slip hasn't been released."
  }

  if today < saved.request.day {
    "This release isn't good until {days.short(saved.request.day)}."
  } else {
    none
  }
}

fn landing_refusal(user: User, saved: Slip, today: Date) -> Text? {
  if not may(user, :record_landing) { return Duty.record_landing.refusal }
  if saved.release is none { return "This slip was never released." }
  if saved.ending?.outcome is not some(:voided(_, _) | :withdrawn) {
    return "This release hasn't been voided or withdrawn."
  }

  if saved.landing is some(landing) {
    return "{landing.signature.name} has already recorded a landing."
  }

  if today < saved.request.day {
    "This release was for {days.short(saved.request.day)}, which hasn't come yet."
  } else {
    none
  }
}

pub fn is_own(user: User, saved: Slip) -> Bool { saved.request.signature.user_id == user.id }

pub type LotAction = deliver | strike_out | answer | end_recall

// Returns the slip and how many were landed on it, if `user` may do this to its lot.
pub fn landed_slip(db: State, user: User, id: Int, action: LotAction) -> (Slip, Count) {
  saved = slip(db, id)
  landed = saved.landed() else fail calls.invalid("Nothing has been landed on this slip.")
  if lot_refusal(user, saved, db.lot(id), action) is some(reason) { fail calls.forbidden(reason) }
  (saved, landed)
}

// Like `slip_refusal`, for what was landed on the slip.
pub fn lot_refusal(user: User, saved: Slip, lot: Lot, action: LotAction) -> Text? {
  if lot.is_closed() {
    return "This lot's recall is closed, so its record can't change."
  }

  match action {
    :deliver | :strike_out if lot.open_recall is not none => duty_refusal(user, :change_recalled)
    :deliver => owner_refusal(user, saved, :deliver_for_others)
    :strike_out => duty_refusal(user, :strike_delivery)
    :answer => duty_refusal(user, :answer_recall)
    :end_recall if may(user, :end_recall) and is_own(user, saved) => {
      "You requested this harvest, so another manager has to end its recall."
    }
    :end_recall => duty_refusal(user, :end_recall)
  }
}

fn duty_refusal(user: User, duty: Duty) -> Text? {
  if may(user, duty) { none } else { duty.refusal }
}
