// Tells whoever recorded a drying, a return or a closure what that voided and recalled.
import widgets/toasts
import ../../src/recorded { Recorded }

pub fn announce(what: Str, recorded: Recorded) {
  (voided, recalled) = (recorded.voided.size, recorded.recalled.size)
  if voided == 0 {
    toasts.show("{what} No slips were voided.", kind: :success)
  } else {
    toasts.show("{what} That voided {voided.with_noun("slip", "slips")}.", kind: :warning)
  }

  if recalled > 0 {
    toasts.show("That recalled {recalled.with_noun("lot", "lots")}.", kind: :warning)
  }
}
