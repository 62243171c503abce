// What people type. A form shows the message that follows each `where`.
import unicode

pub type Name = SavedName where is_visible(it), "Enter a name of up to 60 characters."
pub type Reason = SavedReason where is_visible(it), "Give a reason of up to 120 characters."
pub type Note = Text where it.char_count() <= 120, "Keep the note to 120 characters."
pub type Count = Int where 1 <= it <= 1_000_000, "Enter a count from 1 to 1,000,000."
pub type Recovered = Int where 0 <= it, "Enter how many, or 0 for none."
pub type WaitingDays = Int where 1 <= it <= 90, "Choose from 1 to 90 days."

// Earlier builds saved invisible ones, which still have to be read. Text that's blank or too long
// is refused here, and a message can't be a constant, so these repeat the two above.
pub type SavedName = Text where is_filled(it, 60), "Enter a name of up to 60 characters."
pub type SavedReason = Text where is_filled(it, 120), "Give a reason of up to 120 characters."

fn is_filled(text: Str, max_characters: Int) -> Bool {
  not unicode.trim(text).is_empty() and text.char_count() <= max_characters
}

pub fn is_visible(text: Str) -> Bool {
  for c in text.chars {
    if not c.is_space() and not is_ignored(c) { return true }
  }

  false
}

// Unlike a space, a control or an ignorable character doesn't even leave a gap.
pub fn is_ignored(c: Char) -> Bool {
  c is '\u{0}'..='\u{1f}' | '\u{7f}'..='\u{9f}' or unicode.is_default_ignorable(c)
}
