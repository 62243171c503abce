// What the tests of the forms' warnings share.
import test_tabs { BrowserTab, css }

// Presses the form's button, and expects its warning to have listed just the things that changed.
// `read_all` gives each thing's label, with the part of it that the form could change.
pub fn expect_true_warning<T: Equal + Copy + Owned>(
  tab: BrowserTab,
  warning: Str,
  button: Str,
  read_all: fn() -> List<(Text, T)>,
) {
  (before, warned) = (read_all(), tab.texts(css("{warning} a")))
  tab.click(button)
  changed = read_all().filter(it => not before.has(it))
  expect warned == changed.map(((label, _)) => label)
}
