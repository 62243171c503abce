// These are written out from Unicode's lists, so that they share no mistake with the code.
const spaces = [
  (0x9, 0xd), (0x20, 0x20), (0x85, 0x85), (0xa0, 0xa0), (0x1680, 0x1680), (0x2000, 0x200a),
  (0x2028, 0x2029), (0x202f, 0x202f), (0x205f, 0x205f), (0x3000, 0x3000),
]

pub const controls_and_ignorables = [
  (0x0, 0x1f), (0x7f, 0x9f), (0xad, 0xad), (0x34f, 0x34f), (0x61c, 0x61c), (0x115f, 0x1160),
  (0x17b4, 0x17b5), (0x180b, 0x180f), (0x200b, 0x200f), (0x202a, 0x202e), (0x2060, 0x206f),
  (0x3164, 0x3164), (0xfe00, 0xfe0f), (0xfeff, 0xfeff), (0xffa0, 0xffa0), (0xfff0, 0xfff8),
  (0x1bca0, 0x1bca3), (0x1d173, 0x1d17a), (0xe0000, 0xe0fff),
]

fn is_among(code: Int, ranges: [(Int, Int)]) -> Bool {
  ranges.any(((first, last)) => first <= code <= last)
}

test "just spaces, controls and ignorable characters are refused as a whole name or reason" {
  for code in 0..=0x10ffff {
    c = Char.of(u32(code)) else continue
    is_blank = is_among(code, spaces) or is_among(code, controls_and_ignorables)
    text: Text = " {c}\u{200b}"
    expect (code, Name.of(text) is none, Reason.of(text) is none) == (code, is_blank, is_blank)
  }
}
