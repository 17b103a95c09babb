// Keeps a name in Hebrew or Arabic apart from the text around it. A viewer would otherwise reverse
// it together with its neighbors, which can join the digits of two apartments into a third.

// Its spaces become no-break ones, since the marks only work within a row.
pub fn isolated(name: Str) -> Text {
  if not name.char_list().any(c => is_right_to_left(c)) { return name }
  "\u{2068}{name.replace(" ", "\u{a0}")}\u{2069}"
}

// These are the blocks that Unicode sets aside for such scripts.
fn is_right_to_left(c: Char) -> Bool {
  Int(c) is 0x590..=0x8ff | 0xfb1d..=0xfdff | 0xfe70..=0xfeff | 0x10800..=0x10fff
    | 0x1e800..=0x1efff
}
