// The most strokes that can be built, rung or read at once.

// The builder sets this, since it keeps positions in 32 bits (see `pairing.find_rules`).
//
// Claims write `1 << 30` instead of this name. That's the limit that callers are promised, and a
// claim that used the code's own constant would still be proved if the constant were wrong.
pub const max_strokes = 1 << 30

pub data TooLong { strokes: Size }

TooLong is Shown {
  fn text(self) -> Text { "{@strokes} strokes is over the limit of {max_strokes}" }
}
