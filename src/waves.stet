// The waves that an earthquake sends out.

// Which wave a network says that it picked. P is the first to come, and S is slower.
pub table Phase | label: Str {
  p             | "P"
  s             | "S"
  other         | "?"
}
