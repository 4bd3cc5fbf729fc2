// What an evening asks. Each of its pairs has a featured change, which alters the way home, or is
// nearer to it, or is bigger. The other change is its foil.

// A link names a question as it's spelled here, and a question's place in the list seeds its towns.
pub table Question | label: Str | explanation: Str {
  way_home         | "Way home" | "One change alters your way, and one doesn't."
  meaning          | "Meaning"  | "Two alleys open, and only one is a shortcut."
  nearness         | "Nearness" | "One change is near your way, and one is far."
  size             | "Size"     | "One change is bigger, and one is smaller."
}
