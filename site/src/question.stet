// What an evening asks. Each of its pairs has a featured change, which alters the way home, or is
// nearer to it, or is bigger. The other change is its foil.

// A link names a question as it's spelled here, and a question's place in the list seeds its towns.
pub table Question | label: Str {
  way_home         | "Way home"
  meaning          | "Meaning"
  nearness         | "Nearness"
  size             | "Size"
}
