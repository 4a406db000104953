// The kinds of aircraft. Fuel is counted in minutes of flying, and `kg_a_minute` turns it into
// weight.
pub table Weight | mark: Str | kg_a_minute: Int {
  light          | "L"       | 10
  medium         | "M"       | 40
  heavy          | "H"       | 110
}
