// The other airports, which all lie beyond the radar.
import ./map { Point }

// Where flights come from.
pub table Home | title: Str | position: Point {
  ashford      | "Ashford"  | Point { x: -24, y: -9 }
  brindle      | "Brindle"  | Point { x: 22, y: -14 }
  calder       | "Calder"   | Point { x: 6, y: 26 }
  dunmore      | "Dunmore"  | Point { x: -31, y: 17 }
  elmsby       | "Elmsby"   | Point { x: 34, y: 8 }
  farrow       | "Farrow"   | Point { x: -8, y: -36 }
  garnet       | "Garnet"   | Point { x: -44, y: -4 }
  halcyon      | "Halcyon"  | Point { x: 48, y: 30 }
}

// Where flights go if they can't wait any longer.
pub table Alternate | title: Str | position: Point {
  northby           | "Northby"  | Point { x: -6, y: -18 }
  saltings          | "Saltings" | Point { x: 14, y: 20 }
  westmoor          | "Westmoor" | Point { x: -22, y: 6 }
}
