// The line that every train runs over. It's invented, as the rulebook is.

pub const yard_title = "Harrow Yard"

// The stops, in the order that a train reaches them. A leg of the trip is known by the stop that
// it ends at, so each row also has the limits of the leg that leads there.
pub table Stop | title: Str | terrain: Str | max_metres: Int | max_tonnes: Int
    | min_braked_percent: Int {
  millbrook    | "Millbrook"    | "the river flats"   | 240 | 720 | 60
  cinder_cross | "Cinder Cross" | "the short loop"    | 175 | 620 | 65
  high_tor     | "High Tor"     | "the long climb"    | 175 | 360 | 65
  saltmarsh    | "Saltmarsh"    | "the steep descent" | 150 | 360 | 80
}

// Returns none for the first stop, whose leg begins at the yard.
pub fn Stop.previous(self) -> Stop? {
  if Int(self) == 0 { none } else { Stop.all[Int(self) - 1] }
}

// The name of the place where the leg to this stop begins.
pub fn Stop.origin(self) -> Text { @previous()?.title else yard_title }

expect Stop.millbrook.origin() == "Harrow Yard"
expect Stop.saltmarsh.origin() == "High Tor"
