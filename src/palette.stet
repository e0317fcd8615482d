// The colours that the map and the rest of the sheet share.
import ./job { Kind }

pub const ink = "#1d232a"
pub const faint_ink = "#66707a"
pub const rule_ink = "#dde1e5"
pub const danger = "#c1121f"

// A flight's swaths are in the tint, and its paths and marks in the line's colour.
pub table Colour | tint: Str | line: Str {
  green          | "#cfe8bd" | "#3b7a2a"
  purple         | "#ded3f0" | "#6644a3"
  teal           | "#bfe6e0" | "#13736b"
  pink           | "#f6d3e2" | "#a83470"
  olive          | "#ebebb4" | "#6f6f12"
  slate          | "#d2dcec" | "#3b5688"
}

pub table fill_of(kind: Kind) -> Str {
  :pond or :pond_to_fly_over => "#7fbbe8"
  :trees                     => "#3f7d4a"
  :no_fly_zone               => "#e9a0a0"
}

pub fn edge_of(kind: Kind) -> Str {
  if kind.is_off_limits { danger } else { "#2a6fa8" }
}
