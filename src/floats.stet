// Arithmetic on measurements, in whatever unit: centimetres of ground or millimetres of paper.

pub fn rounded(value: F64) -> Int { to_whole(value.round()) }

pub fn rounded_down(value: F64) -> Int { to_whole(value.floor()) }

pub fn rounded_up(value: F64) -> Int { to_whole(value.ceil()) }

fn to_whole(value: F64) -> Int { value.to_int() else panic("a measurement is finite") }

// Half the length of a chord that's `away` from a circle's centre, or 0 if it misses the circle.
pub fn half_chord(radius: F64, away: F64) -> F64 { max(radius * radius - away * away, 0.0).sqrt() }

expect half_chord(5.0, -3.0) == 4.0 and half_chord(5.0, 6.0) == 0.0
expect rounded(2.5) == 3 and rounded_down(2.9) == 2 and rounded_up(2.1) == 3
expect rounded(-2.5) == -3 and rounded_down(-2.1) == -3 and rounded_up(-2.9) == -2
