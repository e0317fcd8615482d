// Arithmetic on measurements, in whatever unit: centimetres of ground or millimetres of paper.

pub fn rounded(value: F64) -> Int { to_whole(value.round()) }

pub fn rounded_down(value: F64) -> Int { to_whole(value.floor()) }

pub fn rounded_up(value: F64) -> Int { to_whole(value.ceil()) }

fn to_whole(value: F64) -> Int { value.to_int() else panic("a measurement is finite") }

expect rounded(2.5) == 3 and rounded_down(2.9) == 2 and rounded_up(2.1) == 3
expect rounded(-2.5) == -3 and rounded_down(-2.1) == -3 and rounded_up(-2.9) == -2
