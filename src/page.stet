// The paper is A4. Sizes are in millimetres.

pub const page_width = 210.0
pub const page_height = 297.0
pub const margin = 12.0
