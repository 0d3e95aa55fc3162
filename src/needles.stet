// Where things are on the two beds. Distances are in needle widths.

pub const max_width = 500

// Needles are numbered from 1, left to right, on both beds.
pub type Number = Int where 1 <= it <= max_width
