// Shorthand that several files of tests share.
import ./needles { Needle, Number }

pub fn front(number: Number) -> Needle { Needle { bed: :front, number } }
pub fn back(number: Number) -> Needle { Needle { bed: :back, number } }
