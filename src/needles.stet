// Where things are on the two beds. Distances are in needle widths.
import bytes { Bytes }

pub const max_width = 500
pub const max_rack = 8

// Needles are numbered from 1, left to right, on both beds.
pub type Number = Int where 1 <= it <= max_width

// How far the back bed has slid to the right. The front bed never moves.
pub type Rack = Int where -max_rack <= it <= max_rack

// A position along the machine. Column 1 is where the first front needle is.
pub type Column = Int where 1 - max_rack <= it <= max_width + max_rack

pub table Bed | letter: Str {
  front       | "f"
  back        | "b"
}

pub data Needle { bed: Bed, number: Number }

pub Needle is Bytes

pub Needle is Shown {
  fn text(self) -> Text { "{@bed.letter}{@number}" }
}

// Listings go along the front bed from the left, and then along the back bed.
pub fn Needle.listing_place(self) -> Int { Int(@bed) * max_width + @number }

pub fn Needle.column(self, rack: Rack) -> Column {
  match @bed {
    :front => @number
    :back => @number + rack
  }
}

pub fn distance(a: Needle, b: Needle, rack: Rack) -> Int {
  // Shifting moves nothing apart on one bed.
  claim if a.bed == b.bed { result == (a.number - b.number).abs() }
  claim if a.bed is :back and b.bed is :front { result == (a.number + rack - b.number).abs() }
  claim if a.bed is :front and b.bed is :back { result == (b.number + rack - a.number).abs() }

  (a.column(rack) - b.column(rack)).abs()
}

// Returns the needle across from this one, or none if the other bed doesn't reach that far.
pub fn Needle.facing(self, rack: Rack, width: Number) -> Needle? {
  claim if result is some(other) {
    other.bed != @bed and other.number <= width and other.column(rack) == @column(rack)
  }

  claim if result is none {
    every other: Needle {
      other.bed == @bed or other.number > width or other.column(rack) != @column(rack)
    }
  }

  (bed, number) = match @bed {
    :front => (Bed.back, @number - rack)
    :back => (Bed.front, @number + rack)
  }

  if 1 <= number <= width { Needle { bed, number } } else { none }
}
