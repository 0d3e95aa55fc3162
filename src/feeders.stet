// A yarn feeder, which the carriage picks up for a pass and leaves just past its last needle.
import ./carriage { Side }
import ./names { Name }
import ./needles { Column, Needle, Rack }
import ./strands { Stretch }

pub const count = 8

// The most needles that yarn may pass between two loops. A longer float catches in their hooks.
pub const max_float = 8

pub type FeederNumber = Int where 1 <= it <= count

pub data Feeder {
  yarn: Name,
  stretch: Stretch,
  after_column: Int = 0,  // It rests between this column and the next.

  // The needle that its latest loop hangs from, unless that was dropped or fastened off.
  anchor: Needle? = none,
}

// It waits left of every needle, even with the back bed slid all the way there.
pub fn Feeder.new(yarn: Name, stretch: Stretch) -> Feeder {
  Feeder { yarn, stretch, after_column: -needles.max_rack }
}

// Whether a pass toward that side would reach the feeder before it reaches the column.
pub fn Feeder.is_ready_for(self, toward: Side, column: Column) -> Bool {
  match toward {
    :right => @after_column < column
    :left => @after_column >= column
  }
}

pub fn Feeder.move_past(edit self, toward: Side, column: Column) {
  @after_column = match toward {
    :right => column
    :left => column - 1
  }
}

// Whether the yarn from the latest loop to the feeder lies between the beds at this column.
pub fn Feeder.trails_across(self, column: Column, rack: Rack) -> Bool {
  anchor = @anchor else return false
  start = anchor.column(rack)
  start < column <= @after_column or @after_column < column < start
}
