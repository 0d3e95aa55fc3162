// Draws fabric as a stitch chart, seen from the front. It has a column for each needle number, and
// the newest row is on top, as it hangs on the machine.
import ./beds { Loop, LoopId }
import ./courses { Course, Mark }
import ./later_drops { LaterDrops }
import ./needles { Bed, Needle, Number }

const not_worked: u8 = '.'

data Cell { number: Number, symbol: u8 }
data Row { cells: List<Cell>, label: Text }

pub type Chart {
  decrease_ids: Set<LoopId>,
  rows: List<Row> = [],  // From the top.
}

pub fn Chart.new(take decrease_ids: Set<LoopId>) -> Chart { Chart { decrease_ids } }

// Allows for a row's cells, its line and that line's copies in the reply. Ten of the widest have to
// stay under 64 KB, or the listener would make a chart of ten steps wait for memory on a full
// server.
pub fn memory_per_course(width: Number) -> Int { 8 * width + 512 }

// Adds a course below the others, given the drops that come after it. One that uses both needles of
// the same number takes a row for each bed.
pub fn Chart.add(edit self, step: Int, course: Course, later: LaterDrops) {
  yarn = if course.yarn is some(it) { " {it.name}" } else { "" }
  direction = match course.toward {
    some(:right) => ">"
    some(:left) => "<"
    none => "fasten"
  }

  label = "{step} {direction}{yarn}"
  front = @cells_on(:front, course.marks, later)
  back = @cells_on(:back, course.marks, later)
  front_numbers = Set.of(front.map(cell => cell.number))
  if back.any(cell => front_numbers.has(cell.number)) {
    @rows.push(Row { cells: front, label: "{label} front" })
    @rows.push(Row { cells: back, label: "{label} back" })
  } else if front.size + back.size > 0 {
    @rows.push(Row { cells: front + back, label })
  }
}

fn Chart.cells_on(self, bed: Bed, marks: [Mark], later: LaterDrops) -> List<Cell> {
  marks.filter_map(mark => {
    if mark.needle.bed != bed { return none }
    Cell { number: mark.needle.number, symbol: try @symbol_for(mark, later) }
  })
}

// A transfer leaves no mark of its own. It shows in the stitch that's knitted through the loop.
fn Chart.symbol_for(self, mark: Mark, later: LaterDrops) -> u8? {
  match mark.effect {
    :knit(_, _) | :tuck(_, _) if later.will_undo(mark.needle) => ':'
    :knit(made, held) => if @decrease_ids.has(made) {
      '^'
    } else {
      stitch_symbol(mark.needle, held[0])
    }
    :tuck(_, was_empty) => if was_empty { 'o' } else { 'u' }
    :skip => '='
    :drop(dropped) => if dropped.is_empty() { none } else { 'x' }
    :fasten(_) => '*'
    :transfer(_) => none
  }
}

fn stitch_symbol(needle: Needle, below: Loop) -> u8 {
  if below.formed_on < needle.number { return '/' }
  if below.formed_on > needle.number { return '\\' }
  if needle.bed is :front { '|' } else { '-' }
}

// The last line is a ruler, with the final digit of each needle's number.
pub fn Chart.lines(self) -> List<Text> {
  if @rows.is_empty() { return [] }
  var first: Int = needles.max_width, last = 1
  for row in @rows {
    for cell in row.cells {
      first = min(first, cell.number)
      last = max(last, cell.number)
    }
  }

  var lines = List<Text>()
  for row in @rows {
    var symbols = List.filled(last - first + 1, not_worked)
    for cell in row.cells { symbols[cell.number - first] = cell.symbol }
    lines.push("{symbols.utf8_lossy()}  {row.label}")
  }

  ruler = List.filled_by(last - first + 1, i => "{(first + i) % 10}").join("")
  lines.push("{ruler}  needles {first}-{last}")
  lines
}
