// The commands that only read. Each reply is a listing: "OK n", and then n lines.
import ./beds { Beds, Loop }
import ./chart { Chart }
import ./courses { Course, Mark }
import ./feeders { Feeder, FeederNumber }
import ./jobs { Job }
import ./later_drops { LaterDrops }
import ./names { Name }
import ./needles { Bed, Needle, Number }
import ./protocol { Query }
import ./refusal { Refusal }
import ./shaping
import ./state { State }
import ./surveys { Strip, Survey }

// Allows for a ladder's record, its line and that line's copies in the reply.
const memory_per_ladder = 256

pub fn run(state: State, query: Query) -> Text {
  lines = match query {
    :list => state.machine_names().map(name => "{name}")
    :status(name) => status_lines(state.job(name))
    :needles(name) => needle_lines(state.job(name).machine.beds)
    :course(name, step) => course_lines(state.course(name, step))
    :chart(name, first, last) => chart_lines(state, name, first, last)
    :inspect(name) => survey_lines(Survey(state, name))
  }

  var reply = "OK {lines.size}"
  for line in lines { reply.add("\n{line}") }
  reply
}

// Roughly the most memory that `run` takes. Only a chart or a list of ladders can be large.
pub fn memory_needed(state: State, query: Query) -> Int {
  match query {
    :chart(name, first, last) => {
      width = width_in_use(state, name, first, last)
      state.courses_between(name, first, last).count() * chart.memory_per_course(width)
    }
    :inspect(name) => {
      // Each ladder has a dropped loop, and a mark that made no loop.
      beds = state.job(name).machine.beds
      min(beds.dropped, jobs.max_marks - beds.made) * memory_per_ladder
    }
    :list | :status(_) | :needles(_) | :course(_, _) => 0
  }
}

// Added needles only count if these steps used them, so a widening can't make a chart too large.
fn width_in_use(state: State, name: Name, first: Int, last: Int) -> Number {
  job = state.outline(name) else fail Refusal.no_machine
  var width = job.first_width
  if width == job.width { return width }

  for row in state.courses_between(name, first, last) {
    row.read(course => {
      for mark in course.marks { width = max(width, mark.needle.number) }
    })
  }

  width
}

// Its memory depends only on the steps asked for, though it reads all of the later ones too.
fn chart_lines(state: State, name: Name, first: Int, last: Int) -> List<Text> {
  var drawing = Chart(shaping.decreases_between(state, name, first, last)), later = LaterDrops()
  for row in state.courses_between(name, first, Int.max_value()).reversed() {
    step = row.key().1
    row.read(course => {
      if step <= last { drawing.add(step, course, later) }
      later.go_back_over(course)
    })
  }

  drawing.lines()
}

fn status_lines(job: Job) -> List<Text> {
  beds = job.machine.beds
  var lines: List<Text> = [
    "step {job.steps}",
    "needles {beds.width}",
    "rack {beds.rack}",
    "carriage {describe_carriage(job)}",
    "loops {beds.made} on-needles {beds.loops.size} held {beds.held} dropped {beds.dropped}",
  ]
  for number in job.machine.feeders.keys().sorted() {
    feeder = describe_feeder(job.machine.feeders[number])
    lines.push("feeder {number} {feeder}{describe_break(job, number)}")
  }

  lines
}

fn describe_carriage(job: Job) -> Text {
  side = job.machine.carriage.name
  if job.stop?.pass is some(pass) { "before {pass.next_needle} toward {side}" } else { side }
}

fn describe_break(job: Job, feeder: FeederNumber) -> Text {
  if job.stop?.feeder == feeder { return " broken" }
  if job.loops_until_break.get(feeder) is some(loops) { " breaks-after {loops}" } else { "" }
}

fn describe_feeder(feeder: Feeder) -> Text {
  anchor = if feeder.anchor is some(needle) { " from {needle}" } else { "" }
  "{feeder.yarn} stretch {feeder.stretch} after-column {feeder.after_column}{anchor}"
}

fn needle_lines(beds: Beds) -> List<Text> {
  var lines = List<Text>()
  for bed in Bed.all {
    for number in 1..=beds.width {
      needle = Needle { bed, number }
      loops = beds.loops_on(needle)
      if not loops.is_empty() { lines.push("{needle}{ids(loops)}") }
    }
  }

  lines
}

fn course_lines(course: Course) -> List<Text> {
  yarn = if course.yarn is some(it) { " feeder {it.feeder} {it.name}" } else { "" }
  var lines: List<Text> = [
    match course.toward {
      some(side) => "toward {side.name} rack {course.rack} empty-passes {course.empty_passes}{yarn}"
      none => "fasten{yarn}"
    },
  ]
  lines.append(course.marks.map(mark => describe_mark(mark)))
  lines
}

fn describe_mark(mark: Mark) -> Text {
  match mark.effect {
    :knit(made, held) => "{mark.needle} knit {made} holds{ids(held)}"
    :tuck(made, _) => "{mark.needle} tuck {made}"
    :skip => "{mark.needle} skip"
    :transfer(to) => "{mark.needle} transfer {to}"
    :drop(dropped) => "{mark.needle} drop{ids(dropped)}"
    :fasten(held) => "{mark.needle} fasten{ids(held)}"
  }
}

fn survey_lines(survey: Survey) -> List<Text> {
  var lines: List<Text> = [
    "loops {survey.made} secure {survey.secure} live {survey.live()} undone {survey.undone}",
  ]
  for ladder in survey.ladders.sorted_by(it => (it.step, it.needle.listing_place())) {
    lines.push("ladder step {ladder.step} {ladder.needle} {describe_strip(ladder.strip)}")
  }

  for needle in survey.hanging.keys().sorted_by(it => it.listing_place()) {
    lines.push("live {needle} {describe_strip(survey.hanging[needle])}")
  }

  lines
}

fn describe_strip(strip: Strip) -> Text { "loops {strip.loops} down-to-step {strip.down_to_step}" }

// Each id has a space before it.
fn ids(loops: [Loop]) -> Text { loops.map(it => " {it.id}").join("") }
