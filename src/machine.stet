// The beds, the carriage and the feeders, and what each step of a pattern does to them.
import bytes { Bytes }
import ./beds { accounts_for, Beds, same_elsewhere }
import ./carriage { Side }
import ./courses { Course, Effect, Mark, released_by, Yarn }
import ./feeders { Feeder, FeederNumber }
import ./needles { Needle, Number, Rack }
import ./outcomes
import ./plans { has_no_repeats, meets_first, plan_for, route_through }
import ./refusal { Refusal }
import ./steps { Action, Step, Work, YarnPass }

pub type Machine {
  pub readonly beds: Beds,
  pub readonly carriage: Side = :left,
  pub readonly feeders: Map<FeederNumber, Feeder> = Map(),
}

pub Machine is Bytes

pub fn Machine.new(width: Number) -> Machine { Machine { beds: Beds(width) } }

// Returns the machine as the step would leave it, and the course if the step is a pass. The work is
// done on a copy, so a step that's refused partway leaves no trace.
pub fn Machine.after(self, step: Step) -> (Machine, Course?) {
  // **No loop goes missing.** One that leaves the needles is in the course, as held or dropped.
  claim if succeeds {
    match result.1 {
      some(course) => accounts_for(@beds, result.0.beds, released_by(course.marks))
      none => accounts_for(@beds, result.0.beds, [])
    }
  }

  // Nothing is dropped unless the pattern asks for it.
  claim if succeeds and step is not :pass(_, :drop(_)) { result.0.beds.dropped == @beds.dropped }

  // **Each loop is where the step put it,** and no needle changes that the step didn't involve.
  claim if succeeds { places_loops(self, step, result.0, result.1) }
  claim if succeeds {
    result.0.beds.rack == @rack_for(step) and result.0.beds.width == @beds.width
  }

  // **The carriage and the feeders are followed,** and fetched by as few empty passes as will do.
  claim if succeeds { moves_feeders(self, step, result.0) }
  claim if succeeds { moves_carriage(self, step, result.0, result.1) }

  // **All yarn is on record,** with the reach that it really has, until it's dropped.
  claim if succeeds { tracks_strands(self, step, result.0) }

  var next = copy self
  match step {
    :thread(number, yarn, stretch) => {
      if @feeders.has(number) { fail Refusal.threaded(number) }
      next.feeders[number] = Feeder { yarn, stretch }
    }
    :cut(number) => {
      if next.feeders.swap_remove(number) is none { fail Refusal.unthreaded(number) }
    }
    :shift(rack) => next.beds.shift(rack)
    :pass(rack, work) => {
      if rack is some(position) { next.beds.shift(position) }
      course = next.run_pass(work)
      return (next, course)
    }
  }

  (next, none)
}

pub spec fn Machine.rack_for(self, step: Step) -> Rack {
  match step {
    :shift(rack) | :pass(some(rack), _) => rack
    else => @beds.rack
  }
}

spec fn places_loops(before: Machine, step: Step, after: Machine, result: Course?) -> Bool {
  :pass(_, work) = step else return result is none and after.beds.loops == before.beds.loops
  course = result else return false
  rack = before.rack_for(step)
  match work {
    :yarn(pass) => outcomes.marks_follow(course.marks, plan_for(pass, rack))
      and outcomes.marks_explain(course.marks, before.beds, after.beds)
    :transfer(chosen) => {
      route = route_through(chosen.keys(), course.toward, rack)
      outcomes.marks_transfer(course.marks, route, rack)
        and outcomes.loops_cross(before.beds.loops, after.beds.loops, route, rack)
    }
    :drop(chosen) => outcomes.marks_drop(
      course.marks,
      route_through(chosen.keys(), course.toward, rack),
    ) and outcomes.marks_explain(course.marks, before.beds, after.beds)
  }
}

spec fn tracks_strands(before: Machine, step: Step, after: Machine) -> Bool {
  :pass(_, work) = step else return after.beds.strands == before.beds.strands
  rack = before.rack_for(step)
  match work {
    :yarn(pass) => before.feeders.get(pass.feeder) is some(feeder)
      and outcomes.strands_are_laid(before.beds, after.beds, feeder, plan_for(pass, rack), rack)
    :transfer(chosen) => {
      route = route_through(chosen.keys(), after.carriage, rack)
      outcomes.strands_cross(before.beds, after.beds, route, rack)
        and outcomes.has_no_head_on(route, rack)
    }
    :drop(chosen) => outcomes.strands_let_go(
      before.beds,
      after.beds,
      route_through(chosen.keys(), after.carriage, rack),
    )
  }
}

spec fn moves_feeders(before: Machine, step: Step, after: Machine) -> Bool {
  rack = before.rack_for(step)
  match step {
    :thread(number, yarn, stretch) => outcomes.only_changes(number, before.feeders, after.feeders)
      and after.feeders.get(number) == Feeder { yarn, stretch, after_column: 0, anchor: none }
    :cut(number) =>
      outcomes.only_changes(number, before.feeders, after.feeders) and not after.feeders.has(number)
    :shift(_) => identical(after.feeders, before.feeders)
    :pass(_, :yarn(pass)) => outcomes.only_changes(pass.feeder, before.feeders, after.feeders)
      and before.feeders.get(pass.feeder) is some(was)
      and after.feeders.get(pass.feeder) is some(now)
      and outcomes.has_fed(was, now, plan_for(pass, rack), pass.toward, rack)
    :pass(_, :transfer(chosen)) => outcomes.stay_parked(before.feeders, after.feeders)
      and outcomes.anchors_cross(
        before.feeders,
        after.feeders,
        route_through(chosen.keys(), after.carriage, rack),
        rack,
      )
    :pass(_, :drop(chosen)) => outcomes.stay_parked(before.feeders, after.feeders)
      and outcomes.anchors_let_go(
        before.feeders,
        after.feeders,
        route_through(chosen.keys(), after.carriage, rack),
      )
  }
}

spec fn moves_carriage(before: Machine, step: Step, after: Machine, result: Course?) -> Bool {
  :pass(_, work) = step else return after.carriage == before.carriage
  course = result else return false
  course.toward == after.carriage
    and course.rack == after.beds.rack
    and before.needs_empty_passes(step, course.empty_passes)
    and if work is :yarn(pass) {
      course.toward == pass.toward
    } else {
      course.toward != before.carriage
    }
}

// Whether that's the least number of empty passes that lets the step begin.
pub spec fn Machine.needs_empty_passes(self, step: Step, count: Int) -> Bool {
  :pass(_, :yarn(pass)) = step else return count == 0
  feeder = @feeders.get(pass.feeder) else return false
  rack = @rack_for(step)
  is_ready = meets_first(feeder, plan_for(pass, rack), pass.toward, rack)
  carriage.is_fewest(count, @carriage, pass.toward, is_ready)
}

// A transfer or a drop needs no feeder, so it starts from wherever the carriage is.
fn Machine.run_pass(edit self, work: Work) -> Course {
  course = match work {
    :yarn(pass) => @lay_yarn(pass)
    :transfer(chosen) => @transfer(chosen, @carriage.opposite())
    :drop(chosen) => @drop(chosen, @carriage.opposite())
  }

  @carriage = course.toward
  course
}

// Within a column, the front needle is a little to the left of the back one.
fn in_travel_order(chosen: [Needle], toward: Side, rack: Rack) -> List<Needle> {
  claim if has_no_repeats(chosen) { result == route_through(chosen, toward, rack) }

  rightward = chosen.sorted_by(needle => (needle.column(rack), Int(needle.bed)))
  if toward is :right { rightward } else { rightward.reversed() }
}

// ## Passes with yarn

fn Machine.lay_yarn(edit self, pass: YarnPass) -> Course {
  claim if succeeds { accounts_for(old @beds, @beds, released_by(result.marks)) }
  claim if succeeds { @beds.dropped == old @beds.dropped }
  claim if succeeds {
    outcomes.marks_follow(result.marks, plan_for(pass, @beds.rack))
  }

  claim if succeeds { outcomes.marks_explain(result.marks, old @beds, @beds) }
  claim if succeeds { result.toward == pass.toward and result.rack == @beds.rack }
  claim outcomes.only_changes(pass.feeder, old @feeders, @feeders)
  claim if succeeds {
    (old @feeders).get(pass.feeder) is some(was)
      and @feeders.get(pass.feeder) is some(now)
      and outcomes.has_fed(was, now, plan_for(pass, @beds.rack), pass.toward, @beds.rack)
      and carriage.is_fewest(
        result.empty_passes,
        @carriage,
        pass.toward,
        meets_first(was, plan_for(pass, @beds.rack), pass.toward, @beds.rack),
      )
  }

  claim if succeeds {
    (old @feeders).get(pass.feeder) is some(was)
      and outcomes.strands_are_laid(old @beds, @beds, was, plan_for(pass, @beds.rack), @beds.rack)
  }

  YarnPass { toward, feeder: number, actions } = pass
  edit feeder = @feeders.get(number) else fail Refusal.unthreaded(number)
  rack = @beds.rack
  route = in_travel_order(actions.keys(), toward, rack)
  is_feeder_ready = route.all(needle => feeder.is_ready_for(toward, needle.column(rack)))

  var marks = List<Mark>()
  spec plan = plan_for(pass, rack)
  spec parked = feeder
  prove has_no_repeats(route)
  prove is_feeder_ready == meets_first(feeder, plan, toward, rack)
  for at, needle in route {
    invariant outcomes.has_fed(parked, feeder, plan[..at], toward, rack)
    invariant outcomes.strands_are_laid(old @beds, @beds, parked, plan[..at], rack)
    invariant outcomes.marks_follow(marks, plan[..at])
    invariant outcomes.marks_explain(marks, old @beds, @beds)

    effect = work_needle(edit @beds, edit feeder, needle, actions[needle])
    feeder.move_past(toward, needle.column(rack))
    marks.push(Mark { needle, effect })
  }

  Course {
    toward,
    rack,
    empty_passes: carriage.empty_passes(@carriage, toward, is_feeder_ready),
    yarn: Yarn { feeder: number, name: feeder.yarn },
    marks,
  }
}

fn work_needle(edit beds: Beds, edit feeder: Feeder, needle: Needle, action: Action) -> Effect {
  claim if succeeds {
    accounts_for(old beds, beds, result.released()) and beds.dropped == old beds.dropped
  }

  claim if succeeds {
    outcomes.carries_out(result, action)
      and outcomes.explains(result, needle, (old beds).on(needle), beds.on(needle))
  }

  claim same_elsewhere(old beds, beds, needle)
  claim if succeeds {
    outcomes.strands_are_laid(
      old beds,
      beds,
      old feeder,
      [plans.Task { needle, action }],
      beds.rack,
    )
  }

  match action {
    :skip => {
      beds.check_has(needle)
      :skip
    }
    :knit => {
      held = beds.knit(needle)
      draw_yarn(edit beds, edit feeder, needle)
      :knit(beds.made, held)
    }
    :tuck => {
      was_empty = beds.count_on(needle) == 0
      beds.tuck(needle)
      draw_yarn(edit beds, edit feeder, needle)
      :tuck(beds.made, was_empty)
    }
  }
}

// Runs the feeder's yarn from its previous loop to the new one on this needle.
fn draw_yarn(edit beds: Beds, edit feeder: Feeder, needle: Needle) {
  if feeder.anchor is some(anchor) {
    needles_passed = needles.distance(anchor, needle, beds.rack) - 1
    if needles_passed > feeders.max_float { fail Refusal.long_float(anchor, needle) }
    beds.join(anchor, needle, feeder.stretch)
  }

  feeder.anchor = needle
}

// ## Passes without yarn

fn Machine.transfer(edit self, chosen: Set<Needle>, toward: Side) -> Course {
  claim if succeeds { accounts_for(old @beds, @beds, released_by(result.marks)) }
  claim if succeeds { @beds.dropped == old @beds.dropped }
  spec route = route_through(chosen.keys(), toward, (old @beds).rack)
  claim if succeeds {
    result.toward == toward and outcomes.marks_transfer(result.marks, route, @beds.rack)
  }

  claim if succeeds { result.rack == @beds.rack and result.empty_passes == 0 }
  claim if succeeds { outcomes.stay_parked(old @feeders, @feeders) }
  claim if succeeds {
    outcomes.anchors_cross(old @feeders, @feeders, route, @beds.rack)
  }

  claim if succeeds {
    outcomes.loops_cross(old @beds.loops, @beds.loops, route, @beds.rack)
  }

  claim if succeeds { outcomes.strands_cross(old @beds, @beds, route, @beds.rack) }
  claim if succeeds { outcomes.has_no_head_on(route, @beds.rack) }

  var marks = List<Mark>()
  prove every needle in route { chosen.has(needle) }
  for at, from in in_travel_order(chosen.keys(), toward, @beds.rack) {
    invariant outcomes.stay_parked(old @feeders, @feeders)
    invariant outcomes.anchors_cross(old @feeders, @feeders, route[..at], @beds.rack)
    invariant outcomes.strands_cross(old @beds, @beds, route[..at], @beds.rack)
    invariant outcomes.marks_transfer(marks, route[..at], @beds.rack)
    invariant outcomes.loops_cross(old @beds.loops, @beds.loops, route[..at], @beds.rack)
    invariant every needle in route[..at] {
      every other in route { not outcomes.faces(needle, other, @beds.rack) }
    }

    @check_gap_is_clear(from, chosen)
    to = @beds.transfer(from)
    prove not chosen.has(to)
    prove every other: Needle { outcomes.faces(from, other, @beds.rack) == (other == to) }
    @move_anchors(from, to)
    marks.push(Mark { needle: from, effect: :transfer(to) })
  }

  Course { toward, rack: @beds.rack, marks }
}

// A needle that transfers reaches across the gap between the beds, and would catch anything there.
fn Machine.check_gap_is_clear(self, from: Needle, chosen: Set<Needle>) {
  claim if succeeds and from.facing(@beds.rack, @beds.width) is some(to) { not chosen.has(to) }

  @beds.check_has(from)
  if from.facing(@beds.rack, @beds.width) is some(to) and chosen.has(to) {
    fail Refusal.head_on(from, to)
  }

  for number, feeder in @feeders {
    if feeder.trails_across(from.column(@beds.rack), @beds.rack) {
      fail Refusal.trailing_yarn(from, number)
    }
  }
}

fn Machine.drop(edit self, chosen: Set<Needle>, toward: Side) -> Course {
  claim if succeeds { accounts_for(old @beds, @beds, released_by(result.marks)) }
  spec route = route_through(chosen.keys(), toward, (old @beds).rack)
  claim if succeeds {
    result.toward == toward
      and outcomes.marks_drop(result.marks, route)
      and outcomes.marks_explain(result.marks, old @beds, @beds)
  }

  claim if succeeds { result.rack == @beds.rack and result.empty_passes == 0 }
  claim if succeeds { outcomes.stay_parked(old @feeders, @feeders) }
  claim if succeeds { outcomes.strands_let_go(old @beds, @beds, route) }
  claim if succeeds { outcomes.anchors_let_go(old @feeders, @feeders, route) }

  var marks = List<Mark>()
  for at, needle in in_travel_order(chosen.keys(), toward, @beds.rack) {
    invariant outcomes.stay_parked(old @feeders, @feeders)
    invariant outcomes.anchors_let_go(old @feeders, @feeders, route[..at])
    invariant outcomes.strands_let_go(old @beds, @beds, route[..at])
    invariant outcomes.marks_drop(marks, route[..at])
      and outcomes.marks_explain(marks, old @beds, @beds)

    dropped = @beds.drop(needle)
    @move_anchors(needle, none)
    marks.push(Mark { needle, effect: :drop(dropped) })
  }

  Course { toward, rack: @beds.rack, marks }
}

fn Machine.move_anchors(edit self, from: Needle, to: Needle?) {
  claim outcomes.stay_parked(old @feeders, @feeders)
  claim every number: FeederNumber {
    spec was = (old @feeders).get(number)?.anchor
    @feeders.get(number)?.anchor == if was == from { to } else { was }
  }

  for _, edit feeder in @feeders {
    if feeder.anchor == from { feeder.anchor = to }
  }
}
