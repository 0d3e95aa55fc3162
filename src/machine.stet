// The beds, the carriage and the feeders, and what each step of a pattern does to them.
import bytes { Bytes }
import ./beds { accounts_for, Beds, same_elsewhere }
import ./carriage { Side }
import ./courses { Course, Effect, Mark, released_by, Yarn }
import ./feeders { Feeder, FeederNumber }
import ./hazards
import ./needles { Needle, Number, Rack }
import ./outcomes
import ./plans { has_no_repeats, meets_first, plan_for, route_through }
import ./refusal { Refusal }
import ./steps { Action, Step, Work, YarnPass }

pub type Machine {
  pub readonly beds: Beds,
  pub readonly carriage: Side = :left,
  pub readonly feeders: Map<FeederNumber, Feeder> = Map(),
}

pub Machine is Bytes

pub fn Machine.new(width: Number) -> Machine { Machine { beds: Beds(width) } }

// Returns the machine as the step would leave it, and the course of a pass or a fastening. The work
// is done on a copy, so a step that's refused partway leaves no trace.
pub fn Machine.after(self, step: Step) -> (Machine, Course?) {
  // **A step is refused if it isn't safe, and only then.**
  claim succeeds == hazards.is_safe(self, step)

  // **No loop goes missing.** One that leaves the needles is in the course, as held or dropped.
  claim if succeeds {
    match result.1 {
      some(course) => accounts_for(@beds, result.0.beds, released_by(course.marks))
      none => accounts_for(@beds, result.0.beds, [])
    }
  }

  // Nothing is dropped unless the pattern asks for it.
  claim if succeeds and step is not :pass(_, :drop(_)) { result.0.beds.dropped == @beds.dropped }

  // **The step does just what it should** to each loop, strand and feeder, and a pass adds the
  // fewest empty ones that will do.
  claim if succeeds { outcomes.is_outcome(self, step, result.0, result.1) }

  var next = copy self
  match step {
    :thread(number, yarn, stretch) => {
      if @feeders.has(number) { fail Refusal.threaded(number) }
      next.feeders[number] = Feeder(yarn, stretch)
    }
    :cut(number) => {
      if next.feeders.swap_remove(number) is none { fail Refusal.unthreaded(number) }
    }
    :shift(rack) => next.beds.shift(rack)
    :pass(rack, work) => {
      if rack is some(position) { next.beds.shift(position) }
      course = next.run_pass(work)
      return (next, course)
    }
    :fasten(number, chosen) => {
      course = next.fasten(number, chosen)
      return (next, course)
    }
    :widen(width) => next.beds.widen(width)
  }

  (next, none)
}

// A transfer or a drop needs no feeder, so it starts from wherever the carriage is.
fn Machine.run_pass(edit self, work: Work) -> Course {
  toward = if work is :yarn(pass) { pass.toward } else { @carriage.opposite() }
  course = match work {
    :yarn(pass) => @lay_yarn(pass)
    :transfer(chosen) => @transfer(chosen, toward)
    :drop(chosen) => @drop(chosen, toward)
  }

  @carriage = toward
  course
}

// Within a column, the front needle is a little to the left of the back one.
fn in_travel_order(chosen: [Needle], toward: Side, rack: Rack) -> List<Needle> {
  claim if has_no_repeats(chosen) { result == route_through(chosen, toward, rack) }

  rightward = chosen.sorted_by(needle => (needle.column(rack), Int(needle.bed)))
  route = if toward is :right { rightward } else { rightward.reversed() }

  // No two needles tie, so they have only one order.
  prove if has_no_repeats(chosen) { plans.is_in_order(route, toward, rack) }
  proof plans.only_one_route(route, chosen, toward, rack)
  route
}

// ## Passes with yarn

fn Machine.lay_yarn(edit self, pass: YarnPass) -> Course {
  claim succeeds == hazards.can_do(old self, :yarn(pass), @beds.rack)
  claim if succeeds { accounts_for(old @beds, @beds, released_by(result.marks)) }
  claim if succeeds { @beds.dropped == old @beds.dropped }
  claim if succeeds {
    result.toward == pass.toward
      and result.rack == @beds.rack
      and result.yarn == outcomes.yarn_for(old self, :yarn(pass))
      and outcomes.needs_empty_passes(old self, :yarn(pass), @beds.rack, result.empty_passes)
      and outcomes.has_worked(old self, self, pass, plan_for(pass, @beds.rack), result.marks)
  }

  YarnPass { toward, feeder: number, actions } = pass
  edit feeder = @feeders.get(number) else fail Refusal.unthreaded(number)
  rack = @beds.rack
  route = in_travel_order(actions.keys(), toward, rack)
  is_feeder_ready = route.all(needle => feeder.is_ready_for(toward, needle.column(rack)))

  var marks = List<Mark>()
  spec plan = plan_for(pass, rack)
  spec parked = feeder
  prove has_no_repeats(route)
  prove is_feeder_ready == meets_first(feeder, plan, toward, rack)
  for at, needle in route {
    invariant outcomes.has_fed(parked, feeder, plan[..at], toward, rack)
    invariant outcomes.strands_are_laid(old @beds, @beds, parked, plan[..at], rack)
    invariant hazards.can_work(old @beds, parked.anchor, plan[..at], rack)
    invariant outcomes.marks_follow(marks, plan[..at], old @beds.made)
    invariant @beds.made == old @beds.made + plans.loops_in(plan[..at])
    invariant outcomes.counts_add_up(marks, old @beds, @beds)
    invariant outcomes.marks_explain(marks, old @beds, @beds)

    prove @beds.on(needle) == (old @beds).on(needle)
    effect = work_needle(edit @beds, edit feeder, needle, actions[needle])
    feeder.move_past(toward, needle.column(rack))
    marks.push(Mark { needle, effect })
  }

  Course {
    toward,
    rack,
    empty_passes: carriage.empty_passes(@carriage, toward, is_feeder_ready),
    yarn: Yarn { feeder: number, name: feeder.yarn },
    marks,
  }
}

fn work_needle(edit beds: Beds, edit feeder: Feeder, needle: Needle, action: Action) -> Effect {
  claim succeeds
    == hazards.can_act(old beds, old feeder.anchor, plans.Task { needle, action }, beds.rack)
  claim if succeeds {
    accounts_for(old beds, beds, result.released()) and beds.dropped == old beds.dropped
  }

  claim if succeeds {
    outcomes.carries_out(result, action, old beds.made + 1)
      and outcomes.counts_add_up([Mark { needle, effect: result }], old beds, beds)
      and outcomes.explains(result, needle, (old beds).on(needle), beds.on(needle))
  }

  claim same_elsewhere(old beds, beds, needle)
  claim if succeeds {
    outcomes.strands_are_laid(
      old beds,
      beds,
      old feeder,
      [plans.Task { needle, action }],
      beds.rack,
    )
  }

  match action {
    :skip => {
      beds.check_has(needle)
      :skip
    }
    :knit => {
      held = beds.knit(needle)
      draw_yarn(edit beds, edit feeder, needle)
      :knit(beds.made, held)
    }
    :tuck => {
      was_empty = beds.count_on(needle) == 0
      beds.tuck(needle)
      draw_yarn(edit beds, edit feeder, needle)
      :tuck(beds.made, was_empty)
    }
  }
}

// Runs the feeder's yarn from its previous loop to the new one on this needle.
fn draw_yarn(edit beds: Beds, edit feeder: Feeder, needle: Needle) {
  if feeder.anchor is some(anchor) {
    needles_passed = needles.distance(anchor, needle, beds.rack) - 1
    if needles_passed > feeders.max_float { fail Refusal.long_float(anchor, needle) }
    beds.join(anchor, needle, feeder.stretch)
  }

  feeder.anchor = needle
}

// ## Passes without yarn

fn Machine.transfer(edit self, chosen: Set<Needle>, toward: Side) -> Course {
  claim succeeds == hazards.can_do(old self, :transfer(chosen), @beds.rack)
  claim if succeeds { accounts_for(old @beds, @beds, released_by(result.marks)) }
  claim if succeeds { @beds.dropped == old @beds.dropped }
  spec route = route_through(chosen.keys(), toward, (old @beds).rack)
  claim if succeeds {
    result.toward == toward
      and result.rack == @beds.rack
      and result.empty_passes == 0
      and result.yarn is none
      and outcomes.has_transferred(old self, self, route, result.marks)
  }

  var marks = List<Mark>()
  prove every needle in route { chosen.has(needle) }
  for at, from in in_travel_order(chosen.keys(), toward, @beds.rack) {
    invariant every needle in route[..at] {
      hazards.can_transfer(old self, needle, chosen, @beds.rack)
    }

    invariant every needle: Needle {
      route[..at].any(done => done == needle or outcomes.faces(done, needle, @beds.rack))
        or @beds.on(needle) == (old @beds).on(needle)
    }

    invariant outcomes.has_transferred(old self, self, route[..at], marks)
    invariant every needle in route[..at] {
      every other in route { not outcomes.faces(needle, other, @beds.rack) }
    }

    prove every number: FeederNumber {
      hazards.is_in_the_way(@feeders.get(number), from, @beds.rack)
        == hazards.is_in_the_way((old @feeders).get(number), from, @beds.rack)
    }

    @check_gap_is_clear(from, chosen)
    spec was = @beds
    to = @beds.transfer(from)
    prove not chosen.has(to)
    prove every other: Needle { outcomes.faces(from, other, @beds.rack) == (other == to) }
    proof outcomes.one_more_transfer(old @beds, was, @beds, route, at, to, @beds.rack)
    @move_anchors(from, to)
    marks.push(Mark { needle: from, effect: :transfer(to) })
  }

  Course { toward, rack: @beds.rack, marks }
}

// A needle that transfers reaches across the gap between the beds, and would catch anything there.
fn Machine.check_gap_is_clear(self, from: Needle, chosen: Set<Needle>) {
  claim succeeds
    == (from.number <= @beds.width
      and not (from.facing(@beds.rack, @beds.width) is some(to) and chosen.has(to))
      and hazards.is_clear(self, from, @beds.rack))

  @beds.check_has(from)
  if from.facing(@beds.rack, @beds.width) is some(to) and chosen.has(to) {
    fail Refusal.head_on(from, to)
  }

  for number, feeder in @feeders {
    if feeder.trails_across(from.column(@beds.rack), @beds.rack) {
      fail Refusal.trailing_yarn(from, number)
    }
  }
}

fn Machine.drop(edit self, chosen: Set<Needle>, toward: Side) -> Course {
  claim succeeds == hazards.can_do(old self, :drop(chosen), @beds.rack)
  claim if succeeds { accounts_for(old @beds, @beds, released_by(result.marks)) }
  spec route = route_through(chosen.keys(), toward, (old @beds).rack)
  claim if succeeds {
    result.toward == toward
      and result.rack == @beds.rack
      and result.empty_passes == 0
      and result.yarn is none
      and outcomes.has_dropped(old self, self, route, result.marks)
  }

  var marks = List<Mark>()
  prove every needle: Needle { route.has(needle) == chosen.has(needle) }
  for at, needle in in_travel_order(chosen.keys(), toward, @beds.rack) {
    invariant every done in route[..at] { done.number <= @beds.width }
    invariant outcomes.has_dropped(old self, self, route[..at], marks)

    dropped = @beds.drop(needle)
    @move_anchors(needle, none)
    marks.push(Mark { needle, effect: :drop(dropped) })
  }

  Course { toward, rack: @beds.rack, marks }
}

fn Machine.move_anchors(edit self, from: Needle, to: Needle?) {
  claim outcomes.stay_parked(old @feeders, @feeders)
  claim every number: FeederNumber {
    spec was = (old @feeders).get(number)?.anchor
    @feeders.get(number)?.anchor == if was == from { to } else { was }
  }

  for _, edit feeder in @feeders {
    if feeder.anchor == from { feeder.anchor = to }
  }
}

// ## Fastening off

// Cuts the feeder's yarn, and draws its tail through the loops on the chosen needles.
fn Machine.fasten(edit self, number: FeederNumber, chosen: Set<Needle>) -> Course {
  claim succeeds == hazards.can_fasten(old self, number, chosen)
  claim if succeeds { accounts_for(old @beds, @beds, released_by(result.marks)) }
  claim if succeeds { @beds.dropped == old @beds.dropped }
  claim if succeeds {
    outcomes.has_fastened(old self, number, chosen, self, result)
  }

  feeder = @feeders.swap_remove(number) else fail Refusal.unthreaded(number)
  route = chosen.keys().sorted_by(needle => needle.listing_place())

  prove outcomes.lists_in_order(route, chosen)

  // A needle past the end of the bed is reported before any that's empty.
  for needle in route { @beds.check_has(needle) }

  var marks = List<Mark>()
  for at, needle in route {
    invariant every done in route[..at] { (old @beds).on(done).size > 0 }
    invariant outcomes.has_taken_off(old @beds, @beds, route[..at], marks)
    invariant outcomes.cuts_one(number, old @feeders, @feeders, route[..at])

    prove @beds.on(needle) == (old @beds).on(needle)
    held = @beds.fasten(needle)
    @move_anchors(needle, none)
    marks.push(Mark { needle, effect: :fasten(held) })
  }

  prove marks.map(mark => mark.needle) == route
  Course { toward: none, rack: @beds.rack, yarn: Yarn { feeder: number, name: feeder.yarn }, marks }
}
