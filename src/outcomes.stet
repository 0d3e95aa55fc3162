// What an accepted step has to leave behind. Only claims use this module.
part proofs/outcomes

import ./beds { Beds, Loop, new_loop, Tally }
import ./carriage { Side }
import ./courses { Course, Effect, Mark, Yarn }
import ./feeders { Feeder, FeederNumber }
import ./machine { Machine }
import ./needles { Needle, Rack }
import ./plans {
  loops_in, meets_first, plan_for, position, rack_for, resting_position, route_through, Task,
  yarn_end,
}
import ./steps { Action, Step, Work, YarnPass }
import ./strands { unlimited }

// ## Steps

pub spec fn is_outcome(before: Machine, step: Step, after: Machine, course: Course?) -> Bool {
  width = if step is :widen(wider) { wider } else { before.beds.width }
  if after.beds.width != width or after.beds.rack != rack_for(before, step) { return false }

  if step is :pass(_, work) {
    return course is some(it) and has_passed(before, work, after, it)
  }

  if step is :fasten(number, chosen) {
    return course is some(it) and has_fastened(before, number, chosen, after, it)
  }

  course is none
    and after.carriage == before.carriage
    and counts_add_up([], before.beds, after.beds)
    and identical(after.beds.loops, before.beds.loops)
    and identical(after.beds.strands, before.beds.strands)
    and match step {
      :thread(number, yarn, stretch) => only_changes(number, before.feeders, after.feeders)
        and after.feeders.get(number) is some(feeder)
        and feeder == Feeder { yarn, stretch, after_column: feeder.after_column, anchor: none }
        and is_at_the_left(feeder)
      :cut(number) =>
        only_changes(number, before.feeders, after.feeders) and not after.feeders.has(number)
      else => identical(after.feeders, before.feeders)
    }
}

spec fn has_passed(before: Machine, work: Work, after: Machine, course: Course) -> Bool {
  rack = after.beds.rack
  if course.rack != rack or course.toward != after.carriage { return false }
  if course.yarn != yarn_for(before, work) { return false }
  if not needs_empty_passes(before, work, rack, course.empty_passes) { return false }
  match work {
    :yarn(pass) => course.toward == pass.toward
      and has_worked(before, after, pass, plan_for(pass, rack), course.marks)
    :transfer(chosen) => course.toward != before.carriage
      and has_transferred(
        before,
        after,
        route_through(chosen.keys(), after.carriage, rack),
        course.marks,
      )
    :drop(chosen) => course.toward != before.carriage
      and has_dropped(
        before,
        after,
        route_through(chosen.keys(), after.carriage, rack),
        course.marks,
      )
  }
}

pub spec fn yarn_for(machine: Machine, work: Work) -> Yarn? {
  :yarn(pass) = work else return none
  Yarn { feeder: pass.feeder, name: (try machine.feeders.get(pass.feeder)).yarn }
}

// Whether that's the least number of empty passes that lets the work begin.
pub spec fn needs_empty_passes(before: Machine, work: Work, rack: Rack, count: Int) -> Bool {
  :yarn(pass) = work else return count == 0
  feeder = before.feeders.get(pass.feeder) else return false
  is_ready = meets_first(feeder, plan_for(pass, rack), pass.toward, rack)
  carriage.is_fewest(count, before.carriage, pass.toward, is_ready)
}

// The pass's feeder has worked just the tasks of this plan.
pub spec fn has_worked(
  before: Machine,
  after: Machine,
  pass: YarnPass,
  plan: [Task],
  marks: [Mark],
) -> Bool {
  was = before.feeders.get(pass.feeder) else return false
  now = after.feeders.get(pass.feeder) else return false
  marks_follow(marks, plan, before.beds.made)
    and after.beds.made == before.beds.made + loops_in(plan)
    and counts_add_up(marks, before.beds, after.beds)
    and marks_explain(marks, before.beds, after.beds)
    and only_changes(pass.feeder, before.feeders, after.feeders)
    and has_fed(was, now, plan, pass.toward, after.beds.rack)
    and strands_are_laid(before.beds, after.beds, was, plan, after.beds.rack)
}

pub spec fn has_transferred(
  before: Machine,
  after: Machine,
  route: [Needle],
  marks: [Mark],
) -> Bool {
  rack = after.beds.rack
  has_no_head_on(route, rack)
    and marks_transfer(marks, route, rack)
    and counts_add_up(marks, before.beds, after.beds)
    and loops_cross(before.beds.loops, after.beds.loops, route, rack)
    and stay_parked(before.feeders, after.feeders)
    and anchors_cross(before.feeders, after.feeders, route, rack)
    and strands_cross(before.beds, after.beds, route, rack)
}

pub spec fn has_dropped(before: Machine, after: Machine, route: [Needle], marks: [Mark]) -> Bool {
  marks_drop(marks, route)
    and counts_add_up(marks, before.beds, after.beds)
    and marks_explain(marks, before.beds, after.beds)
    and stay_parked(before.feeders, after.feeders)
    and anchors_let_go(before.feeders, after.feeders, route)
    and strands_let_go(before.beds, after.beds, route)
}

// It's done by hand, so nothing moves. The feeder is left empty, and the others only lose their
// hold on the fastened loops.
pub spec fn has_fastened(
  before: Machine,
  number: FeederNumber,
  chosen: Set<Needle>,
  after: Machine,
  course: Course,
) -> Bool {
  feeder = before.feeders.get(number) else return false
  route = course.marks.map(mark => mark.needle)
  course.toward is none
    and course.rack == before.beds.rack
    and course.empty_passes == 0
    and course.yarn == Yarn { feeder: number, name: feeder.yarn }
    and after.carriage == before.carriage
    and lists_in_order(route, chosen)
    and has_taken_off(before.beds, after.beds, route, course.marks)
    and cuts_one(number, before.feeders, after.feeders, route)
}

pub spec fn has_taken_off(before: Beds, after: Beds, route: [Needle], marks: [Mark]) -> Bool {
  marks.size == route.size
    and (every at, needle in route {
      marks[at].needle == needle and marks[at].effect is :fasten(_)
    })
    and counts_add_up(marks, before, after)
    and marks_explain(marks, before, after)
    and strands_let_go(before, after, route)
}

// The route has just the chosen needles, from left to right on the front bed and then on the back.
pub spec fn lists_in_order(route: [Needle], chosen: Set<Needle>) -> Bool {
  route.size == chosen.size
    and (every needle: Needle { route.has(needle) == chosen.has(needle) })
    and every later in 0..route.size {
      every earlier in 0..later {
        if route[earlier].bed == route[later].bed {
          route[earlier].number < route[later].number
        } else {
          route[earlier].bed is :front
        }
      }
    }
}

// ## Loops

pub spec fn carries_out(effect: Effect, action: Action, new_id: Int) -> Bool {
  match action {
    :knit => effect is :knit(made, _) and made == new_id
    :tuck => effect is :tuck(made, _) and made == new_id
    :skip => effect is :skip
  }
}

// Whether a needle that had the loops `was` has the right ones `now`, and the effect names them.
pub spec fn explains(effect: Effect, needle: Needle, was: [Loop], now: [Loop]) -> Bool {
  match effect {
    :knit(made, held) => held == was and now == [new_loop(made, needle)]
    :tuck(made, was_empty) => was_empty == (was.size == 0) and now == was + [new_loop(made, needle)]
    :skip => now == was
    :drop(loops) | :fasten(loops) => loops == was and now == []
    :transfer(_) => false
  }
}

// Each mark says what became of its needle's loops, and every other needle has kept its own.
pub spec fn marks_explain(marks: [Mark], before: Beds, after: Beds) -> Bool {
  (every mark in marks {
    explains(mark.effect, mark.needle, before.on(mark.needle), after.on(mark.needle))
  })
    and every needle: Needle {
      marks.any(mark => mark.needle == needle) or after.on(needle) == before.on(needle)
    }
}

// The new loops are numbered in order, after the `made` that came before them.
pub spec fn marks_follow(marks: [Mark], plan: [Task], made: Int) -> Bool {
  marks.size == plan.size and every at, task in plan {
    marks[at].needle == task.needle
      and carries_out(marks[at].effect, task.action, made + loops_in(plan[..at]) + 1)
  }
}

pub spec fn counts_add_up(marks: [Mark], before: Beds, after: Beds) -> Bool {
  every kind: Tally {
    after.tally(kind) == before.tally(kind) + marks.sum(mark => mark.tally(kind))
  }
}

spec fn marks_drop(marks: [Mark], route: [Needle]) -> Bool {
  marks.size == route.size
    and every at, needle in route { marks[at].needle == needle and marks[at].effect is :drop(_) }
}

pub spec fn faces(a: Needle, b: Needle, rack: Rack) -> Bool {
  a.bed != b.bed and needles.distance(a, b, rack) == 0
}

spec fn marks_transfer(marks: [Mark], route: [Needle], rack: Rack) -> Bool {
  marks.size == route.size and every at, needle in route {
    marks[at].needle == needle and marks[at].effect is :transfer(to) and faces(needle, to, rack)
  }
}

// Whether what hung from `was` hangs from `now`, once the route's needles have transferred.
spec fn ends_up_on(now: Needle, was: Needle, route: [Needle], rack: Rack) -> Bool {
  if route.has(was) { faces(was, now, rack) } else { now == was }
}

spec fn loops_cross(before: [Loop], after: [Loop], route: [Needle], rack: Rack) -> Bool {
  after.size == before.size and every at, was in before {
    after[at].id == was.id
      and after[at].formed_on == was.formed_on
      and ends_up_on(after[at].needle, was.needle, route, rack)
  }
}

// ## Feeders

pub type Feeders = Map<FeederNumber, Feeder>

pub spec fn only_changes(number: FeederNumber, before: Feeders, after: Feeders) -> Bool {
  every other: FeederNumber { other == number or after.get(other) == before.get(other) }
}

// No needle is to the left of the feeder, however the beds shift.
spec fn is_at_the_left(feeder: Feeder) -> Bool {
  every needle: Needle, rack: Rack { resting_position(feeder) < position(needle, rack) }
}

// The feeder rests just past the plan's last needle, and its yarn hangs from its latest loop.
pub spec fn has_fed(was: Feeder, now: Feeder, plan: [Task], toward: Side, rack: Rack) -> Bool {
  last = plan.last() else return now == was
  resting_position(now) == position(last.needle, rack) + (if toward is :right { 1 } else { -1 })
    and now.anchor == yarn_end(was.anchor, plan)
    and now.yarn == was.yarn
    and now.stretch == was.stretch
}

// The same feeders have the same yarn, and rest where they did.
pub spec fn stay_parked(before: Feeders, after: Feeders) -> Bool {
  every number: FeederNumber {
    match (before.get(number), after.get(number)) {
      (some(was), some(now)) => now == Feeder { ..was, anchor: now.anchor }
      (none, none) => true
      else => false
    }
  }
}

spec fn anchors_cross(before: Feeders, after: Feeders, route: [Needle], rack: Rack) -> Bool {
  every number: FeederNumber {
    match (before.get(number)?.anchor, after.get(number)?.anchor) {
      (some(was), some(now)) => ends_up_on(now, was, route, rack)
      (none, none) => true
      else => false
    }
  }
}

spec fn anchors_let_go(before: Feeders, after: Feeders, route: [Needle]) -> Bool {
  every number: FeederNumber {
    after.get(number)?.anchor
      == if before.get(number)?.anchor is some(was) and not route.has(was) { was } else { none }
  }
}

pub spec fn cuts_one(cut: FeederNumber, before: Feeders, after: Feeders, route: [Needle]) -> Bool {
  every number: FeederNumber {
    after.get(number) == match before.get(number) {
      some(was) if number != cut => if was.anchor is some(needle) and route.has(needle) {
        Feeder { ..was, anchor: none }
      } else {
        was
      }
      else => none
    }
  }
}

// ## Strands

// Whether the plan's task at this index lays yarn between the two needles.
spec fn lays(feeder: Feeder, plan: [Task], at: Int, a: Needle, b: Needle) -> Bool {
  task = plan.get(at) else return false
  from = yarn_end(feeder.anchor, plan[..at]) else return false
  task.action is not :skip
    and ((from == a and task.needle == b) or (from == b and task.needle == a))
}

// How many stitches the plan knits on either needle.
spec fn stitches_on(plan: [Task], a: Needle, b: Needle) -> Int {
  plan.count(task => task.action is :knit and (task.needle == a or task.needle == b))
}

// The reach between two needles once the feeder has worked the plan, if it was `before`.
spec fn reach_after(
  before: Int,
  feeder: Feeder,
  plan: [Task],
  rack: Rack,
  a: Needle,
  b: Needle,
) -> Int {
  // Older yarn is never forgotten, and gains no more than a needle width for each stitch.
  claim result <= before + stitches_on(plan, a, b)

  // Each strand that's laid is recorded, with the give of just the stitches that come after it.
  claim every at in 0..plan.size {
    if lays(feeder, plan, at, a, b) {
      result <= needles.distance(a, b, rack) + feeder.stretch + stitches_on(plan[at + 1..], a, b)
    }
  }

  if plan.size == 0 { return before }
  last = plan.size - 1
  earlier = reach_after(before, feeder, plan[..last], rack, a, b)
  older = min(earlier + stitches_on(plan[last..], a, b), unlimited)
  laid = needles.distance(a, b, rack) + feeder.stretch
  if lays(feeder, plan, last, a, b) { min(older, laid) } else { older }
}

pub spec fn strands_are_laid(
  before: Beds,
  after: Beds,
  feeder: Feeder,
  plan: [Task],
  rack: Rack,
) -> Bool {
  every a: Needle, b: Needle {
    if a != b {
      after.reach(a, b) == reach_after(before.reach(a, b), feeder, plan, rack, a, b)
    }
  }
}

// The needle that has transferred to this one, or else this one.
spec fn giver(needle: Needle, route: [Needle], rack: Rack) -> Needle {
  if needle.facing(rack, needles.max_width) is some(other) and route.has(other) {
    other
  } else {
    needle
  }
}

// Two needles have just the yarn that they had or were given.
spec fn strands_cross(before: Beds, after: Beds, route: [Needle], rack: Rack) -> Bool {
  every a: Needle, b: Needle {
    spec to_a = giver(a, route, rack)
    spec to_b = giver(b, route, rack)
    a == b
      or after.reach(a, b)
        == if route.has(a) or route.has(b) {
          unlimited
        } else {
          min(
            min(before.reach(a, b), before.reach(to_a, b)),
            min(before.reach(a, to_b), before.reach(to_a, to_b)),
          )
        }
  }
}

spec fn has_no_head_on(route: [Needle], rack: Rack) -> Bool {
  every a in route {
    every b in route { not faces(a, b, rack) }
  }
}

pub proof fn transfers_loosen_nothing(before: Beds, after: Beds, route: [Needle], rack: Rack) {
  require has_no_head_on(route, rack), strands_cross(before, after, route, rack)
  claim every a: Needle, b: Needle, new_a: Needle, new_b: Needle {
    if ends_up_on(new_a, a, route, rack) and ends_up_on(new_b, b, route, rack) and new_a != new_b {
      after.reach(new_a, new_b) <= before.reach(a, b)
    }
  }
}

spec fn strands_let_go(before: Beds, after: Beds, route: [Needle]) -> Bool {
  every a: Needle, b: Needle {
    after.reach(a, b) == if route.has(a) or route.has(b) { unlimited } else { before.reach(a, b) }
  }
}
