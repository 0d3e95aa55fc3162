// The only reasons for a machine to refuse a step. Only claims use this module.
import ./beds { Beds }
import ./feeders { Feeder, FeederNumber }
import ./machine { Machine }
import ./needles { Needle, Rack }
import ./plans { plan_for, position, rack_for, resting_position, Task, yarn_end }
import ./steps { Step, Work }

pub spec fn is_safe(machine: Machine, step: Step) -> Bool {
  match step {
    :thread(number, _, _) => not machine.feeders.has(number)
    :cut(number) => machine.feeders.has(number)
    :shift(rack) => machine.beds.can_shift_to(rack)
    :pass(rack, work) => (rack is none or machine.beds.can_shift_to(rack_for(machine, step)))
      and can_do(machine, work, rack_for(machine, step))
    :fasten(number, chosen) => can_fasten(machine, number, chosen)
    :widen(width) => width > machine.beds.width
  }
}

pub spec fn can_fasten(machine: Machine, number: FeederNumber, chosen: Set<Needle>) -> Bool {
  machine.feeders.has(number) and every needle in chosen {
    needle.number <= machine.beds.width and machine.beds.on(needle).size > 0
  }
}

pub spec fn can_do(machine: Machine, work: Work, rack: Rack) -> Bool {
  match work {
    :yarn(pass) => machine.feeders.get(pass.feeder) is some(feeder)
      and can_work(machine.beds, feeder.anchor, plan_for(pass, rack), rack)
    :transfer(chosen) => every from in chosen { can_transfer(machine, from, chosen, rack) }
    :drop(chosen) => every needle in chosen { needle.number <= machine.beds.width }
  }
}

pub spec fn can_work(beds: Beds, anchor: Needle?, plan: [Task], rack: Rack) -> Bool {
  every at, task in plan { can_act(beds, yarn_end(anchor, plan[..at]), task, rack) }
}

// A knit needs a loop, a hook holds four, and a float passes no more than eight needles.
pub spec fn can_act(beds: Beds, anchor: Needle?, task: Task, rack: Rack) -> Bool {
  loops = beds.on(task.needle).size
  is_near = if anchor is some(from) { needles.distance(from, task.needle, rack) <= 9 } else { true }
  task.needle.number <= beds.width and match task.action {
    :knit => loops > 0 and is_near
    :tuck => loops < 4 and is_near
    :skip => true
  }
}

pub spec fn can_transfer(machine: Machine, from: Needle, chosen: Set<Needle>, rack: Rack) -> Bool {
  beds = machine.beds
  to = from.facing(rack, beds.width) else return false
  from.number <= beds.width
    and not chosen.has(to)
    and beds.on(from).size + beds.on(to).size <= 4
    and is_clear(machine, from, rack)
}

pub spec fn is_clear(machine: Machine, needle: Needle, rack: Rack) -> Bool {
  every number: FeederNumber { not is_in_the_way(machine.feeders.get(number), needle, rack) }
}

// Whether the needle is between the feeder and the loop that its yarn hangs from.
pub spec fn is_in_the_way(threaded: Feeder?, needle: Needle, rack: Rack) -> Bool {
  feeder = threaded else return false
  anchor = feeder.anchor else return false
  start = position(anchor, rack)
  end = resting_position(feeder)
  min(start, end) < position(needle, rack) < max(start, end)
}
