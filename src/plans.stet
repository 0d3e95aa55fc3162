// What a pass is asked to do, in the order that it's done. Only claims use this module.
import ./carriage { Side }
import ./needles { Needle, Rack }
import ./steps { Action, YarnPass }

// The carriage reaches a lower place first. Of two needles that face each other, the front one is
// a little to the left.
pub spec fn place(needle: Needle, toward: Side, rack: Rack) -> Int {
  from_left = if needle.bed is :front { 2 * needle.number } else { 2 * (needle.number + rack) + 1 }
  if toward is :right { from_left } else { -from_left }
}

pub spec fn is_in_order(route: [Needle], toward: Side, rack: Rack) -> Bool {
  every later in 0..route.size {
    every earlier in 0..later {
      place(route[earlier], toward, rack) < place(route[later], toward, rack)
    }
  }
}

pub spec fn has_no_repeats(chosen: [Needle]) -> Bool {
  every later in 0..chosen.size {
    every earlier in 0..later { chosen[earlier] != chosen[later] }
  }
}

pub spec fn route_through(chosen: [Needle], toward: Side, rack: Rack) -> [Needle] {
  opaque

  claim is_permutation(result, chosen)
  claim if has_no_repeats(chosen) { is_in_order(result, toward, rack) }

  chosen.sorted_by(needle => place(needle, toward, rack))
}

pub data Task { needle: Needle, action: Action }

pub spec fn plan_for(pass: YarnPass, rack: Rack) -> [Task] {
  route = route_through(pass.actions.keys(), pass.toward, rack)
  route.map(needle => Task { needle, action: pass.actions.get(needle) else :skip })
}
