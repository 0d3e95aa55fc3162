// Why the needles of a pass have just one order.
part of plans

pub proof fn only_one_route(route: [Needle], chosen: [Needle], toward: Side, rack: Rack) {
  require is_permutation(route, chosen)
  claim if has_no_repeats(chosen) and is_in_order(route, toward, rack) {
    route == route_through(chosen, toward, rack)
  }

  if has_no_repeats(chosen) and is_in_order(route, toward, rack) {
    permutation_sorted(
      route,
      route_through(chosen, toward, rack),
      (a, b) => place(a, toward, rack) < place(b, toward, rack),
    )
  }
}

// A pass on just the first needles of another works them in the same order.
pub proof fn start_of_plan(pass: YarnPass, part: YarnPass, rack: Rack, done: Size) {
  spec plan = plan_for(pass, rack)

  require done <= plan.size, part.toward == pass.toward
  require every task in plan[..done] { part.actions.get(task.needle) == task.action }
  require every needle, _ in part.actions { plan[..done].any(task => task.needle == needle) }

  claim plan_for(part, rack) == plan[..done]

  spec whole = route_through(pass.actions.keys(), pass.toward, rack)
  spec start = route_through(part.actions.keys(), pass.toward, rack)
  same_members_sorted(
    start,
    whole[..done],
    (a, b) => place(a, pass.toward, rack) < place(b, pass.toward, rack),
  )
}
