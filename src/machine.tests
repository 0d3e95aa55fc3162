import ./helpers { back, front }

fn Machine.run(edit self, step: Step) -> Course? {
  (next, course) = @after(step)
  self = next
  course
}

fn Machine.pass(edit self, toward: Side, action: Action, chosen: [Needle]) -> Course {
  actions = Map.of(chosen, needle => (needle, action))
  @run(:pass(none, :yarn(YarnPass { toward, feeder: 1, actions }))) else panic("no course")
}

fn Machine.move(edit self, chosen: [Needle], rack: Rack? = none) {
  _ = @run(:pass(rack, :transfer(Set.of(chosen))))
}

// The carriage ends up at the right, and the feeder just past the last of the needles.
fn cast_on(chosen: [Needle]) -> Machine {
  var machine = Machine(20)
  _ = machine.run(:thread(1, "red", 2))
  _ = machine.pass(:right, :tuck, chosen)
  machine
}

test "needles work in the order that the carriage reaches them" {
  var machine = cast_on([back(2), front(2), front(1)])
  expect machine.beds.loops.map(it => it.needle) == [front(1), front(2), back(2)]

  _ = machine.run(:shift(-2))
  course = machine.pass(:left, :knit, [back(2), front(2), front(1)])
  expect course.marks.map(it => it.needle) == [front(2), front(1), back(2)]
}

test "empty passes fetch the carriage and the feeder" {
  var machine = cast_on([front(1), front(2), front(3)])
  expect machine.pass(:left, :knit, [front(3), front(2)]).empty_passes == 0
  expect machine.pass(:left, :knit, [front(1)]).empty_passes == 1
  expect machine.pass(:right, :knit, [front(1)]).empty_passes == 0
  expect machine.pass(:left, :knit, [front(3)]).empty_passes == 2
}

test "a transfer takes the carriage across" {
  var machine = cast_on([front(1), front(2)])
  machine.move([front(1)])
  expect machine.carriage == :left
  expect machine.pass(:left, :knit, [front(2), back(1)]).empty_passes == 1
}

test "a float may pass eight needles, even if the feeder gets there by skipping" {
  var machine = cast_on([front(1), front(10)])
  _ = machine.pass(:right, :skip, [front(19)])
  expect machine.pass(:right, :tuck, [front(20)]) fails :long_float(_, _)

  _ = machine.run(:cut(1))
  _ = machine.run(:thread(1, "red", 2))
  _ = machine.pass(:right, :tuck, [front(20)])
}

test "a transfer can't cross a feeder's yarn, or meet another" {
  var machine = cast_on([front(1), front(2), back(2), front(3)])
  expect machine.move([front(2), back(2)]) fails :head_on(_, _)

  _ = machine.pass(:left, :skip, [front(2)])
  expect machine.move([front(2)]) fails :trailing_yarn(_, 1)
  machine.move([front(1), front(3)])
}

test "a feeder's yarn follows its loop through a transfer, and is let go by a drop" {
  var machine = cast_on([front(1)])
  machine.move([front(1)])
  expect machine.feeders[1].anchor == back(1)
  _ = machine.run(:pass(none, :drop(Set.of([back(1)]))))
  expect machine.feeders[1].anchor is none
}

test "a pass is refused if its rack would overstretch, or leave a needle facing nothing" {
  var machine = cast_on([front(1), back(2)])
  expect machine.move([back(2)], rack: 3) fails :overstretched(_, _, _, _)
  expect machine.move([back(2)], rack: -2) fails :nothing_facing(_)
}

test "a feeder has to be threaded, and only once" {
  var machine = cast_on([front(1)])
  expect machine.run(:thread(1, "blue", 2)) fails :threaded(1)
  _ = machine.run(:cut(1))
  expect machine.run(:cut(1)) fails :unthreaded(1)
  expect machine.pass(:left, :knit, [front(1)]) fails :unthreaded(1)
}
