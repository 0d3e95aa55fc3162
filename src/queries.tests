import ./helpers { send, state_after }

// It has two feeders, loops on both beds, and every kind of mark but a fastening.
fn mixed_piece() -> State {
  state_after([
    "NEW s 12",
    "THREAD s 2 red",
    "THREAD s 1 blue 4",
    "PASS s right 2 tuck f1-3",
    "TRANSFER s f1",
    "PASS s rack 1 left 2 tuck f3 skip f2 knit b1",
    "DROP s f3",
  ])
}

test "STATUS accounts for every loop and feeder" {
  var state = mixed_piece()
  expect send(edit state, "STATUS s") == """
    OK 7
    step 6
    needles 12
    rack 1
    carriage right
    loops 5 on-needles 2 held 1 dropped 2
    feeder 1 blue stretch 4 after-column -8
    feeder 2 red stretch 2 after-column 1 from b1
    """
}

test "NEEDLES lists the loops on each needle that has any" {
  var state = mixed_piece()
  _ = send(edit state, "TRANSFER s b1")
  expect send(edit state, "NEEDLES s") == "OK 1\nf2 2 5"
}

test "COURSE says what a pass did with each loop" {
  var state = mixed_piece()
  expect send(edit state, "COURSE s 4") == "OK 2\ntoward left rack 0 empty-passes 0\nf1 transfer b1"
  expect send(edit state, "COURSE s 5") == """
    OK 4
    toward left rack 1 empty-passes 1 feeder 2 red
    f3 tuck 4
    b1 knit 5 holds 1
    f2 skip
    """
  expect send(edit state, "COURSE s 6") == "OK 2\ntoward right rack 1 empty-passes 0\nf3 drop 3 4"
  expect send(edit state, "COURSE s {each(1, 7)}") == "ERR missing there's no pass at that step"
}

test "DELETE removes a machine with its fabric, and leaves the others" {
  var state = mixed_piece()
  for line in ["NEW s2 5", "DROP s2 f1"] { _ = send(edit state, line) }
  expect send(edit state, "LIST") == "OK 2\ns\ns2"
  expect send(edit state, "DELETE s") == "OK"
  expect send(edit state, "DELETE s") == "ERR missing there's no such machine"
  expect send(edit state, "LIST") == "OK 1\ns2"
  expect send(edit state, "COURSE s2 1").starts_with("OK")

  expect send(edit state, "NEW s 5") == "OK"
  expect send(edit state, "COURSE s 3") == "ERR missing there's no pass at that step"
}

test "COURSE lists a fastening's needles as NEEDLES does" {
  var state = mixed_piece()
  _ = send(edit state, "PASS s left 2 tuck f2 f4")
  expect send(edit state, "FASTEN s 1 b1 f4 f2") == "OK step 8"
  expect send(edit state, "COURSE s 8")
    == "OK 4\nfasten feeder 1 blue\nf2 fasten 2 7\nf4 fasten 6\nb1 fasten 5"
}

test "a chart needs memory for a widening's needles only once they're used" {
  query = Query.chart("s", 1, 9)
  (new, drop) = each(("NEW s 12", "DROP s f1"), ("NEW s 300", "DROP s f300"))
  widened = state_after(["NEW s 12", "WIDEN s 20", "WIDEN s 500", drop])
  never_widened = state_after([new, "RACK s 0", "RACK s 0", drop])
  expect memory_needed(widened, query) == memory_needed(never_widened, query)
}

// The listener makes a reply wait for memory only if it needs more than this.
const needs_no_room = 64 << 10

test "a chart of ten steps never has to wait for memory" {
  var state = state_after(["NEW s 500"] + List.filled(100, "DROP s f1-500 b1-500"))
  expect memory_needed(state, :chart("s", 41, 50)) <= needs_no_room
  expect memory_needed(state, :chart("s", 91, Int.max_value())) <= needs_no_room
  expect memory_needed(state, :chart("s", 1, 100)) > needs_no_room
}
