import ./helpers { send, state_after }

// Four stitches on the front bed, with the carriage and the feeder at the left.
fn swatch() -> State {
  state_after(["NEW s 12", "THREAD s 1 red", "PASS s right 1 tuck f1-4", "PASS s left 1 knit f1-4"])
}

test "a cable crosses in wool, but not in a yarn with less stretch" {
  var state = swatch()
  expect send(edit state, "CUT s 1") == "OK step 4"
  stretch = each(1, 2)
  expect send(edit state, "THREAD s 1 blue {stretch}") == "OK step 5"
  expect send(edit state, "PASS s right 1 tuck f5-6 knit f1-4") == "OK step 6 empty-passes 0"
  expect send(edit state, "TRANSFER s f2-5") == "OK step 7 empty-passes 0"
  reply = send(edit state, "TRANSFER s rack 2 b2-3")
  if stretch == 1 {
    expect reply == "ERR stretch the yarn from f1 to b2 would span 3 needles, and can span 2"
  } else {
    expect reply == "OK step 8 empty-passes 0"
    expect send(edit state, "TRANSFER s rack -2 b4-5") == "OK step 9 empty-passes 0"
  }
}

test "a refused pass says why, and changes nothing" {
  var state = swatch()
  before = state.job("s")
  (line, reply) = each(
    ("PASS s right 1 knit f1-5", "drop f5 has no loop to knit through, so tuck on it first"),
    ("TRANSFER s rack 1 f1-4", "drop no needle faces f1"),
    ("TRANSFER s f1-4 b4", "snag f4 and b4 would transfer into each other"),
    (
      "PASS s right 1 knit f1 tuck f11",
      "snag the yarn from f1 to f11 would float past more than 8 needles",
    ),
    ("PASS s right 1 knit f1-4 skip f13", "needle f13 is past the end of the bed"),
    ("DROP s f1-13", "needle f13 is past the end of the bed"),
    ("PASS s right 2 knit f1", "yarn feeder 2 has no yarn"),
    ("PASS s right 1 knit f1 tuck f1", "syntax f1 is named twice"),
    ("PASS s up 1 knit f1", "syntax expected left or right"),
    ("DROP s", "syntax expected at least one needle"),
    ("RACK s 9", "syntax expected a rack from -8 to 8"),
    ("CUT s", "syntax expected CUT machine feeder"),
    ("RACK t 1", "missing there's no such machine"),
  )
  expect send(edit state, line) == "ERR {reply}"
  expect state.job("s") == before
}
