import ./helpers { send, state_after, swatch }

test "a cable crosses in wool, but not in a yarn with less stretch" {
  var state = swatch(stitches: 4)
  expect send(edit state, "CUT s 1") == "OK step 4"
  stretch = each(1, 2)
  expect send(edit state, "THREAD s 1 blue {stretch}") == "OK step 5"
  expect send(edit state, "PASS s right 1 tuck f5-6 knit f1-4") == "OK step 6 empty-passes 0"
  expect send(edit state, "TRANSFER s f2-5") == "OK step 7 empty-passes 0"
  reply = send(edit state, "TRANSFER s rack 2 b2-3")
  if stretch == 1 {
    expect reply == "ERR stretch the yarn from f1 to b2 would span 3 needles, and can span 2"
  } else {
    expect reply == "OK step 8 empty-passes 0"
    expect send(edit state, "TRANSFER s rack -2 b4-5") == "OK step 9 empty-passes 0"
  }
}

test "a refused pass says why, and changes nothing" {
  var state = swatch(stitches: 4)
  before = state.job("s")
  (line, reply) = each(
    ("PASS s right 1 knit f1-5", "drop f5 has no loop to knit through, so tuck on it first"),
    ("TRANSFER s rack 1 f1-4", "drop no needle faces f1"),
    ("TRANSFER s f1-4 b4", "snag f4 and b4 would transfer into each other"),
    (
      "PASS s right 1 knit f1 tuck f11",
      "snag the yarn from f1 to f11 would float past more than 8 needles",
    ),
    ("PASS s right 1 knit f1-4 skip f13", "needle f13 is past the end of the bed"),
    ("DROP s f1-13", "needle f13 is past the end of the bed"),
    ("PASS s right 2 knit f1", "yarn feeder 2 has no yarn"),
    ("PASS s right 1 knit f1 tuck f1", "syntax f1 is named twice"),
    ("PASS s up 1 knit f1", "syntax expected left or right"),
    ("DROP s", "syntax expected at least one needle"),
    ("FASTEN s 2 f5 f13", "yarn feeder 2 has no yarn"),
    ("FASTEN s 1 f5 f13", "needle f13 is past the end of the bed"),
    ("FASTEN s 1 f4-5", "drop f5 has no loop to fasten"),
    ("FASTEN s 1 f1 f1", "syntax f1 is named twice"),
    ("FASTEN s 1", "syntax expected at least one needle"),
    ("FASTEN s rack 0 1 f1", "syntax expected a feeder from 1 to 8"),
    ("FASTEN s", "syntax expected FASTEN machine feeder needles ..."),
    ("WIDEN s 12", "needle the machine's width is already 12"),
    ("WIDEN s 501", "syntax expected a needle number from 1 to 500"),
    ("WIDEN s 13 14", "syntax expected WIDEN machine needles"),
    ("RACK s 9", "syntax expected a rack from -8 to 8"),
    ("CUT s", "syntax expected CUT machine feeder"),
    ("AT 3 RACK s 1", "place the next step is 4"),
    ("AT 5 RACK s 1", "place the next step is 4"),
    (
      "AT 4 DELETE s",
      "syntax expected AT step, and then THREAD, CUT, RACK, PASS, TRANSFER, DROP, FASTEN or WIDEN",
    ),
    ("RACK t 1", "missing there's no such machine"),
  )
  expect send(edit state, line) == "ERR {reply}"
  expect state.job("s") == before
}

test "a new feeder is at the left of a back bed that has slid left" {
  var state = state_after(["NEW s 12", "THREAD s 1 red"])
  expect send(edit state, "PASS s rack -1 right 1 tuck b1-2 f1-2") == "OK step 2 empty-passes 0"

  // The carriage is at the right, so it has to go and fetch this one.
  _ = send(edit state, "THREAD s 2 blue")
  expect send(edit state, "PASS s left 2 knit b1") == "OK step 4 empty-passes 2"
}

// Every step goes through all of a machine's strands for each needle, and saves them all.
test "lace takes no more strands as it gets longer" {
  var state = state_after(["NEW s 9", "THREAD s 1 red", "PASS s right 1 tuck f1-9"])
  repeat = [
    "PASS s left 1 knit f1-9",
    "TRANSFER s f2-8/2",
    "TRANSFER s rack 1 b2-8/2",
    "PASS s rack 0 right 1 knit f1-9/2 tuck f2-8/2",
  ]
  var counts = List<Int>()
  for _ in 0..40 {
    for line in repeat { expect send(edit state, line).starts_with("OK") }
    counts.push(state.job("s").machine.beds.strands.size)
  }

  expect counts[39] == counts[1]
}

// ## Yarn breaks

test "a break stops the pass at its needle, and the mend finishes it" {
  var state = swatch(stitches: 4), unbroken = swatch(stitches: 4)
  pass = "PASS s right 1 knit f1 f3-4 skip f2"
  _ = send(edit unbroken, pass)

  expect send(edit state, "BREAK s 1 2") == "OK"
  expect send(edit state, pass) == "BROKE step 4 empty-passes 0 feeder 1 before f4"
  expect send(edit state, "NEEDLES s") == "OK 4\nf1 9\nf2 7\nf3 10\nf4 5"
  expect send(edit state, "CHART s 4 4") == "OK 2\n|=|  4 > moss\n123  needles 1-3"
  status = send(edit state, "STATUS s").lines().map(line => "{line}")
  expect status.has("carriage before f4 toward right")
  expect status.has("feeder 1 moss stretch 2 after-column 3 from f3 broken")

  expect send(edit state, "MEND s") == "OK step 4"
  expect state.job("s") == unbroken.job("s")
  expect state.course("s", 4) == unbroken.course("s", 4)
}

test "nothing moves until a broken yarn is mended" {
  var state = swatch(stitches: 4)
  expect send(edit state, "BREAK s 1") == "OK"
  line = each(
    "PASS s right 1 knit f1-4",
    "RACK s 1",
    "CUT s 1",
    "DROP s f1",
    "FASTEN s 1 f1",
    "WIDEN s 13",
    "BREAK s 1 5",
  )
  expect send(edit state, line) == "ERR stopped the yarn from feeder 1 has to be mended first"
  expect send(edit state, "MEND s") == "OK step 3"
  expect send(edit state, "MEND s") == "ERR running no yarn is broken"
  expect send(edit state, line).starts_with("OK")
}

test "a planned break counts the loops of accepted passes, and may come at the end of one" {
  var state = swatch(stitches: 4)
  expect send(edit state, "BREAK s 1 8") == "OK"
  expect send(edit state, "PASS s right 1 knit f1-4") == "OK step 4 empty-passes 0"
  expect send(edit state, "STATUS s").ends_with("breaks-after 4")

  // The yarn would break before f5, but the pass is judged as a whole.
  expect send(edit state, "PASS s right 1 knit f1-5").starts_with("ERR drop")
  expect send(edit state, "PASS s left 1 knit f1-4") == "BROKE step 5 empty-passes 0 feeder 1"
  expect send(edit state, "MEND s") == "OK step 5"
  expect send(edit state, "PASS s right 1 knit f1-4") == "OK step 6 empty-passes 0"
}

test "a planned break goes with the yarn when that's cut" {
  var state = swatch(stitches: 4)
  for line in ["BREAK s 1 1", "CUT s 1"] { _ = send(edit state, line) }
  expect send(edit state, "BREAK s 1") == "ERR yarn feeder 1 has no yarn"
  _ = send(edit state, "THREAD s 1 blue")
  expect send(edit state, "PASS s right 1 knit f1-4") == "OK step 6 empty-passes 0"
}

// ## Fastening off

test "a fastening takes the loops off, and empties its feeder as a cut does" {
  var state = swatch(stitches: 4)
  expect send(edit state, "BREAK s 1 1") == "OK"
  expect send(edit state, "FASTEN s 1 f4 f1-3") == "OK step 4"
  expect send(edit state, "STATUS s")
    == "OK 5\nstep 4\nneedles 12\nrack 0\ncarriage left\nloops 8 on-needles 0 held 8 dropped 0"
  expect send(edit state, "THREAD s 1 blue") == "OK step 5"
  expect send(edit state, "PASS s right 1 tuck f1-4") == "OK step 6 empty-passes 0"
}

test "scrap yarn fastens under another feeder's yarn, which goes slack" {
  var state = swatch(stitches: 4)
  for line in ["PASS s right 1 skip f4", "THREAD s 2 scrap"] { _ = send(edit state, line) }
  expect send(edit state, "TRANSFER s f2").starts_with("ERR snag")
  expect send(edit state, "PASS s right 1 tuck f12").starts_with("ERR snag")

  expect send(edit state, "FASTEN s 2 f1-2") == "OK step 6"
  expect send(edit state, "STATUS s").ends_with("\nfeeder 1 moss stretch 2 after-column 4")
  expect send(edit state, "PASS s right 1 tuck f12") == "OK step 7 empty-passes 1"
}

// ## Widening

test "a widened machine has room for an increase at the edge" {
  var state = swatch(width: 3)
  increase = "PASS s right 1 knit f1-3 tuck f4"
  expect send(edit state, increase).starts_with("ERR needle ")
  expect send(edit state, "WIDEN s 5") == "OK step 4"
  expect send(edit state, increase) == "OK step 5 empty-passes 0"
  expect send(edit state, "PASS s left 1 tuck f6").starts_with("ERR needle ")
  expect send(edit state, "COURSE s 4").starts_with("ERR missing ")
  expect send(edit state, "CHART s") == """
    OK 4
    |||o  5 > moss
    |||.  3 < moss
    ooo.  2 > moss
    1234  needles 1-4
    """
}

test "widening leaves the carriage, the rack, the feeders and a planned break as they were" {
  var state = swatch(width: 3)
  expect send(edit state, "RACK s 2") == "OK step 4"
  expect send(edit state, "BREAK s 1 2") == "OK"
  expect send(edit state, "WIDEN s 500") == "OK step 5"
  expect send(edit state, "STATUS s") == """
    OK 6
    step 5
    needles 500
    rack 2
    carriage left
    loops 6 on-needles 3 held 3 dropped 0
    feeder 1 moss stretch 2 after-column 0 from f1 breaks-after 2
    """
  expect send(edit state, "NEEDLES s") == "OK 3\nf1 6\nf2 5\nf3 4"
  expect send(edit state, "PASS s right 1 knit f1-3")
    == "BROKE step 6 empty-passes 0 feeder 1 before f3"
}

test "the back bed grows too" {
  var state = swatch(width: 3)
  expect send(edit state, "TRANSFER s rack -1 f3").starts_with("ERR drop ")
  expect send(edit state, "WIDEN s 4") == "OK step 4"
  expect send(edit state, "TRANSFER s rack -1 f3") == "OK step 5 empty-passes 0"
  expect send(edit state, "NEEDLES s") == "OK 3\nf1 6\nf2 5\nb4 4"
}

test "a machine can be widened again, but only by a step that adds needles" {
  var state = swatch(width: 3)
  for (line, word) in [
    ("WIDEN s 3", "needle"),
    ("WIDEN s 2", "needle"),
    ("WIDEN s 501", "syntax"),
    ("WIDEN s 0", "syntax"),
    ("WIDEN s", "syntax"),
    ("WIDEN nobody 4", "missing"),
    ("AT 5 WIDEN s 4", "place"),
  ] {
    expect send(edit state, line).starts_with("ERR {word} ")
  }

  expect send(edit state, "AT 4 WIDEN s 4") == "OK step 4"
  expect send(edit state, "AT 5 WIDEN s 6") == "OK step 5"
  expect send(edit state, "WIDEN s 5").starts_with("ERR needle ")
}

test "a pass has to be mended before its machine is widened" {
  var state = swatch(width: 3)
  expect send(edit state, "BREAK s 1 1") == "OK"
  expect send(edit state, "PASS s right 1 knit f1-3")
    == "BROKE step 4 empty-passes 0 feeder 1 before f2"
  expect send(edit state, "WIDEN s 6").starts_with("ERR stopped ")
  expect send(edit state, "MEND s") == "OK step 4"
  expect send(edit state, "WIDEN s 6") == "OK step 5"
  expect send(edit state, "PASS s left 1 tuck f4 knit f1-3") == "OK step 6 empty-passes 2"
}
