import ./helpers { send, state_after }

fn chart_of(pattern: [Str], range: Str = "") -> List<Text> {
  var state = state_after(["NEW s 20", "THREAD s 1 red"] + pattern)
  send(edit state, "CHART s {range}").lines()[1..].map(line => "{line}")
}

test "a machine with no fabric has an empty chart" {
  expect chart_of(["TRANSFER s f1", "DROP s f1"]) == []
}

test "a chart shows each kind of stitch, on just the needles that were used" {
  pattern = [
    "PASS s right 1 tuck f8 b9 f10 b11",
    "PASS s left 1 knit f8 b9 tuck f10 skip b11",
    "PASS s right 1 knit f8 f10 b11",
    "DROP s b9",
  ]
  expect chart_of(pattern) == [
    ".x..  5 <",
    "|.|-  4 > red",
    "|:u=  3 < red",
    "o:oo  2 > red",
    "8901  needles 8-11",
  ]
  expect chart_of(pattern, "3 4") == ["|.|-  4 > red", "|:u=  3 < red", "8901  needles 8-11"]
  expect chart_of(pattern, "4 3") == []
  expect chart_of(pattern[..3])[1..3] == ["|-u=  3 < red", "oooo  2 > red"]
}

test "moved loops show as leaning stitches and decreases" {
  pattern = [
    "PASS s right 1 tuck f1-6",
    "TRANSFER s f1-2 f4",
    "TRANSFER s rack 1 b1 b4",
    "TRANSFER s rack -1 b2",
    "PASS s left 1 knit f1-3 f5-6 tuck f4",
  ]
  expect chart_of(pattern)[0] == `\/|o^|  6 < red`
}

test "knitting the stitches of both beds together is a decrease" {
  pattern = ["PASS s right 1 tuck f1-3 b1-2", "TRANSFER s b1-2", "PASS s left 1 knit f1-3"]
  expect chart_of(pattern, each("", "4 4"))[0] == "^^|  4 < red"
}

test "a tuck on a stitch that has moved doesn't make a decrease" {
  pattern = [
    "PASS s right 1 tuck f1-2",
    "TRANSFER s f1-2",
    "TRANSFER s rack 1 b1-2",
    "PASS s left 1 tuck f2 skip f3",
    "PASS s right 1 knit f2-3",
  ]
  expect chart_of(pattern)[0] == ".//  6 > red"
  expect chart_of(pattern, "6 6")[0] == "//  6 > red"
}

test "a pass on both needles of one number takes a row for each bed" {
  expect chart_of(["PASS s right 1 tuck f1-2 b2"])
    == ["oo  2 > red front", ".o  2 > red back", "12  needles 1-2"]
}

test "a fastening has a row, or two where a pass would" {
  cast_on = "PASS s right 1 tuck f1-2 b2-3"
  expect chart_of([cast_on, "FASTEN s 1 f1 b3"], "3 3") == ["*.*  3 fasten red", "123  needles 1-3"]
  expect chart_of([cast_on, "FASTEN s 1 f1-2 b2"], "3 3")
    == ["**  3 fasten red front", ".*  3 fasten red back", "12  needles 1-2"]
}

// ## Ladders

test "a ladder takes every branch of a decrease, and ends at an eyelet" {
  pattern = [
    "PASS s right 1 tuck f1-4",
    "TRANSFER s f2",
    "TRANSFER s rack 1 b2",
    "PASS s rack 0 left 1 knit f1 f3-4 tuck f2",
    "PASS s right 1 knit f1-4",
  ]
  expect chart_of(pattern + ["DROP s f3"])[..4]
    == ["..x.  7 <", "||:|  6 > red", "|o:|  5 < red", "o::o  2 > red"]
  expect chart_of(pattern + ["DROP s f2"])[..4]
    == [".x..  7 <", "|:||  6 > red", "|:^|  5 < red", "oooo  2 > red"]
}

test "a ladder passes a skip, and leaves fabric that was fastened on its needle" {
  pattern = [
    "PASS s right 1 tuck f1",
    "FASTEN s 1 f1",
    "THREAD s 1 blue",
    "PASS s left 1 tuck f1",
    "PASS s right 1 skip f1",
    "PASS s left 1 knit f1",
    "DROP s f1",
  ]
  expect chart_of(pattern).map(line => line[..1]).join("") == "x:=:*o1"
}
