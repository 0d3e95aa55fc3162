import ./helpers { after, send, swatch }

// Returns a query's lines, without the OK that counts them.
fn listing(edit state: State, query: Str) -> List<Text> {
  reply = send(edit state, query)
  lines = reply.lines()
  expect lines[0] == "OK {lines.size - 1}"
  lines[1..].map(line => "{line}")
}

test "a dropped stitch ladders down to the cast-on" {
  var state = swatch()
  expect send(edit state, "DROP s f2") == "OK step 4 empty-passes 0"
  expect listing(edit state, "STATUS s").has("loops 6 on-needles 2 held 3 dropped 1")
  expect listing(edit state, "INSPECT s") == [
    "loops 6 secure 0 live 4 undone 2",
    "ladder step 4 f2 loops 2 down-to-step 2",
    "live f1 loops 2 down-to-step 2",
    "live f3 loops 2 down-to-step 2",
  ]
  expect listing(edit state, "CHART s")
    == [".x.  4 >", "|:|  3 < moss", "o:o  2 > moss", "123  needles 1-3"]
  expect listing(edit state, "CHART s 2 2") == ["o:o  2 > moss", "123  needles 1-3"]
}

test "a gathered end is secure" {
  var state = swatch()
  expect send(edit state, "FASTEN s 1 f3 f1-2") == "OK step 4"
  expect listing(edit state, "INSPECT s") == ["loops 6 secure 6 live 0 undone 0"]
  expect listing(edit state, "STATUS s")
    == ["step 4", "needles 12", "rack 0", "carriage left", "loops 6 on-needles 0 held 6 dropped 0"]
  expect listing(edit state, "COURSE s 4")
    == ["fasten feeder 1 moss", "f1 fasten 6", "f2 fasten 5", "f3 fasten 4"]
  expect listing(edit state, "CHART s")[0] == "***  4 fasten moss"
  expect send(edit state, "THREAD s 1 red") == "OK step 5"
  expect send(edit state, "PASS s right 1 tuck f1-3") == "OK step 6 empty-passes 0"
}

test "a whole piece hangs from the last loop of its bind-off" {
  var bound = after(swatch(), [
    "PASS s right 1 knit f1",
    "TRANSFER s f1",
    "TRANSFER s rack 1 b1",
    "PASS s rack 0 right 1 knit f2",
    "TRANSFER s f2",
    "TRANSFER s rack 1 b2",
    "PASS s rack 0 right 1 knit f3",
  ])
  expect listing(edit bound, "INSPECT s")
    == ["loops 9 secure 0 live 9 undone 0", "live f3 loops 9 down-to-step 2"]

  var dropped = copy bound
  _ = send(edit bound, "FASTEN s 1 f3")
  expect listing(edit bound, "INSPECT s") == ["loops 9 secure 9 live 0 undone 0"]
  _ = send(edit dropped, "DROP s f3")
  expect listing(edit dropped, "INSPECT s")
    == ["loops 9 secure 0 live 0 undone 9", "ladder step 11 f3 loops 9 down-to-step 2"]
}

test "a planned ladder takes in a tuck, and ends where its needle began" {
  var state = after(swatch(), [
    "PASS s right 1 knit f1-3 tuck f4",
    "PASS s left 1 knit f1-3 tuck f4",
    "PASS s right 1 knit f1-4",
    "DROP s f4",
  ])
  expect listing(edit state, "INSPECT s") == [
    "loops 18 secure 0 live 15 undone 3",
    "ladder step 7 f4 loops 3 down-to-step 4",
    "live f1 loops 5 down-to-step 2",
    "live f2 loops 5 down-to-step 2",
    "live f3 loops 5 down-to-step 2",
  ]
  expect listing(edit state, "CHART s")[1..4]
    == ["|||:  6 > moss", "|||:  5 < moss", "|||:  4 > moss"]
}

test "a ladder follows its stitch through a cable" {
  var state = after(swatch(), [
    "TRANSFER s f2-3",
    "TRANSFER s rack 1 b2",
    "TRANSFER s rack -1 b3",
    "PASS s rack 0 right 1 knit f1-3",
    "DROP s f3",
  ])
  expect listing(edit state, "INSPECT s").has("ladder step 8 f3 loops 3 down-to-step 2")
  expect listing(edit state, "CHART s")
    == ["..x  8 <", `|\:  7 > moss`, "|:|  3 < moss", "o:o  2 > moss", "123  needles 1-3"]
}

test "refused fastenings leave no trace, and a stopped machine shows what it has worked" {
  var state = swatch()
  expect send(edit state, "FASTEN s 2 f4 f13").starts_with("ERR yarn ")
  expect send(edit state, "FASTEN s 1 f4 f13").starts_with("ERR needle ")
  expect send(edit state, "FASTEN s 1 f3-4").starts_with("ERR drop ")
  expect send(edit state, "FASTEN s 1 f1 f1").starts_with("ERR syntax ")
  expect send(edit state, "BREAK s 1 1") == "OK"
  expect send(edit state, "PASS s right 1 knit f1-3")
    == "BROKE step 4 empty-passes 0 feeder 1 before f2"
  expect send(edit state, "FASTEN s 1 f1").starts_with("ERR stopped ")
  expect listing(edit state, "INSPECT s") == [
    "loops 7 secure 0 live 7 undone 0",
    "live f1 loops 3 down-to-step 2",
    "live f2 loops 2 down-to-step 2",
    "live f3 loops 2 down-to-step 2",
  ]
  expect send(edit state, "INSPECT nobody") == "ERR missing there's no such machine"
  expect send(edit state, "INSPECT s 1") == "ERR syntax expected INSPECT machine"
}

test "a drop's ladders are listed as NEEDLES would, and its empty needles are left out" {
  var state = after(swatch(), ["TRANSFER s f1", "DROP s b1 f1-3"])
  expect listing(edit state, "INSPECT s") == [
    "loops 6 secure 0 live 0 undone 6",
    "ladder step 5 f2 loops 2 down-to-step 2",
    "ladder step 5 f3 loops 2 down-to-step 2",
    "ladder step 5 b1 loops 2 down-to-step 2",
  ]
}
