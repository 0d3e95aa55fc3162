import ./helpers { back, front }

expect needle_range("b7") == [back(7)]
expect needle_range("f1-3") == [front(1), front(2), front(3)]
expect needle_range("f1-6/2") == [front(1), front(3), front(5)]
expect needle_range("f6-1/2") == [front(6), front(4), front(2)]

test "a malformed range is refused" {
  word = each("", "f", "x1", "é1", "f0", "f501", "f1-", "f-1", "f1-3/0", "f1-3/", "f1-2-3")
  expect needle_range(word) fails :malformed(_)
}

test "each action takes the needles up to the next" {
  expect actions(["knit", "f1", "b2", "skip", "f3"])
    == Map.of_pairs([(front(1), Action.knit), (back(2), Action.knit), (front(3), Action.skip)])
  expect actions(["f1"]) fails :malformed(_)
  expect actions(["knit", "tuck", "f1"]) fails :malformed(_)
}

test "a needle can't be named twice" {
  expect needle_set(["f1-3", "f3"]) fails :named_twice(_)
  expect actions(["knit", "f1-3", "tuck", "f2"]) fails :named_twice(_)
}

test "any text after a bed's letter is read or refused" (text: Text) {
  _ = needle_range("f{text}") catch _ { return }
}
