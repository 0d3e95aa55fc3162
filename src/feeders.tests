import ./helpers { back, front }

fn Feeder.crossed_columns(self, rack: Rack) -> List<Int> {
  var crossed = List<Int>()
  for column in 1..=10 {
    if @trails_across(column, rack) { crossed.push(column) }
  }

  crossed
}

test "a feeder is ready to come back over the needle that it has just passed" {
  toward = each(Side.all)
  var feeder = Feeder { yarn: "red", stretch: 2 }
  feeder.move_past(toward, 5)
  expect feeder.is_ready_for(toward.opposite(), 5)
  expect not feeder.is_ready_for(toward, 5)
}

test "a feeder that rests beside its loop trails across nothing" {
  var feeder = Feeder { yarn: "red", stretch: 2, anchor: front(5) }
  feeder.move_past(each(Side.all), 5)
  expect feeder.crossed_columns(0) == []
}

test "yarn trails from the latest loop to the feeder" {
  var feeder = Feeder { yarn: "red", stretch: 2, anchor: back(5) }
  feeder.move_past(:right, 7)
  expect feeder.crossed_columns(0) == [6, 7]
  expect feeder.crossed_columns(1) == [7]
  feeder.move_past(:left, 3)
  expect feeder.crossed_columns(0) == [3, 4]
}

test "a feeder with no loop trails across nothing" {
  expect Feeder { yarn: "red", stretch: 2, after_column: 7 }.crossed_columns(0) == []
}
