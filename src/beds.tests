import ./helpers { back, front }

fn tucked_on(all: [Needle]) -> Beds {
  var beds = Beds(10)
  for needle in all { beds.tuck(needle) }
  beds
}

fn Beds.ids_on(self, needle: Needle) -> List<LoopId> { @loops_on(needle).map(it => it.id) }

test "a stitch holds all of the loops that were on its needle" {
  var beds = tucked_on([front(1), front(2), front(1)])
  expect beds.knit(front(1)).map(it => it.id) == [1, 3]
  expect beds.ids_on(front(1)) == [4]
  expect beds.ids_on(front(2)) == [2]
  expect (beds.made, beds.held, beds.dropped) == (4, 2, 0)
}

test "an empty needle can't knit" {
  var beds = tucked_on([front(1)])
  expect beds.knit(back(1)) fails :empty_needle(_)
}

test "a needle holds four loops, however they get there" {
  var beds = tucked_on([front(1), front(1), front(1), front(1), back(1)])
  expect beds.tuck(front(1)) fails :overfull(_)
  expect beds.transfer(back(1)) fails :overfull(_)
}

test "a transfer adds to the loops on the facing needle" {
  var beds = tucked_on([front(4), back(4), front(5)])
  expect beds.transfer(front(4)) == back(4)
  expect beds.ids_on(front(4)) == []
  expect beds.ids_on(back(4)) == [1, 2]
}

test "a drop empties just its needle" {
  var beds = tucked_on([front(1), back(1)])
  expect beds.drop(back(1)).map(it => it.id) == [2]
  expect beds.loops.map(it => it.id) == [1]
  expect (beds.made, beds.held, beds.dropped) == (2, 0, 1)
}

test "no needle past the end of the bed can work" {
  var beds = Beds(10)
  beds.tuck(front(10))
  expect beds.tuck(front(11)) fails :no_needle(_)
  expect beds.knit(front(11)) fails :no_needle(_)
  expect beds.transfer(back(11)) fails :no_needle(_)
  expect beds.drop(back(11)) fails :no_needle(_)
}
