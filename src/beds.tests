import ./helpers { back, front }

fn tucked_on(all: [Needle]) -> Beds {
  var beds = Beds(10)
  for needle in all { beds.tuck(needle) }
  beds
}

fn Beds.ids_on(self, needle: Needle) -> List<LoopId> { @loops_on(needle).map(it => it.id) }

test "a stitch holds all of the loops that were on its needle" {
  var beds = tucked_on([front(1), front(2), front(1)])
  expect beds.knit(front(1)).map(it => it.id) == [1, 3]
  expect beds.ids_on(front(1)) == [4]
  expect beds.ids_on(front(2)) == [2]
  expect (beds.made, beds.held, beds.dropped) == (4, 2, 0)
}

test "an empty needle can't knit" {
  var beds = tucked_on([front(1)])
  expect beds.knit(back(1)) fails :empty_needle(_)
}

test "a needle holds four loops, however they get there" {
  var beds = tucked_on([front(1), front(1), front(1), front(1), back(1)])
  expect beds.tuck(front(1)) fails :overfull(_)
  expect beds.transfer(back(1)) fails :overfull(_)
}

test "a transfer adds to the loops on the facing needle" {
  var beds = tucked_on([front(4), back(4), front(5)])
  expect beds.transfer(front(4)) == back(4)
  expect beds.ids_on(front(4)) == []
  expect beds.ids_on(back(4)) == [1, 2]
}

test "a drop empties just its needle" {
  var beds = tucked_on([front(1), back(1)])
  expect beds.drop(back(1)).map(it => it.id) == [2]
  expect beds.loops.map(it => it.id) == [1]
  expect (beds.made, beds.held, beds.dropped) == (2, 0, 1)
}

test "no needle past the end of the bed can work" {
  var beds = Beds(10)
  beds.tuck(front(10))
  expect beds.tuck(front(11)) fails :no_needle(_)
  expect beds.knit(front(11)) fails :no_needle(_)
  expect beds.transfer(back(11)) fails :no_needle(_)
  expect beds.drop(back(11)) fails :no_needle(_)
}

// One strand, laid over 1 needle width, can reach over 3.
fn joined(from: Needle, to: Needle) -> Beds {
  var beds = tucked_on([from, to])
  beds.join(from, to, 2)
  beds
}

fn Beds.allowed_racks(self) -> List<Int> {
  var allowed = List<Int>()
  for rack in -8..=8 {
    var trial = copy self
    trial.shift(rack) catch _ { continue }
    allowed.push(rack)
  }

  allowed
}

test "a strand between the beds limits the shift both ways" {
  var beds = joined(front(4), back(5))
  expect beds.allowed_racks() == [-4, -3, -2, -1, 0, 1, 2]
  expect beds.shift(3) fails :overstretched(_, _, 4, 3)
  expect beds.rack == 0
}

test "a strand on one bed limits nothing until one end is transferred" {
  var beds = joined(front(4), front(5))
  expect beds.allowed_racks().size == 17
  _ = beds.transfer(front(5))
  expect beds.allowed_racks() == [-4, -3, -2, -1, 0, 1, 2]
}

test "a strand in the fabric still joins the beds, with more give for each row" {
  var beds = joined(front(4), back(5))
  _ = beds.knit(front(4))
  expect beds.allowed_racks().last() == 3
  _ = beds.knit(back(5))
  expect beds.allowed_racks().last() == 4
}

test "dropping either end frees the beds" {
  var beds = joined(front(4), back(5))
  _ = beds.drop(each(front(4), back(5)))
  expect beds.allowed_racks().size == 17
}

test "of two strands between the same needles, the tighter one counts" {
  var beds = joined(front(4), back(5))
  beds.join(back(5), front(4), 6)
  expect beds.allowed_racks().last() == 2
  beds.join(back(5), front(4), 0)
  expect beds.allowed_racks().last() == 0
}

test "strands don't pile up as the fabric grows" {
  var beds = joined(front(4), back(5))
  for _ in 0..600 { _ = beds.knit(front(4)) }
  expect beds.strands.is_empty()
}
