// Why transferring one needle at a time moves the strands as a whole pass should.
part of outcomes

pub proof fn one_more_transfer(
  before: Beds,
  was: Beds,
  now: Beds,
  route: [Needle],
  at: Size,
  to: Needle,
  rack: Rack,
) {
  require at < route.size,
    faces(route[at], to, rack),
    not route.has(to),
    not route[..at].has(route[at])
  require strands_cross(before, was, route[..at], rack)
  require every a: Needle, b: Needle {
    a == b or now.reach(a, b) == strands.tightest_after_transfer(was.strands, a, b, route[at], to)
  }

  claim strands_cross(before, now, route[..at + 1], rack)

  prove every needle: Needle {
    route[..at + 1].has(needle) == (route[..at].has(needle) or needle == route[at])
  }

  prove every needle: Needle {
    giver(needle, route[..at + 1], rack)
      == if needle == to { route[at] } else { giver(needle, route[..at], rack) }
  }

  prove giver(to, route[..at], rack) == to and giver(route[at], route[..at], rack) == route[at]
}
