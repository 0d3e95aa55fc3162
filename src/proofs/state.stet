// Why a machine's counts stay the sums of those in its courses.
part of state

proof fn still_adds_up(name: Name, before: State, after: State) {
  require only_touches(name, before, after)
  claim if before.adds_up() and after.job_adds_up(name) { after.adds_up() }
}

// A change to a machine's latest course leaves the sum of its earlier ones as it was.
proof fn latest_adds_up(name: Name, before: State, after: State) {
  spec earlier = max((after.jobs.row(name)?.steps else 0) - 1, 0)

  require only_touches(name, before, after)
  require every step in 1..=earlier {
    identical(after.courses.row((name, step)), before.courses.row((name, step)))
  }

  claim every kind: Tally {
    after.tally_through(name, earlier, kind) == before.tally_through(name, earlier, kind)
  }

  claim if before.adds_up() and after.job_adds_up(name) { after.adds_up() }
}
