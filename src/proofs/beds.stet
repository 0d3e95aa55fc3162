// What a transfer leaves on each needle.
part of beds

proof fn moving_loops(loops: [Loop], from: Needle, to: Needle, other: Needle) {
  require from != to

  spec moved = loops.map(it => it.after_transfer(from, to))
  claim if other != from and other != to {
    moved.filter(it => it.needle == other) == loops.filter(it => it.needle == other)
  }

  claim moved.count(it => it.needle == from) == 0
  claim moved.count(it => it.needle == to)
    == loops.count(it => it.needle == to) + loops.count(it => it.needle == from)
}
