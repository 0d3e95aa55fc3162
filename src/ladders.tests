// Checks the ladders of random patterns by the server's own replies, and not by the model's. So
// these tests would catch a misreading that both share.
import ./agreement { after_random_steps }
import ./helpers { send }
import ./state { State }

data Inspection {
  made: Int,
  secure: Int,
  live: Int,
  undone: Int,
  ladders: List<Text>,
  hanging: List<Text>,
}

fn inspect(edit state: State) -> Inspection {
  reply = send(edit state, "INSPECT m")
  lines = reply.lines()
  [made, secure, live, undone] =
    lines[1].words().filter_map(word => word.to_int()) else panic("no counts")
  Inspection {
    made,
    secure,
    live,
    undone,
    ladders: lines.filter_map(line => "{try line.strip_prefix("ladder ")}"),
    hanging: lines.filter_map(line => "{try line.strip_prefix("live ")}"),
  }
}

// Adds up the numbers that follow "loops".
fn loops_in(lines: [Text]) -> Int {
  lines.sum(line => line.cut_text(" loops ").1?.cut(' ').0.to_int() else panic("no count"))
}

// Each is a row's label and a needle's number.
fn undone_cells(edit state: State) -> Set<(Text, Int)> {
  reply = send(edit state, "CHART m")
  lines = reply.lines()
  first = lines[lines.size - 1].cut_text("needles ").1?.cut('-').0.to_int() else return Set()
  var cells = Set<(Text, Int)>()
  for line in lines {
    (symbols, label) = line.cut(' ')
    for at, symbol in symbols.bytes {
      if symbol == ':' { cells.add(("{label else ""}", first + at)) }
    }
  }

  cells
}

test "every loop is just one of secure, live and undone, and only a live one changes" (seed: u64) {
  set_time_limit(120s)
  var secure = 0, ladders = List<Text>(), cells = Set<(Text, Int)>()
  after_random_steps(seed, state => {
    now = inspect(edit state)
    expect send(edit state, "STATUS m").contains("\nloops {now.made} ")
    expect now.made == now.secure + now.live + now.undone
    expect (loops_in(now.hanging), loops_in(now.ladders)) == (now.live, now.undone)

    drawn = undone_cells(edit state)
    expect drawn.size == now.undone and drawn.has_all(cells)
    expect now.secure >= secure and now.ladders.first_items(ladders.size) == ladders
    secure = now.secure
    ladders = now.ladders
    cells = drawn
  })
}

test "what hangs from a needle is what a drop undoes, or a fastening secures" (seed: u64) {
  set_time_limit(120s)
  after_random_steps(seed, state => {
    before = inspect(edit state)
    for line in before.hanging {
      needle = line.cut(' ').0
      loops = loops_in([line])
      rest = Inspection {
        ..before,
        live: before.live - loops,
        hanging: before.hanging.filter(it => it != line),
      }

      var dropped = copy state
      step = state.job("m").steps + 1
      expect send(edit dropped, "DROP m {needle}").starts_with("OK")
      expect inspect(edit dropped) == Inspection {
        ..rest,
        undone: before.undone + loops,
        ladders: before.ladders + ["step {step} {line}"],
      }

      var fastened = copy state
      _ = send(edit fastened, "THREAD m 8 scrap")
      expect send(edit fastened, "FASTEN m 8 {needle}").starts_with("OK")
      expect inspect(edit fastened) == Inspection { ..rest, secure: before.secure + loops }
    }
  })
}
