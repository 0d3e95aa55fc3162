// A slow model of one machine, which shares none of the server's code. It keeps every loop and
// every strand for ever, and finds where one hangs by climbing the fabric. agreement.tests compares
// the two.
import ./requests { Hook, Move, Request, side_word }

pub const first_width = 12

type Fate = on(Hook) | held_by(Int) | dropped | fastened

// `length` is how far it could reach if both loops were on needles.
data Link { first: Int, second: Int, length: Int }

// A column of stitches. It begins on an empty needle, and a decrease joins two or more into one.
// `top` is its latest stitch, and `number` is that of the needle that made it.
data Wale { top: Int, number: Int }

// Its position is in half columns, so it's always odd.
data Spool {
  yarn: Text,
  stretch: Int,
  position: Int = -15,  // At rack -8, b1 is at -14.
  last_loop: Int? = none,
  breaks_after: Int? = none,
}

// What a pass did at one needle, as COURSE words it and as CHART draws it. `made` is the
// index of its new loop, and `lost` has those of any that it dropped.
data Entry {
  hook: Hook,
  words: Text,
  symbol: Text? = none,
  made: Int? = none,
  lost: List<Int> = [],
}

data Record {
  is_fastening: Bool = false,
  is_rightward: Bool = false,
  rack: Int,
  empty_passes: Int = 0,
  yarn: (Int, Text)? = none,
  entries: List<Entry> = [],
}

pub data Model {
  width: Int = first_width,
  fates: List<Fate> = [],
  wales: List<Wale> = [],
  records: Map<Int, Record> = Map(),
  links: List<Link> = [],
  spools: Map<Int, Spool> = Map(),
  rack: Int = 0,
  is_at_left: Bool = true,
  steps: Int = 0,
  broken: Int? = none,               // The feeder whose yarn is broken.
  waiting: List<(Hook, Text)> = [],  // What the carriage has yet to reach in this pass.
}

pub data Refused { word: Text }

fn Model.check_exists(self, hook: Hook) {
  if hook.number > @width { fail Refused { word: "needle" } }
}

pub fn Model.all_hooks(self) -> List<Hook> {
  List.filled_by(2 * @width, i => Hook { is_back: i >= @width, number: i % @width + 1 })
}

fn Model.column(self, hook: Hook) -> Int {
  hook.number + if hook.is_back { @rack } else { 0 }
}

pub fn Model.loops_on(self, hook: Hook) -> List<Int> {
  List.filled_by(@fates.size, i => i).filter(i => @fates[i] == :on(hook))
}

// Returns the needle that a loop hangs from, and how many rows below it the loop is.
fn Model.hangs_from(self, index: Int) -> (Hook, Int)? {
  match @fates[index] {
    :on(hook) => (hook, 0)
    :held_by(later) => @hangs_from(later).map(((hook, depth)) => (hook, depth + 1))
    :dropped | :fastened => none
  }
}

// Returns the loop that's at the top of this one's fabric, which no stitch holds.
fn Model.top_of(self, index: Int) -> Int {
  if @fates[index] is :held_by(later) { @top_of(later) } else { index }
}

// As hangs_from, with the needle's column.
fn Model.hangs_at(self, index: Int) -> (Int, Int)? {
  @hangs_from(index).map(((hook, depth)) => (@column(hook), depth))
}

fn Model.shift(edit self, rack: Int) {
  @rack = rack
  for link in @links {
    (a, a_depth) = @hangs_at(link.first) else continue
    (b, b_depth) = @hangs_at(link.second) else continue
    if (a - b).abs() > link.length + a_depth + b_depth { fail Refused { word: "stretch" } }
  }
}

fn Model.route(self, hooks: [Hook], is_rightward: Bool) -> List<Hook> {
  sign = if is_rightward { 1 } else { -1 }
  hooks.sorted_by(hook => sign * (2 * @column(hook) + if hook.is_back { 1 } else { 0 }))
}

// Finds the number of empty passes by running them.
fn Model.pass(edit self, is_rightward: Bool, feeder: Int, actions: Map<Hook, Text>) {
  var spool = @spools.get(feeder) else fail Refused { word: "yarn" }
  route = @route(actions.keys(), is_rightward)
  sign = if is_rightward { 1 } else { -1 }
  var empty_passes = 0
  while @is_at_left != is_rightward or sign * spool.position > sign * 2 * @column(route[0]) {
    if @is_at_left != is_rightward { spool.position = -sign * 999 }
    @is_at_left = not @is_at_left
    empty_passes += 1
  }

  @records[@steps] = Record { is_rightward, rack: @rack, empty_passes, yarn: (feeder, spool.yarn) }
  @spools[feeder] = spool
  @waiting = route.map(hook => (hook, actions[hook]))
  @is_at_left = not @is_at_left
  @carry_on(feeder)
}

// Unlike the server, the model really stops at a break, and works the other needles after the mend.
fn Model.carry_on(edit self, feeder: Int) {
  var spool = @spools[feeder]
  while @broken is none and not @waiting.is_empty() {
    (hook, action) = @waiting.remove(0)
    @check_exists(hook)
    @note(@entry_for(hook, action))
    spool.position = 2 * @column(hook) + if @is_at_left { -1 } else { 1 }
    if action == "skip" { continue }
    @make_loop(edit spool, hook, is_knit: action == "knit")
    if spool.breaks_after is some(loops) {
      spool.breaks_after = if loops > 1 { loops - 1 } else { none }
      if loops == 1 { @broken = feeder }
    }
  }

  @spools[feeder] = spool
}

fn Model.check_running(self) {
  if @broken is not none { fail Refused { word: "stopped" } }
}

fn Model.break_yarn(edit self, feeder: Int, after_loops: Int) {
  @check_running()
  edit spool = @spools.get(feeder) else fail Refused { word: "yarn" }
  spool.breaks_after = if after_loops > 0 { after_loops } else { none }
  if after_loops == 0 { @broken = feeder }
}

fn Model.mend(edit self) {
  feeder = @broken.take() else fail Refused { word: "running" }
  @carry_on(feeder)
}

fn Model.note(edit self, take entry: Entry) { @records[@steps].entries.push(entry) }

// Describes an action that's about to be made.
fn Model.entry_for(self, hook: Hook, action: Str) -> Entry {
  old_loops = @loops_on(hook)
  made = @fates.size + 1
  if action == "skip" { return Entry { hook, words: "skip", symbol: "=" } }
  if action == "tuck" {
    return Entry {
      hook,
      words: "tuck {made}",
      symbol: if old_loops.is_empty() { "o" } else { "u" },
      made: made - 1,
    }
  }

  symbol = match @wales.filter(it => old_loops.has(it.top)).map(it => hook.number - it.number) {
    [0] => if hook.is_back { "-" } else { "|" }
    [moved] => if moved > 0 { "/" } else { `\` }
    else => "^"
  }

  Entry { hook, words: "knit {made} holds{id_words(old_loops)}", symbol, made: made - 1 }
}

fn Model.make_loop(edit self, edit spool: Spool, hook: Hook, is_knit: Bool) {
  old_loops = @loops_on(hook)
  if old_loops.size == (if is_knit { 0 } else { 4 }) { fail Refused { word: "drop" } }
  made = @fates.size
  @fates.push(:on(hook))
  if is_knit {
    for index in old_loops { @fates[index] = :held_by(made) }
    @wales.retain(it => not old_loops.has(it.top))
  }

  if is_knit or old_loops.is_empty() { @wales.push(Wale { top: made, number: hook.number }) }

  if spool.last_loop is some(last) and @hangs_at(last) is some((column, depth)) {
    span = (column - @column(hook)).abs()
    if span > 9 { fail Refused { word: "snag" } }
    @links.push(Link { first: last, second: made, length: span + spool.stretch - depth })
  }

  spool.last_loop = made
}

fn Model.transfer(edit self, hooks: [Hook]) {
  @records[@steps] = Record { is_rightward: @is_at_left, rack: @rack }
  for hook in @route(hooks, @is_at_left) {
    @check_exists(hook)
    here = 2 * @column(hook)
    for _, spool in @spools {
      (column, _) = @hangs_at(spool.last_loop else continue) else continue
      if (here - 2 * column) * (here - spool.position) < 0 { fail Refused { word: "snag" } }
    }

    target = @all_hooks().first_where(it => it != hook and @column(it) == @column(hook))
      else fail Refused { word: "drop" }
    if hooks.has(target) { fail Refused { word: "snag" } }
    for index in @loops_on(hook) { @fates[index] = :on(target) }
    if @loops_on(target).size > 4 { fail Refused { word: "drop" } }
    @note(Entry { hook, words: "transfer {target.word()}" })
  }

  @is_at_left = not @is_at_left
}

fn Model.drop(edit self, hooks: [Hook]) {
  @records[@steps] = Record { is_rightward: @is_at_left, rack: @rack }
  for hook in @route(hooks, @is_at_left) {
    @check_exists(hook)
    lost = @loops_on(hook)
    for index in lost { @fates[index] = :dropped }
    symbol: Text? = if lost.is_empty() { none } else { "x" }
    @note(Entry { hook, words: "drop{id_words(lost)}", symbol, lost })
  }

  @is_at_left = not @is_at_left
}

fn Model.fasten(edit self, feeder: Int, hooks: [Hook]) {
  spool = @spools.swap_remove(feeder) else fail Refused { word: "yarn" }
  for hook in hooks { @check_exists(hook) }
  @records[@steps] = Record { is_fastening: true, rack: @rack, yarn: (feeder, spool.yarn) }
  for hook in @all_hooks().filter(it => hooks.has(it)) {
    taken = @loops_on(hook)
    if taken.is_empty() { fail Refused { word: "drop" } }
    for index in taken { @fates[index] = :fastened }
    @note(Entry { hook, words: "fasten{id_words(taken)}", symbol: "*" })
  }
}

// ## Queries

fn listing(lines: [Text]) -> Text { "OK {lines.size}{lines.map(line => "\n{line}").join("")}" }

fn id_words(indexes: [Int]) -> Text { indexes.map(i => " {i + 1}").join("") }

pub fn Model.needles_reply(self) -> Text {
  used = @all_hooks().filter(hook => not @loops_on(hook).is_empty())
  listing(used.map(hook => "{hook.word()}{id_words(@loops_on(hook))}"))
}

pub fn Model.status_reply(self) -> Text {
  hanging = @fates.count(fate => fate is :on(_))
  held = @fates.count(fate => fate is :held_by(_) | :fastened)
  dropped = @fates.count(fate => fate is :dropped)
  place = if @waiting.first() is some((hook, _)) { "before {hook.word()} toward " } else { "" }
  lines: List<Text> = [
    "step {@steps}",
    "needles {@width}",
    "rack {@rack}",
    "carriage {place}{side_word(not @is_at_left)}",
    "loops {@fates.size} on-needles {hanging} held {held} dropped {dropped}",
  ]
  listing(lines + @spools.keys().sorted().map(feeder => @feeder_line(feeder)))
}

// Describes these loops and all that they hold. `steps` has the step that made each loop.
fn Model.strip_words(self, tops: [Int], steps: Map<Int, Int>) -> Text {
  made_in = steps.filter_map((index, step) => if tops.has(@top_of(index)) { step } else { none })
  "loops {made_in.size} down-to-step {made_in.min() else 0}"
}

pub fn Model.inspect_reply(self) -> Text {
  var steps = Map<Int, Int>()
  for step, record in @records {
    for entry in record.entries {
      if entry.made is some(index) { steps[index] = step }
    }
  }

  ends = List.filled_by(@fates.size, index => @fates[@top_of(index)])
  secure = ends.count(fate => fate is :fastened)
  live = ends.count(fate => fate is :on(_))
  undone = ends.count(fate => fate is :dropped)
  var lines: List<Text> = ["loops {@fates.size} secure {secure} live {live} undone {undone}"]
  for step in @records.keys().sorted() {
    for hook in @all_hooks() {
      entry = @records[step].entries.first_where(it => it.hook == hook and not it.lost.is_empty())
        else continue
      lines.push("ladder step {step} {hook.word()} {@strip_words(entry.lost, steps)}")
    }
  }

  for hook in @all_hooks().filter(it => not @loops_on(it).is_empty()) {
    lines.push("live {hook.word()} {@strip_words(@loops_on(hook), steps)}")
  }

  listing(lines)
}

fn Model.feeder_line(self, feeder: Int) -> Text {
  spool = @spools[feeder]
  column = (spool.position - 1) / 2
  var line = "feeder {feeder} {spool.yarn} stretch {spool.stretch} after-column {column}"
  if spool.last_loop is some(last) and @hangs_from(last) is some((hook, _)) {
    line.add(" from {hook.word()}")
  }

  if @broken == feeder { line.add(" broken") }
  if spool.breaks_after is some(loops) { line.add(" breaks-after {loops}") }
  line
}

pub fn Model.course_reply(self, step: Int) -> Text {
  record = @records.get(step) else return "ERR missing there's no pass at that step"
  var heading = "toward {side_word(record.is_rightward)} rack {record.rack}"
  heading.add(" empty-passes {record.empty_passes}")
  if record.is_fastening { heading = "fasten" }
  if record.yarn is some((feeder, yarn)) { heading.add(" feeder {feeder} {yarn}") }
  listing([heading] + record.entries.map(entry => "{entry.hook.word()} {entry.words}"))
}

// Returns its rows of the chart from the top down, each with its label.
fn Record.rows(self, step: Int) -> List<(List<Entry>, Text)> {
  drawn = @entries.filter(entry => entry.symbol is not none)
  var label = "{step} {if @is_rightward { ">" } else { "<" }}"
  if @is_fastening { label = "{step} fasten" }
  if @yarn is some((_, yarn)) { label.add(" {yarn}") }
  if drawn.is_empty() { return [] }
  if Set.of(drawn.map(entry => entry.hook.number)).size == drawn.size { return [(drawn, label)] }
  [
    (drawn.filter(entry => not entry.hook.is_back), "{label} front"),
    (drawn.filter(entry => entry.hook.is_back), "{label} back"),
  ]
}

fn Model.symbol_of(self, entry: Entry) -> Text? {
  if entry.made is some(index) and @fates[@top_of(index)] is :dropped { ":" } else { entry.symbol }
}

pub fn Model.chart_reply(self, first_step: Int, last_step: Int) -> Text {
  steps = @records.keys().filter(step => first_step <= step <= last_step).sorted().reversed()
  rows = steps.flat_map(step => @records[step].rows(step))
  used = rows.flat_map(row => row.0.map(entry => entry.hook.number))
  first = used.min() else return listing([])
  last = used.max() else first
  numbers = List.filled_by(last - first + 1, i => first + i)
  lines = rows.map(((entries, label)) => {
    symbols = numbers.map(n => {
      entry = entries.first_where(it => it.hook.number == n) else return "."
      @symbol_of(entry) else "."
    })

    "{symbols.join("")}  {label}"
  })

  listing(lines + ["{numbers.map(n => "{n % 10}").join("")}  needles {first}-{last}"])
}

// ## Requests

// Returns the reply. The model is left half changed if it refuses.
pub fn Model.answer(edit self, request: Request) -> Text {
  match request {
    :step(at, move) => @take_step(at, move)
    :break_yarn(feeder, after_loops) => {
      @break_yarn(feeder, after_loops)
      "OK"
    }
    :mend => {
      @mend()
      "OK step {@steps}"
    }
  }
}

fn Model.take_step(edit self, at: Int?, move: Move) -> Text {
  @steps += 1
  if at is some(step) and step != @steps { fail Refused { word: "place" } }
  @check_running()
  @make(move)
  record = @records.get(@steps) else return "OK step {@steps}"
  if record.is_fastening { return "OK step {@steps}" }
  done = "step {@steps} empty-passes {record.empty_passes}"
  feeder = @broken else return "OK {done}"

  // The pass is judged as a whole, with the needles that it hasn't reached.
  var mended = copy self
  mended.mend()
  (hook, _) = @waiting.first() else return "BROKE {done} feeder {feeder}"
  "BROKE {done} feeder {feeder} before {hook.word()}"
}

fn Model.make(edit self, move: Move) {
  match move {
    :thread(feeder, yarn, stretch) => {
      if @spools.has(feeder) { fail Refused { word: "yarn" } }
      @spools[feeder] = Spool { yarn, stretch }
    }
    :cut(feeder) => _ = @spools.swap_remove(feeder) else fail Refused { word: "yarn" }
    :shift(rack) => @shift(rack)
    :pass(rack, is_rightward, feeder, actions) => {
      @shift(rack else @rack)
      @pass(is_rightward, feeder, actions)
    }
    :transfer(rack, hooks) => {
      @shift(rack else @rack)
      @transfer(hooks)
    }
    :drop(rack, hooks) => {
      @shift(rack else @rack)
      @drop(hooks)
    }
    :fasten(feeder, hooks) => @fasten(feeder, hooks)
    :widen(width) => {
      if @width >= width { fail Refused { word: "needle" } }
      @width = width
    }
  }
}
