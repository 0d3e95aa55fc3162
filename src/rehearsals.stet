// Follows where a resent pattern's own lines break its yarn, as they would on a new machine. The
// real one can't say, since a mended break leaves no trace.
import ./feeders { FeederNumber }
import ./steps { Step, YarnPass }

pub type Rehearsal {
  threaded: Set<FeederNumber> = Set(),
  // Only feeders with a planned break are here.
  loops_until_break: Map<FeederNumber, Size> = Map(),
  yarn: Yarn = :whole,
}

type Yarn = whole | broken | broken_in_repeat

pub fn Rehearsal.new() -> Rehearsal { Rehearsal {} }

// The yarn broke in a pass that was only repeated, and the pattern hasn't come to its next MEND or
// step. So a new machine would be stopped here, though the real one may have been mended since.
pub fn Rehearsal.owes_mend(self) -> Bool { @yarn is :broken_in_repeat }

// The real machine took this step, so any earlier break was mended, if only by hand.
pub fn Rehearsal.take_step(edit self, step: Step) {
  @yarn = :whole
  match step {
    :thread(feeder, _, _) => _ = @threaded.add(feeder)
    :cut(feeder) | :fasten(feeder, _) => {
      @threaded.swap_remove(feeder)
      @loops_until_break.swap_remove(feeder)
    }
    :pass(_, :yarn(pass)) => @use_yarn(pass)
    :pass(_, :transfer(_) | :drop(_)) | :shift(_) | :widen(_) => {}
  }
}

// For a step that the real machine had taken before the pattern sent it.
pub fn Rehearsal.repeat_step(edit self, step: Step) {
  @take_step(step)
  if @yarn is :broken { @yarn = :broken_in_repeat }
}

pub fn Rehearsal.break_yarn(edit self, feeder: FeederNumber, after_loops: Size) {
  if @yarn is :whole and @threaded.has(feeder) { @break_after(feeder, after_loops) }
}

pub fn Rehearsal.mend(edit self) { @yarn = :whole }

fn Rehearsal.use_yarn(edit self, pass: YarnPass) {
  planned = @loops_until_break.get(pass.feeder) else return
  made = pass.actions.count((_, action) => action is not :skip)
  @break_after(pass.feeder, max(planned - made, 0))
}

fn Rehearsal.break_after(edit self, feeder: FeederNumber, loops: Size) {
  if loops == 0 {
    @loops_until_break.swap_remove(feeder)
    @yarn = :broken
  } else {
    @loops_until_break[feeder] = loops
  }
}
