// Follows where a pattern's own lines break its yarn, as they would on a new machine. The real one
// can't say, since a mended break leaves no trace.
import ./feeders { FeederNumber }
import ./steps { Step }

pub type Rehearsal {
  // This has each feeder that's threaded, with 0 if no break is planned.
  loops_until_break: Map<FeederNumber, Size> = Map(),
  pub readonly is_stopped: Bool = false,
}

pub fn Rehearsal.new() -> Rehearsal { Rehearsal {} }

// The real machine took this step, so any earlier break was mended, if only by hand.
pub fn Rehearsal.take_step(edit self, step: Step) {
  @is_stopped = false
  match step {
    :thread(feeder, _, _) => @loops_until_break[feeder] = 0
    :cut(feeder) | :fasten(feeder, _) => _ = @loops_until_break.swap_remove(feeder)
    :pass(_, :yarn(pass)) => if edit @loops_until_break.get(pass.feeder) is some(left)
        and left > 0 {
      left = max(left - pass.actions.count((_, action) => action is not :skip), 0)
      @is_stopped = left == 0
    }
    :pass(_, :transfer(_) | :drop(_)) | :shift(_) | :widen(_) => {}
  }
}

pub fn Rehearsal.break_yarn(edit self, feeder: FeederNumber, after_loops: Size) {
  if @is_stopped or not @loops_until_break.has(feeder) { return }
  @loops_until_break[feeder] = after_loops
  @is_stopped = after_loops == 0
}

pub fn Rehearsal.mend(edit self) { @is_stopped = false }
