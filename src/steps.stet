// The steps that a pattern is made of.
import ./carriage { Side }
import ./feeders { FeederNumber }
import ./names { Name }
import ./needles { Needle, Number, Rack }
import ./strands { Stretch }

// A pass that has a rack shifts the beds before it starts.
pub type Step =
  | thread(feeder: FeederNumber, yarn: Name, stretch: Stretch)
  | cut(feeder: FeederNumber)
  | shift(rack: Rack)
  | pass(rack: Rack?, work: Work)
  | fasten(feeder: FeederNumber, chosen: Set<Needle>)
  | widen(width: Number)

pub type Work = yarn(YarnPass) | transfer(Set<Needle>) | drop(Set<Needle>)

pub data YarnPass { toward: Side, feeder: FeederNumber, actions: Map<Needle, Action> }

pub type Action = knit | tuck | skip
