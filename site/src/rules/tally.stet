// The count of how one year's choices turned out.
import ./choice { Plan }

pub data Outcome { chose: Int = 0, starved: Int = 0 }

pub data Tally { stayers: Outcome = Outcome {}, walkers: Outcome = Outcome {} }

pub fn Tally.of(self, plan: Plan) -> edit Outcome {
  if plan == :stay { @stayers } else { @walkers }
}
