// The simulation's luck. All of it comes from the seed, so a run can be repeated.
import random { Rng }

pub type Percent = Int where 0 <= it <= 100

pub fn happens(edit rng: Rng, chance: Percent) -> Bool { rng.below(100) < chance }

// The radio and each sensor have a stream of their own. A robot on the same route then sees the
// same things whatever the radio does, so a run with faults can be compared with one without.
pub fn for_radio(seed: Int) -> Rng { random.stream(seed, 0) }
pub fn for_sensor(seed: Int, robot_index: Size) -> Rng { random.stream(seed, robot_index + 1) }
