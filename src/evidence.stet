// How the observations of one square add up to a score and a verdict.

// What a sensor said about a square, rightly or wrongly.
pub type Reading = free | blocked

pub type Verdict = free | blocked | uncertain

// How many observations of a square gave each reading.
pub data Tally { blocked: Size = 0, free: Size = 0 }

pub type MinObservations = Int where it >= 1

// A percentage. It's over half, so that no setting lets a tie decide a square.
pub type Majority = Int where 51 <= it <= 100

// What it takes to call a square free or blocked.
pub data Thresholds { min_observations: MinObservations = 2, majority: Majority = 70 }

pub fn Tally.add(edit self, reading: Reading) {
  match reading {
    :blocked => @blocked += 1
    :free => @free += 1
  }
}

pub fn Tally.subtract(edit self, reading: Reading) {
  match reading {
    :blocked => @blocked -= 1
    :free => @free -= 1
  }
}

// Positive if the square is more likely blocked, and negative if it's more likely free.
pub fn Tally.score(self) -> Int { @blocked - @free }

pub fn Tally.verdict(self, thresholds: Thresholds) -> Verdict {
  // A square is decided exactly when enough observations agree.
  claim (result is :blocked) == convinces(@blocked, @free, thresholds)
  claim (result is :free) == convinces(@free, @blocked, thresholds)

  // Whatever the thresholds, a verdict never goes against the evidence, or rests on a tie.
  claim if result is :free { @free > @blocked }
  claim if result is :blocked { @blocked > @free }

  total = @blocked + @free
  is_close = i128(max(@blocked, @free)) * 100 < i128(total) * thresholds.majority
  if total < thresholds.min_observations or is_close { return :uncertain }
  if @score() > 0 { :blocked } else { :free }
}

// Whether so many observations for a reading, and so many against it, settle the matter.
pub spec fn convinces(agreeing: Int, against: Int, thresholds: Thresholds) -> Bool {
  total = agreeing + against
  total >= thresholds.min_observations and agreeing * 100 >= total * thresholds.majority
}
