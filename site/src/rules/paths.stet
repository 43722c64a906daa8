// The most cargo that can be aboard before and after each call, given a ceiling for each of those
// points and a range for what each call moves.

// Far more than any ship holds. This only serves to prove that no sum of cargo overflows.
pub const tons_bound = 100_000_000

// How much the cargo that's aboard may grow at one call. A discharge is a negative gain.
pub data Gain { low: Int, high: Int }

// Whether these cargoes are under their ceilings, and each is the one before it with a gain.
pub spec fn is_path(gains: [Gain], ceilings: [Int], aboard: [Int]) -> Bool {
  is_under(aboard, ceilings)
    and every at, gain in gains { gain.low <= aboard[at + 1] - aboard[at] <= gain.high }
}

pub spec fn is_under(lower: [Int], upper: [Int]) -> Bool {
  lower.size == upper.size and every at in 0..upper.size { lower[at] <= upper[at] }
}

pub spec fn is_over_every_path(gains: [Gain], ceilings: [Int], aboard: [Int]) -> Bool {
  every other: List<Int> {
    not is_path(gains, ceilings, other) or is_under(other, aboard)
  }
}

// Lowers each ceiling to what she can have gained by then, and then to what lets her go on.
pub fn fullest(gains: [Gain], ceilings: [Int]) -> List<Int> {
  proved require ceilings.size == gains.size + 1 and gains.size <= u8.max_value()
  proved require every ceiling in ceilings { -tons_bound <= ceiling <= tons_bound }
  proved require every gain in gains { -tons_bound <= gain.low <= gain.high <= tons_bound }
  claim never panics
  claim is_path(gains, ceilings, result)
  claim is_over_every_path(gains, ceilings, result)

  var aboard: List<Int> = ceilings
  for at, gain in gains {
    invariant is_under(aboard, ceilings) and is_over_every_path(gains, ceilings, aboard)

    // No gain behind her is too high, and the second pass keeps that so.
    invariant every done in 0..at { aboard[done + 1] - aboard[done] <= gains[done].high }
    invariant every cargo in aboard { cargo >= -tons_bound * (at + 1) }

    aboard[at + 1] = min(aboard[at + 1], aboard[at] + gain.high)
  }

  for at, gain in reverse gains {
    invariant is_under(aboard, ceilings) and is_over_every_path(gains, ceilings, aboard)
    invariant every done in 0..gains.size { aboard[done + 1] - aboard[done] <= gains[done].high }
    invariant every done in at..gains.size { aboard[done + 1] - aboard[done] >= gains[done].low }
    invariant every cargo in aboard { cargo >= -tons_bound * (2 * gains.size - at + 1) }

    aboard[at] = min(aboard[at], aboard[at + 1] - gain.low)
  }

  aboard
}
