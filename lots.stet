// Draws lots among pools, each with a chance that's in proportion to what's due from it.
// shares.stet then draws those among each pool's people.

import random
import ./fractions { person }

// A thin route has a thousand pools that are each due next to nothing, and weighing them all every
// month would be slow. So it weighs a sample. Of the pools that are due less than a `step`, that
// keeps one for each step that they add up to, and the one that's kept stands for them all.
pub type Sample { pub readonly step: Int, to_next: Int }

// The most that a pool can be due and still be left out.
const longest_step = person / 16

// Enough pools are kept for the lots to have a choice, however little is `due` from them all.
pub fn Sample.new(due: i128, edit rng: random.Rng) -> Sample {
  step = Int((due / 32).clamp(1, longest_step))
  Sample { step, to_next: rng.below(step) }
}

pub fn Sample.keeps(edit self, due: i128) -> Bool {
  if due >= @step { return true }

  @to_next -= Int(due)
  if @to_next >= 0 { return false }
  @to_next += @step
  true
}

// Returns `count` positions in a list of weights, in order. One may come up more than once.
pub fn draw_by_weight(weights: [F64], count: Size, edit rng: random.Rng) -> List<Size> {
  require count > 0

  step = weights.sum() / F64(count)
  var drawn = List<Size>(), to_next = rng.float() * step
  for at, weight in weights {
    to_next -= weight
    while to_next < 0.0 {
      drawn.push(at)
      to_next += step
    }
  }

  drawn
}

// An age group that's due little in a month has its chance doubled by being this far behind.
const doubling = F64(person / 2)

// One that's far ahead keeps a slight chance, since it may be the only one that has people.
const least_boost = 0.02

// Returns what to multiply the chances of each age group, or each month of a stay, by, so that
// those that are `behind` catch up. `due` is what this month asks of each.
//
// It only counts as behind by more than its share of what they all are. One that has most of what's
// due is hardly changed, or the chances of the small ones would rise far more than they ever fell.
pub fn boosts(behind: [Int], due: [Int]) -> List<F64> {
  (all_behind, all_due) = (F64(behind.sum()), F64(due.sum()))
  List.filled_by(due.size, at => {
    share = F64(due[at]) / all_due
    lag = F64(behind[at]) - share * all_behind
    max(1.0 + (1.0 - share) * lag / (doubling + F64(due[at])), least_boost)
  })
}
