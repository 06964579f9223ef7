// Draws a payments company's traffic at random. A few labels have most of it, many cells have only
// an attempt or two, and each label has its own effect on the failure rate.
import random { Rng }
import ./labels { Labels }
import ./samples { cell, labels_of }
import ./traffic { Cell, Counts }

// A label's share of the traffic, and what it multiplies the failure rate by.
data Habit { value: Str, share: F64, risk: F64 }

fn habits(edit rng: Rng, values: Str) -> List<Habit> {
  var drawn = List<Habit>()
  count = values.words().count()
  whole = List.filled_by(count, rank => 1.0 / F64(rank + 1)).sum()
  for rank, value in values.words().list() {
    drawn.push(Habit { value, share: 1.0 / F64(rank + 1) / whole, risk: 0.6 + rng.float() })
  }

  drawn
}

// How a cell differs in the window from the four earlier weeks.
pub data Change {
  traffic: F64 = 1.0,  // The multiple of its normal traffic in the window.
  earlier_traffic: F64 = 1.0,
  usual_risk: F64 = 1.0,  // Multiplies its failure rate, both in the window and earlier.
  outage: F64 = 0.0,      // The share of the window's other attempts that fail too.
}

// A normal window has about 30,000 attempts.
pub fn draw(seed: Int, change: fn(Labels) -> Change) -> List<Cell> {
  var rng = random.new(seed), mixes: List<(Text, F64, F64)> = [("", 30_000.0, 0.05)]
  for values in [
    "upi card netbanking wallet",
    "HDFC SBI ICICI Axis Kotak Yes",
    "MH KA DL TN AS",
    "5.2 5.1 5.0",
    "acme bolt chai dosa eko fab",
  ] {
    var drawn = habits(edit rng, values)

    // A new version that fails more than the old ones is broken, so only an outage makes one
    // differ.
    if values.starts_with("5.2") {
      for edit habit in drawn { habit.risk = 1.0 }
    }

    mixes = mixes.flat_map(((words, size, rate)) => {
      drawn.map(habit => ("{words} {habit.value}", size * habit.share, rate * habit.risk))
    })
  }

  var cells = List<Cell>()
  for (words, size, normal_rate) in mixes {
    changed = change(labels_of(words))
    rate = min(normal_rate * changed.usual_risk, 1.0)
    window = draw_counts(edit rng, size * changed.traffic, rate + (1.0 - rate) * changed.outage)
    cells.push(
      cell(words, window, draw_counts(edit rng, 4.0 * size * changed.earlier_traffic, rate))
    )
  }

  cells
}

// The same for a company with 1,000 merchants, where most of a window's 20,000 attempts are in
// combinations that are too rare to have a rate of their own. About 10% usually fail.
pub fn draw_with_many_merchants(seed: Int, change: fn(Labels) -> Change) -> List<Cell> {
  var rng = random.new(seed), dimensions = List<List<Habit>>()
  names = [("method", 4), ("bank", 30), ("region", 20), ("version", 6), ("merchant", 1_000)].map(
    ((name, count)) => List.filled_by(count, rank => "{name}{rank}").join(" ")
  )
  for values in names { dimensions.push(habits(edit rng, values)) }

  var base_rate = 0.1
  for dimension in dimensions {
    base_rate /= dimension.sum(habit => habit.share * habit.risk)
  }

  var cells = Map<Text, Cell>()
  for weeks_ago in 0..=4 {
    for _ in 0..20_000 {
      var words = "", rate = base_rate
      for dimension in dimensions {
        habit = pick(edit rng, dimension)
        words.add("{habit.value} ")
        rate *= habit.risk
      }

      edit drawn = cells.get_or_insert_by(words, () => cell(words, (0, 0), (0, 0)))
      changed = change(drawn.labels)
      rate = min(rate * changed.usual_risk, 1.0)
      if weeks_ago == 0 {
        (failures, attempts) =
          draw_counts(edit rng, changed.traffic, rate + (1.0 - rate) * changed.outage)
        drawn.window = drawn.window.plus(Counts { attempts, failures })
      } else {
        (failures, attempts) = draw_counts(edit rng, changed.earlier_traffic, rate)
        drawn.history = drawn.history.plus(Counts { attempts, failures })
      }
    }
  }

  cells.values()
}

fn pick(edit rng: Rng, among: [Habit]) -> Habit {
  var left = rng.float()
  for habit in among {
    left -= habit.share
    if left < 0.0 { return habit }
  }

  among[0]  // Rounding can leave the shares just short of 1.
}

// Returns (failures, attempts), where attempts arrive at random.
fn draw_counts(edit rng: Rng, mean_attempts: F64, rate: F64) -> (Int, Int) {
  var failures = 0, attempts = 0, elapsed = 0.0
  loop {
    elapsed -= (1.0 - rng.float()).ln()
    if elapsed >= mean_attempts { return (failures, attempts) }
    attempts += 1
    if rng.chance(rate) { failures += 1 }
  }
}

// One merchant's attempts, each in any of 30 combinations. In the window, `rise` points more of
// them fail than usual.
pub fn draw_merchant(
  seed: Int,
  name: Str,
  usual_percent: Int,
  attempts: Int,
  earlier_attempts: Int,
  rise: Int = 0,
) -> List<Cell> {
  var rng = random.new(seed)
  var cells = List.filled_by(30, n => {
    cell("method{n % 2} bank{n % 5} region{n % 3} 5.1 {name}", (0, 0), (0, 0))
  })

  for _ in 0..earlier_attempts {
    edit drawn = cells[rng.below(cells.size)]
    drawn.history = drawn.history.plus(draw_attempt(edit rng, usual_percent))
  }

  for _ in 0..attempts {
    edit drawn = cells[rng.below(cells.size)]
    drawn.window = drawn.window.plus(draw_attempt(edit rng, usual_percent + rise))
  }

  cells
}

fn draw_attempt(edit rng: Rng, percent_failing: Int) -> Counts {
  Counts { attempts: 1, failures: if rng.below(100) < percent_failing { 1 } else { 0 } }
}
