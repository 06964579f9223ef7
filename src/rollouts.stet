// An app version that's new, or is gaining share, takes its traffic from the older ones. So it's
// expected to fail as they did, with the ordinary margin.
part of baseline

// `history` is that of the other versions on a cell's method, bank, region and merchant, and
// `attempts` is what all versions have there in the window.
data Older { history: Counts, attempts: Int }

data Place { method: Str, bank: Str, region: Str, merchant: Str }

fn place_of(cell: Cell) -> Place {
  Place {
    method: cell.labels.method,
    bank: cell.labels.bank,
    region: cell.labels.region,
    merchant: cell.labels.merchant,
  }
}

// Returns one for each cell, in the same order.
fn older_versions(cells: [Cell]) -> List<Older> {
  var places = Map<Place, Older>()
  for cell in cells {
    edit place = places.get_or_insert(place_of(cell), Older { history: Counts {}, attempts: 0 })
    place.history = place.history.plus(cell.history)
    place.attempts += cell.window.attempts
  }

  cells.map(cell => {
    place = places[place_of(cell)]
    Older { ..place, history: place.history.minus(cell.history) }
  })
}

// Their failure rate, if they have enough history to measure it for this many attempts.
fn Older.rate_for(self, attempts: Int) -> F64? {
  if @history.attempts == 0 or @history.attempts < min(attempts, enough_for_a_cell) { return none }
  @history.failure_rate()
}

// A version is taken to be like the older ones, unless its own history clearly shows otherwise.
// Else the luck of a small trial would move the estimates of all of its traffic.
data Version {
  is_rolling_out: Bool = false,
  effect: F64? = none,  // What it multiplies their failure rates by.
  error: F64 = drift,   // How far that may be too low, as a share of it.
}

fn has_version(shape: Shape) -> Bool { shape.first == :app_version or shape.second == :app_version }

// The histories of its slices of this shape aren't to scale any estimate.
fn Version.ignores(self, shape: Shape) -> Bool {
  @is_rolling_out and @effect is none and has_version(shape)
}

// Compares each version's history with the older ones', or where they have too little, with the
// estimates so far. `growth` is that of all of the traffic.
fn judge_versions(cells: [Cell], older: [Older], edit estimates: [Estimate], growth: F64) {
  var fits = Map<Str, Fit>()
  for at, cell in cells {
    rate = older[at].rate_for(cell.history.attempts) else estimates[at].rate
    fits.get_or_insert(cell.labels.app_version, Fit {}).add(cell, rate)
  }

  for at, cell in cells {
    estimates[at].version = fits[cell.labels.app_version].as_version(growth)
  }
}

fn Fit.as_version(self, growth: F64) -> Version {
  if @history.attempts < enough_for_a_slice { return Version { is_rolling_out: true } }

  is_rolling_out = @has_doubled_share(growth)
  gap = @gap().abs()
  if gap <= 3.0 * @deviation() { return Version { is_rolling_out } }

  // Some of the gap may be chance, or may belong to the labels that the version was tried on.
  error = max(drift, max(@four_errors(), rough_error * gap / max(F64(@history.failures), gap)))
  Version { is_rolling_out, effect: @factor(smoothing: 1.0), error }
}

// The cell's rate if its version differed from the older ones there only as it does overall.
fn Estimate.rate_beside(self, older: Older) -> F64 {
  rate = older.rate_for(enough_for_a_cell) else return @rate
  min(rate * (@version.effect else 1.0), 1.0)
}

// If the cell is part of a rollout, replaces what its labels gave with the older versions' rate.
fn Estimate.follow(edit self, older: Older, cell: Cell) {
  if older.history.attempts == 0 { return }

  rate = older.rate_for(older.attempts) else {
    if @version.is_rolling_out { @older_excusable = older.history.failure_rate() }

    return
  }

  // A version that has kept its share overall can still be rolling out in one place, such as a
  // region.
  growth = F64(older.attempts) / F64(older.history.attempts + cell.history.attempts)
  has_moved_here = Fit { window: cell.window, history: cell.history }.has_surged(growth)
  if not (@version.is_rolling_out or has_moved_here) { return }

  effect = @version.effect else 1.0
  self = Estimate {
    rate: min(rate * effect, 1.0),
    error: @version.error,
    excusable: @excusable,
    version: Version { ..@version, is_rolling_out: true },
    older_growth: F64(older.attempts) / F64(older.history.attempts) * max(effect, 1.0),
  }
}
