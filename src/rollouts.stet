// The second step of an estimate. An app version that's new, or is gaining share, takes its traffic
// from the older ones. So it's expected to fail as they did, with the ordinary margin.
part of baseline

// A cell's final rate, and what comes with it. All but `version` are as in `Estimate`.
data ChosenRate { rate: F64, excuses: Excuses, margin: Margin, basis: Basis, version: Version }

// Returns one for each cell, in the same order.
fn choose_rates(cells: [Cell], by_labels: [LabelRate], older: [Older]) -> List<ChosenRate> {
  List.filled_by(cells.size, at => choose_rate(cells[at], by_labels[at], older[at]))
}

// The older versions' rate replaces the labels' margin and basis too, since those were about the
// errors in the labels' rate. The excuses hold for either.
fn choose_rate(cell: Cell, by_labels: LabelRate, older: Older) -> ChosenRate {
  LabelRate { rate, growth, margin, excused_rate, version } = by_labels
  excuses = Excuses { label_rate: excused_rate, older_rate: older.excused_rate(version) }
  if older.rate_for(older.attempts) is some(older_rate)
      and (version.is_rolling_out or older.has_lost_share_to(cell)) {
    effect = version.effect else 1.0
    older_growth = F64(older.attempts) / F64(older.history.attempts)
    return ChosenRate {
      rate: min(older_rate * effect, 1.0),
      excuses,
      margin: version.margin(),
      basis: :older_versions(older_growth * max(effect, 1.0)),
      version,
    }
  }

  ChosenRate { rate, excuses, margin, basis: :labels(growth), version }
}

// Its version is rolling out overall, or at least in this cell's place.
fn ChosenRate.is_in_rollout(self) -> Bool {
  @version.is_rolling_out or @basis is :older_versions(_)
}

// The cell's rate if its version differed from the older ones there only as it does overall.
fn ChosenRate.rate_beside(self, older: Older) -> F64 {
  rate = older.rate_for(enough_for_a_cell) else return @rate
  min(rate * (@version.effect else 1.0), 1.0)
}

// ## The older versions

// `history` is that of the other versions on a cell's method, bank, region and merchant, and
// `attempts` is what all versions have there in the window.
data Older { history: Counts, attempts: Int }

data Place { method: Str, bank: Str, region: Str, merchant: Str }

fn place_of(cell: Cell) -> Place {
  Place {
    method: cell.labels.method,
    bank: cell.labels.bank,
    region: cell.labels.region,
    merchant: cell.labels.merchant,
  }
}

// Returns one for each cell, in the same order.
fn older_versions(cells: [Cell]) -> List<Older> {
  var places = Map<Place, Older>()
  for cell in cells {
    edit place = places.get_or_insert(place_of(cell), Older { history: Counts {}, attempts: 0 })
    place.history = place.history.plus(cell.history)
    place.attempts += cell.window.attempts
  }

  cells.map(cell => {
    place = places[place_of(cell)]
    Older { ..place, history: place.history.minus(cell.history) }
  })
}

// Their failure rate, if they have enough history to measure it for this many attempts.
fn Older.rate_for(self, attempts: Int) -> F64? {
  if @history.attempts == 0 or @history.attempts < min(attempts, enough_for_a_cell) { return none }
  @history.failure_rate()
}

// If they have too little history for that, it still excuses failures in a version that's rolling
// out.
fn Older.excused_rate(self, version: Version) -> F64 {
  is_short = @history.attempts > 0 and @rate_for(@attempts) is none
  if is_short and version.is_rolling_out { @history.failure_rate() } else { 0.0 }
}

// A version that has kept its share overall can still be rolling out in one place, such as a
// region.
fn Older.has_lost_share_to(self, cell: Cell) -> Bool {
  growth = F64(@attempts) / F64(@history.attempts + cell.history.attempts)
  Fit { window: cell.window, history: cell.history }.has_surged(growth)
}

// ## The cell's own version

// A version is taken to be like the older ones, unless its own history clearly shows otherwise.
// Else the luck of a small trial would move the estimates of all of its traffic.
data Version {
  is_rolling_out: Bool = false,
  effect: F64? = none,  // What it multiplies their failure rates by.
  error: F64 = drift,   // How far that may be too low, as a share of it.
}

fn Version.margin(self) -> Margin { Margin { share: @error } }

fn has_version(shape: Shape) -> Bool { shape.first == :app_version or shape.second == :app_version }

// The histories of its slices of this shape aren't to scale any estimate.
fn Version.ignores(self, shape: Shape) -> Bool {
  @is_rolling_out and @effect is none and has_version(shape)
}

// Compares each version's history with the older ones', or where they have too little, with the
// cells' rates so far. `growth` is that of all of the traffic.
fn judge_versions(
  cells: [Cell],
  older: [Older],
  rate_at: fn(Int) -> F64,
  growth: F64,
) -> Map<Str, Version> {
  var fits = Map<Str, Fit>()
  for at, cell in cells {
    rate = older[at].rate_for(cell.history.attempts) else rate_at(at)
    fits.get_or_insert(cell.labels.app_version, Fit {}).add(cell, rate)
  }

  var versions = Map<Str, Version>()
  for name, fit in fits { versions[name] = fit.as_version(growth) }
  versions
}

fn Fit.as_version(self, growth: F64) -> Version {
  if @history.attempts < enough_for_a_slice { return Version { is_rolling_out: true } }

  is_rolling_out = @has_doubled_share(growth)
  gap = @gap().abs()
  if gap <= 3.0 * @deviation() { return Version { is_rolling_out } }

  // Some of the gap may be chance, or may belong to the labels that the version was tried on.
  error =
    max(drift, max(@four_errors(), rough_margin.share * gap / max(F64(@history.failures), gap)))
  Version { is_rolling_out, effect: @factor(smoothing: 1.0), error }
}
