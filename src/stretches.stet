// Cuts a question's hours wherever an incident starts or ends, so that each part can be added up.
import ./history { Incident }
import ./minutes { Period }

// `quiet` and `incident` are in the earlier weeks, and say whether any incident was going on.
pub type Kind = window | quiet | incident

pub data Stretch { period: Period, kind: Kind }

// Each incident has all of the stretch's minutes or none, and its kind says whether any has them.
spec fn Stretch.is_uniform(self, incidents: [Incident]) -> Bool {
  Period { from, to } = @period
  incidents.all(each => not (from < each.period.from < to) and not (from < each.period.to < to))
    and @kind
      == if incidents.any(each => each.period.from <= from < each.period.to) {
        Kind.incident
      } else {
        Kind.quiet
      }
}

// How many of the stretches read this minute as part of the earlier weeks.
spec fn times_read(all: [Stretch], minute: Moment) -> Int {
  all.count(each => each.kind != :window and each.period.from <= minute < each.period.to)
}

pub fn of(window: Period, earlier: [Period], incidents: [Incident]) -> List<Stretch> {
  claim result.filter(each => each.kind == :window) == [Stretch { period: window, kind: :window }]
  claim result.all(each => each.kind == :window or each.is_uniform(incidents))
  claim every minute: Moment {
    times_read(result, minute) == earlier.count(hours => hours.from <= minute < hours.to)
  }

  var all: List<Stretch> = [Stretch { period: window, kind: :window }]
  for hours in earlier { all.append(cut(hours, incidents)) }
  all
}

fn cut(hours: Period, incidents: [Incident]) -> List<Stretch> {
  claim result.all(each => each.is_uniform(incidents))
  claim every minute: Moment {
    times_read(result, minute) == if hours.from <= minute < hours.to { 1 } else { 0 }
  }

  var parts = List<Stretch>(), from = hours.from
  while from < hours.to {
    part = first_in(Period { from, to: hours.to }, incidents)
    parts.push(part)
    from = part.period.to
  }

  parts
}

fn first_in(hours: Period, incidents: [Incident]) -> Stretch {
  claim result.period.from == hours.from and result.period.to <= hours.to
  claim if hours.from < hours.to { hours.from < result.period.to }
  claim result.is_uniform(incidents)

  var to = hours.to
  for incident in incidents {
    if hours.from < incident.period.from < to { to = incident.period.from }
    if hours.from < incident.period.to < to { to = incident.period.to }
  }

  has_incident = incidents.any(incident => incident.period.has(hours.from))
  Stretch {
    period: Period { from: hours.from, to },
    kind: if has_incident { :incident } else { :quiet },
  }
}
