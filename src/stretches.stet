// Cuts a question's hours wherever an incident starts or ends, so that each part can be added up.
import ./history { Incident }
import ./minutes { Period }

// `quiet` and `incident` are in the earlier weeks, and say whether any incident was going on.
pub type Kind = window | quiet | incident

pub data Stretch { period: Period, kind: Kind }

pub fn of(window: Period, earlier: [Period], incidents: [Incident]) -> List<Stretch> {
  var all: List<Stretch> = [Stretch { period: window, kind: :window }]
  for hours in earlier { all.append(cut(hours, incidents)) }
  all
}

fn cut(hours: Period, incidents: [Incident]) -> List<Stretch> {
  var parts = List<Stretch>(), from = hours.from
  while from < hours.to {
    part = first_in(Period { from, to: hours.to }, incidents)
    parts.push(part)
    from = part.period.to
  }

  parts
}

fn first_in(hours: Period, incidents: [Incident]) -> Stretch {
  var to = hours.to
  for incident in incidents {
    if hours.from < incident.period.from < to { to = incident.period.from }
    if hours.from < incident.period.to < to { to = incident.period.to }
  }

  has_incident = incidents.any(incident => incident.period.has(hours.from))
  Stretch {
    period: Period { from: hours.from, to },
    kind: if has_incident { :incident } else { :quiet },
  }
}
