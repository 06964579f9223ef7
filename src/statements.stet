// The SQL that reads a question's incidents and counts.
import sql { Row }
import server/db
import ./access { Scope }
import ./history { Incident, Piece }
import ./labels { Labels, SomeLabels }
import ./minutes { Period }
import ./stretches { Stretch }
import ./traffic { Counts }

// The starts and the ends. Postgres refuses a list of Moments if one is before the year 1.
fn in_seconds(periods: [Period]) -> (List<Int>, List<Int>) {
  (periods.map(period => period.from.seconds()), periods.map(period => period.to.seconds()))
}

data IncidentRow is Row { starts_at: Moment, ends_at: Moment, labels: SomeLabels }

// Those that were going on in any of the periods.
pub fn read_incidents(scope: Scope, periods: [Period]) -> List<Incident> {
  (starts, ends) = in_seconds(periods)
  rows = db.all<IncidentRow>("""
    select distinct starts_at, ends_at, method, bank, region, app_version, merchant
    from unnest({starts}::bigint[], {ends}::bigint[]) hours (since, until), lateral (
      select * from {access.incidents_in(scope)}
      where tstzrange(starts_at, ends_at)
        && tstzrange(to_timestamp(hours.since), to_timestamp(hours.until))
      offset 0) one_week
    """)
  rows.map(row => Incident {
    period: Period { from: row.starts_at, to: row.ends_at },
    labels: row.labels,
  })
}

// The counts are read by one statement, so these columns have to serve three kinds of row. Code
// reads them through `content`, which says which kind it is.
pub data CountsRow is Row {
  labels: Labels,
  stretch_start: Moment?,
  attempts: Int,
  failures: Int,
  earlier_attempts: Int,
  earlier_failures: Int,
}

pub type Content =
  // A combination's counts in the window, and in the earlier stretches that had no incident.
  | totals(window: Counts, quiet: Counts)
  // One count from an incident's stretch.
  | piece(Piece)
  // One of another merchant's counts in the window.
  | others_count(Counts)

// Whose row it is goes by its label, and not by the part of the statement that it came from. So a
// slip in the SQL can't pass one merchant's count off as another's.
pub fn CountsRow.content(self, scope: Scope) -> Content {
  window = Counts { attempts: @attempts, failures: @failures }
  if not scope.has(@labels) { return :others_count(window) }

  earlier = Counts { attempts: @earlier_attempts, failures: @earlier_failures }
  start = @stretch_start else return :totals(window: window, quiet: earlier)
  :piece(Piece { start, counts: earlier })
}

// Each combination's totals, and the pieces.
pub fn own_counts(scope: Scope, wanted: [Stretch]) -> sql.Rows<CountsRow> {
  (starts, ends) = in_seconds(wanted.map(stretch => stretch.period))
  are_window = wanted.map(stretch => stretch.kind == :window)
  are_incident = wanted.map(stretch => stretch.kind == :incident)

  // `offset 0` has Postgres look up each stretch by itself. If it could merge that into a join, it
  // might read all of a merchant's counts, however old. The incidents' stretches come as they're
  // stored, since Postgres takes several times as long to group them or to match their labels.
  //
  // Postgres can't tell how many counts a stretch has, so it may choose to sort millions of them.
  // An `xid` can be hashed but not sorted, so grouping by a constant one rules that plan out.
  """
    with counted as not materialized (
      select stretch.since, stretch.is_window, stretch.is_incident, one_stretch.*
      from unnest({starts}::bigint[], {ends}::bigint[], {are_window}::bool[], {are_incident}::bool[])
        stretch (since, until, is_window, is_incident), lateral (
          select * from {access.counts_in(scope)}
          where minute >= to_timestamp(stretch.since) and minute < to_timestamp(stretch.until)
          offset 0) one_stretch)
    select method, bank, region, app_version, merchant, null::timestamptz as stretch_start,
      coalesce(sum(attempts) filter (where is_window), 0)::bigint as attempts,
      coalesce(sum(failures) filter (where is_window), 0)::bigint as failures,
      coalesce(sum(attempts) filter (where not is_window), 0)::bigint as earlier_attempts,
      coalesce(sum(failures) filter (where not is_window), 0)::bigint as earlier_failures
    from counted where not is_incident
    group by method, bank, region, app_version, merchant, '0'::xid
    union all
    select method, bank, region, app_version, merchant, to_timestamp(since),
      0, 0, attempts, failures
    from counted where is_incident
    """
}

// The merchant's own rows, and then the others'. It's still one statement, so an upload is on both
// sides of a comparison or on neither.
pub fn with_others(
  scope: Scope,
  own: sql.Rows<CountsRow>,
  window: Period,
) -> sql.Statement<CountsRow> {
  proved require scope.is_compared

  // The others' counts come as they're stored, and an order by `ordinality` takes no sort. So
  // Postgres needs no temporary files for them, however many there are.
  """
    select one_side.*
    from unnest(array['own', 'others']) with ordinality side (whose, turn), lateral (
      select * from {own} where side.whose = 'own'
      union all
      select method, bank, region, app_version, merchant, null, attempts, failures, 0, 0
      from {access.counts_beside(scope)}
      where side.whose = 'others' and minute >= {window.from} and minute < {window.to}) one_side
    order by side.turn
    """
}
