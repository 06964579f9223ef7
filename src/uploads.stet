// Collectors upload attempts and failures for each minute and combination of labels.
import error
import json { Json }
import sql { Row }
import server/db { Tx }
import server/http
import server/verbs { Verbs }
import ./access { Collector }
import ./labels { Labels }
import ./minutes { Minute }

pub fn add_routes(edit router: http.Router<Text>) {
  router.with(http.Options { max_body: 8 << 20, cpu: 2s }, group => {
    group.change("POST /counts", upload)
  })
}

type Count = Int where 0 <= it <= 1_000_000_000

data Reported is Json, Row { minute: Minute, labels: Labels, attempts: Count, failures: Count }
  where failures <= attempts, "can't have more failures than attempts"

type Batch = List<Reported> where it.size <= 10_000, "can't have more than 10,000 counts"

data Upload is Json { counts: Batch }
data Saved is Json { saved: Int }
data StoredCount is Row { collector_id: Int, count: Reported }

// A count replaces the one that this collector sent for the same minute and labels, so an upload
// can be retried or corrected. Different collectors' counts add up.
fn upload(collector: Collector, edit tx: Tx, take body: Upload) -> Saved {
  counts = in_order(take body.counts)
  saved = tx.insert_all(
    access.counts_from(collector),
    counts.map(count => StoredCount { collector_id: collector.id, count }),
    on_conflict: """
      (minute, collector_id, method, bank, region, app_version, merchant)
      do update set attempts = excluded.attempts, failures = excluded.failures
      """,
  )
  Saved { saved }
}

// With their rows in one order, two uploads can't deadlock.
fn in_order(take counts: List<Reported>) -> List<Reported> {
  // No count is lost or repeated, and an upload that has two for the same place is refused.
  claim if succeeds { is_permutation(result, old counts) }
  claim fails == has_repeat(old counts)

  counts.sort_with(is_before)
  for i in 1..counts.size {
    error.check(
      is_before(counts[i - 1], counts[i]),
      "two counts have the same minute and labels",
      code: "duplicate_count",
    )
  }

  counts
}

spec fn has_repeat(counts: [Reported]) -> Bool {
  counts.any(a => counts.count(b => a.minute == b.minute and a.labels == b.labels) > 1)
}

fn is_before(a: Reported, b: Reported) -> Bool {
  if a.minute == b.minute { a.labels < b.labels } else { a.minute < b.minute }
}
