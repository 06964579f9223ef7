// Adds up the other merchants' counts for each entry of one merchant's report.
import ./labels { Labels }
import ./report { ListedSlice, Report }
import ./slices { Dimension }
import ./traffic { Counts }

// `sums` has each entry's `elsewhere` so far. The counts aren't kept, so there may be any number.
pub type Comparison { pub readonly own: Report, pub readonly sums: List<Counts> }
  where sums.size == own.slices.size
  claim @own.has_no_comparison()

// It shares nothing with `is_same_slice`, so that a slip there can't change the claims too.
spec fn has_labels_of(entry: ListedSlice, labels: Labels) -> Bool {
  every name, value in entry.labels {
    (name == "method" and value == labels.method)
      or (name == "bank" and value == labels.bank)
      or (name == "region" and value == labels.region)
      or (name == "app_version" and value == labels.app_version)
      or name == "merchant"
  }
}

// A count with these labels belongs under the entry `at`, and under none above it.
pub spec fn belongs_under(entries: [ListedSlice], at: Int, labels: Labels) -> Bool {
  0 <= at < entries.size
    and has_labels_of(entries[at], labels)
    and every above in 0..at { not has_labels_of(entries[above], labels) }
}

pub fn Comparison.new(take own: Report) -> Comparison {
  proved require own.has_no_comparison()
  claim identical(result.own, old own) and result.sums.all(sum => sum.attempts == 0)

  sums = List.filled(own.slices.size, Counts {})
  Comparison { own, sums }
}

pub fn Comparison.add(edit self, labels: Labels, counts: Counts) {
  claim identical(@own, old @own)
  claim every at, before in old @sums {
    added = if belongs_under(@own.slices, at, labels) { counts } else { Counts {} }
    @sums[at].attempts == before.attempts + added.attempts
      and @sums[at].failures == before.failures + added.failures
  }

  // No count is in the `elsewhere` of two entries.
  claim every at in 0..@sums.size {
    every above in 0..at {
      @sums[at] == (old @sums)[at] or @sums[above] == (old @sums)[above]
    }
  }

  at = @own.slices.find_where(entry => is_same_slice(entry, labels)) else return
  @sums[at] = @sums[at].plus(counts)
}

fn is_same_slice(entry: ListedSlice, labels: Labels) -> Bool {
  claim result == has_labels_of(entry, labels)

  entry.labels.all((name, value) => {
    dimension = Dimension.from_name(name) else panic("an entry's labels are named by dimension")
    dimension == :merchant or dimension.value_in(labels) == value
  })
}

pub fn Comparison.report(self) -> Report {
  claim result.is_same_apart_from_elsewhere(@own)
  claim every at, sum in @sums { result.slices[at].elsewhere == sum }

  var compared = @own
  for at, edit entry in compared.slices { entry.elsewhere = @sums[at] }
  compared
}

// Sums of only some of the counts would mislead, so none are shown.
pub fn Comparison.give_up(self) -> Report {
  claim identical(result, @own)

  @own
}
