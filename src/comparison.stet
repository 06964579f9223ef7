// Adds up the other merchants' counts for each entry of one merchant's report.
import ./labels { Labels }
import ./report { ListedSlice, Report }
import ./slices { Dimension }
import ./traffic { Counts }

// `sums` has each entry's `elsewhere` so far. The counts aren't kept, so there may be any number.
pub type Comparison { pub readonly own: Report, pub readonly sums: List<Counts> }
  where sums.size == own.slices.size

pub fn Comparison.new(take own: Report) -> Comparison {
  sums = List.filled(own.slices.size, Counts {})
  Comparison { own, sums }
}

pub fn Comparison.add(edit self, labels: Labels, counts: Counts) {
  at = @own.slices.find_where(entry => is_same_slice(entry, labels)) else return
  @sums[at] = @sums[at].plus(counts)
}

fn is_same_slice(entry: ListedSlice, labels: Labels) -> Bool {
  entry.labels.all((name, value) => {
    dimension = Dimension.from_name(name) else panic("an entry's labels are named by dimension")
    dimension == :merchant or dimension.value_in(labels) == value
  })
}

pub fn Comparison.report(self) -> Report {
  var compared = @own
  for at, edit entry in compared.slices { entry.elsewhere = @sums[at] }
  compared
}
