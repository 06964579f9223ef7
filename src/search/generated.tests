// A cell for a test to take as its parameter. Each label has only three values, so that slices
// overlap.
import ../samples { cell }
import ../traffic { Cell }

pub type Choice = Int where 0 <= it <= 2
pub type Percent = Int where 0 <= it <= 100

pub data Drawn {
  labels: [Choice; 5],
  attempts: u16,
  rate: Percent,
  earlier: u16,
  earlier_rate: Percent,
}

pub fn Drawn.words(self) -> Text { @labels.map(choice => "{choice}").join(" ") }

pub fn Drawn.to_cell(self) -> Cell {
  (attempts, earlier) = (Int(@attempts), Int(@earlier))
  cell(@words(), (attempts * @rate / 100, attempts), (earlier * @earlier_rate / 100, earlier))
}
