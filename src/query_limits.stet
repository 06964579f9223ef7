// How large a question may be, and how many may run at once.
import error

// An explanation holds all of its cells in memory, so these two bound what the server needs.
const max_cells = 500_000
pub const max_running = 4

// So that one merchant can't keep the engineers waiting during an outage.
pub const max_running_per_caller = 2

pub type Weeks = Int where 1 <= it <= 12
pub type MaxSlices = Int where 1 <= it <= 10

pub fn check_size(cell_count: Int) {
  claim fails == (cell_count > 500_000)

  if cell_count > max_cells {
    fail error.new(
      422,
      "there are over {max_cells} combinations of labels, so ask about less time or one merchant",
      code: "too_many_combinations",
    )
  }
}
