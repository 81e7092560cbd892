// What accidents have destroyed in one cell.
import ./values

// What a cell held just before an accident, and whether its row was one of the table's own then.
pub data Loss { accident: Int, value: Text, is_own_row: Bool = false }

// A cell can be caught in one accident after another. Its losses are oldest first, so the first has
// the value that belongs there, and the others let a later accident be undone by itself.
pub type Losses = List<Loss> where it.size > 0

// Whether a damaged cell showed this before one of its accidents.
pub fn once_held(losses: [Loss], text: Str) -> Bool {
  losses.any(loss => values.shows_same(loss.value, text))
}
