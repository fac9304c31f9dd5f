// What the two searches share. Each solves a knapsack problem: for each number of pieces and each
// total length, only the lightest selection matters. So the work grows with the range of lengths,
// and not with the combinations.
import ./piece { Piece }
import ./units { Kilograms, Metres }

pub data Bounds { min_length: Metres, max_length: Metres, max_weight: Kilograms }

// ## Selections

// A list of ids that shares its tail with the selection that it grew from.
pub type Picks = empty | pick(Int, Frozen<Picks>)
pub data Selection { weight: Kilograms, picks: Picks }

pub fn Picks.ids(self) -> List<Int> {
  match self {
    :empty => []
    :pick(id, earlier) => earlier.value.ids() + [id]
  }
}

// The lightest selection of each total length.
pub type ByLength = Map<Metres, Selection>

// The one selection that has no pieces, which every other grows from.
pub fn nothing_yet() -> ByLength {
  Map.of_pairs([(Metres(0), Selection { weight: 0, picks: :empty })])
}

// Adds the piece to each of the selections in `without`. A result goes into `grown` if it fits, and
// is the lightest of its length.
pub fn add_piece(
  piece: Piece,
  without: ByLength,
  edit grown: ByLength,
  fits: fn(Metres, Kilograms) -> Bool,
) {
  for shorter, selection in without {
    (length, weight) = (shorter + piece.length_m, selection.weight + piece.weight_kg)
    if not fits(length, weight) { continue }
    if grown.get(length) is some(rival) and rival.weight <= weight { continue }
    grown[length] = Selection { weight, picks: :pick(piece.id, Frozen.of(selection.picks)) }
  }
}

// What a selection still needs: `count` pieces, of which one has to be chain if `with_chain`.
pub data Need { count: Int, with_chain: Bool = false }

// What's still needed once the piece is added. It's none if that leaves no place for the chain.
pub fn Need.after(self, piece: Piece) -> Need? {
  rest = Need { count: @count - 1, with_chain: @with_chain and piece.kind != :chain }
  if rest.count == 0 and rest.with_chain { none } else { rest }
}

// ## Limits

// Limits the work of a search, since some stocks would keep one going for hours.
pub data Budget { steps_left: Int }
pub data OverBudget {}

pub fn Budget.spend(edit self, steps: Int) {
  if steps > @steps_left { fail OverBudget {} }
  @steps_left -= steps
}

const max_held = 500_000

// Limits the memory of a search that's holding this many selections, or cells of a table.
pub fn check_held(count: Int) {
  if count > max_held { fail OverBudget {} }
}
