// What several test files share.
import ./board { Position, Rules }
import ./model { Setup }
import ./plan { Address, Plan, SliceId }

// Ranges for generated percentages of faults. A run that's larger can afford fewer.
pub type Rare = Int where 0 <= it <= 10
pub type Common = Int where 0 <= it <= 40
pub type Frequent = Int where 0 <= it <= 60

pub fn positions_in(plan: Plan, slice: SliceId) -> List<Position> {
  List.filled_by(plan.slice_size(slice), offset => plan.position_at(Address { slice, offset }))
}

pub fn number(text: Str) -> Int { text.to_int() else panic("not a number: {text}") }

// Reads squares as the listing writes them, such as "7,8", and counts them from 0.
pub fn read_squares(text: Str) -> List<Int> {
  if text == "-" { [] } else { text.split(',').map(square => number(square) - 1) }
}

// Reads each side's pieces as the listing writes them, such as "6,K7". In the international game, a
// piece with no K before it is a man.
pub fn read_setup(rules: Rules, white: Str, black: Str) -> Setup {
  (mover, waiter) = (read_squares(white.replace("K", "")), read_squares(black.replace("K", "")))
  pieces = "{white},{black}"
  men = pieces.split(',').filter(piece => not piece.starts_with("K")).map(man => number(man) - 1)
  if rules is :international { return Setup { mover, waiter, men: men.sorted() } }
  expect not pieces.contains("K")
  Setup { mover, waiter }
}
