// What pieces the two sides have, which is what makes a table.
import ./board { Position, Rules, Squares }

pub data Side { kings: Int, men: Int = 0 }
  where 0 <= kings <= 7, 0 <= men <= 7, 1 <= kings + men <= 7

pub fn Side.of(position: Position, pieces: Squares) -> Side {
  Side { kings: (pieces & ~position.men).count_ones(), men: (pieces & position.men).count_ones() }
}

pub fn Side.pieces(self) -> Int { @kings + @men }

pub fn Side.is_stronger_than(self, other: Side) -> Bool {
  @pieces() > other.pieces() or (@pieces() == other.pieces() and @kings > other.kings)
}

// Any piece can be captured, and a man can be crowned.
fn Side.can_become(self, later: Side) -> Bool { later.pieces() <= @pieces() and later.men <= @men }

fn Side.name(self, rules: Rules) -> Text {
  match rules {
    :simple => "{@pieces()}"
    :international => "K".repeat(@kings) + "M".repeat(@men)
  }
}

// A table has every position with these two sides, with either one to move.
pub data Table { stronger: Side, weaker: Side } where not weaker.is_stronger_than(stronger)

pub fn Table.of_sides(mover: Side, waiter: Side) -> Table {
  if waiter.is_stronger_than(mover) {
    Table { stronger: waiter, weaker: mover }
  } else {
    Table { stronger: mover, weaker: waiter }
  }
}

pub fn Table.name(self, rules: Rules) -> Text { "{@stronger.name(rules)}v{@weaker.name(rules)}" }

// Says whether crownings or captures can lead from this table to another, in one move or in
// several. The stronger side may have become the weaker by then.
pub fn Table.reaches(self, other: Table) -> Bool {
  other != self
    and ((@stronger.can_become(other.stronger) and @weaker.can_become(other.weaker))
      or (@stronger.can_become(other.weaker) and @weaker.can_become(other.stronger)))
}

// Whichever side moves, whatever it takes and whether or not it crowns, the table that it lands in
// is waited for.
pub proof fn crownings_and_captures_are_reached(
  mover: Side,
  waiter: Side,
  moved: Side,
  survivors: Side,
) {
  require moved == mover or (moved.kings == mover.kings + 1 and moved.men == mover.men - 1)
  require survivors.kings <= waiter.kings, survivors.men <= waiter.men
  require moved != mover or survivors != waiter
  claim Table.of_sides(mover, waiter).reaches(Table.of_sides(survivors, moved))
}

// So is whatever that table reaches in turn. No table reaches itself, so none wait in a circle.
pub proof fn reaching_adds_up(first: Table, second: Table, third: Table) {
  require first.reaches(second), second.reaches(third)
  claim first.reaches(third) and first != third
}
