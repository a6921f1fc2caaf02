// One computer's copies of the slices that are finished.
import ./board { Move, Position }
import ./material { Table }
import ./outcome { Outcome, judge, keeps }
import ./plan { Plan, SliceId }

// A finished slice, with an outcome for each of its positions.
pub type Page = Frozen<List<Outcome>>

// A position's outcome and a move that achieves it, unless the game is over.
pub data Answer { outcome: Outcome, move: Move? }

pub type Library {
  pub readonly pages: List<Page?>,

  // The first slice that isn't here. Tables finish roughly in order, so a search begins there.
  pub readonly first_gap: SliceId = 0,
}
  claim @first_gap <= @pages.size and every slice in 0..@first_gap { @pages[slice] is not none }
  claim @first_gap == @pages.size or @pages[@first_gap] is none

pub fn Library.new(plan: Plan) -> Library {
  Library { pages: List<Page?>.filled(plan.slice_count(), none) }
}

pub fn Library.add(edit self, slice: SliceId, page: Page) {
  claim @pages == (old @pages).with_item_at(slice, page)

  @pages[slice] = page
  while @first_gap < @pages.size and @pages[@first_gap] is not none { @first_gap += 1 }
}

pub fn Library.page(self, slice: SliceId) -> Page? { @pages[slice] }

pub fn Library.has(self, slice: SliceId) -> Bool { @pages[slice] is not none }

pub spec fn Library.has_all_of(self, earlier: Library) -> Bool {
  every slice, page in earlier.pages { page is none or @pages.get(slice) is some(some(_)) }
}

pub fn Library.is_complete(self) -> Bool {
  claim result == every page in @pages { page is not none }

  @first_gap == @pages.size
}

// Says whether all the tables that this one's crownings or captures reach are here, down to their
// last slice.
pub fn Library.is_ready_for(self, plan: Plan, table: Table) -> Bool {
  claim result == every slice in 0..plan.slice_count() {
    if table.reaches(plan.table_of(slice)) { @has(slice) }
  }

  for slice in @first_gap..plan.slice_count() {
    if not @has(slice) and table.reaches(plan.table_of(slice)) { return false }
  }

  true
}

pub fn Library.outcome(self, plan: Plan, position: Position) -> Outcome {
  if position.mover == 0 { return :loss(0) }
  address = plan.address_of(position)
  some(page) = @pages[address.slice] else panic("a table was read before it was complete")
  page.value[address.offset]
}

// The outcome that a move leaves the opponent with.
pub fn Library.reply_to(self, plan: Plan, position: Position, move: Move) -> Outcome {
  @outcome(plan, plan.board.after(position, move))
}

// Works out a position from those that its moves lead to, whose pages have to be here.
pub fn Library.look_ahead(self, plan: Plan, position: Position) -> Answer {
  spec legal = plan.board.moves(position)
  claim (result.outcome is :win(_))
    == any move in legal { @reply_to(plan, position, move) is :loss(_) }
  claim (result.outcome is :loss(_))
    == every move in legal { @reply_to(plan, position, move) is :win(_) }
  claim match result.move {
    none => legal.is_empty() and result.outcome == :loss(0)
    some(move) => legal.has(move) and keeps(result.outcome, @reply_to(plan, position, move))
  }

  moves = plan.board.moves(position)
  judgment = judge(moves.map(move => @reply_to(plan, position, move)))
  Answer { outcome: judgment.outcome, move: judgment.choice.map(choice => moves[choice]) }
}
