// A slice's cells, which take most of a job's memory. Only flying kings have more than 32 steps, so
// only a slice with those makes room for more.
import ./cell { Cell }
import ./outcome { Outcome }
import ./step_set { Steps }

type StepSets = narrow(List<u32>) | wide(List<Steps>)

fn StepSets.size(self) -> Size {
  match self {
    :narrow(sets) => sets.size
    :wide(sets) => sets.size
  }
}

fn StepSets.at(self, at: Size) -> Steps {
  require at < @size()

  match self {
    :narrow(sets) => Steps { low: sets[at] }
    :wide(sets) => sets[at]
  }
}

pub type Cells { pub readonly outcomes: List<Outcome?> = [], unresolved: StepSets = :narrow([]) }
  claim @outcomes.size == @unresolved.size()
  claim every outcome in @outcomes { outcome is not some(:draw) }

pub fn Cells.new() -> Cells { Cells {} }

pub fn Cells.size(self) -> Size { @outcomes.size }

// The proofs see a plain list, however it's stored.
pub spec fn Cells.list(self) -> [Cell] {
  opaque

  claim result.size == @outcomes.size
  claim every at in 0..result.size { result[at].outcome == @outcomes[at] }

  range_list(0, @outcomes.size).map(at => Cell(@unresolved.at(at), @outcomes[at]))
}

pub fn Cells.cell_at(self, at: Size) -> Cell {
  claim at < @list().size and result == @list()[at]

  Cell(@unresolved.at(at), @outcomes[at])
}

pub fn Cells.push(edit self, cell: Cell) {
  if cell.unresolved.narrowed() is none and @unresolved is :narrow(sets) {
    @unresolved = :wide(sets.map(bits => Steps { low: bits }))
  }

  match edit @unresolved {
    :narrow(sets) => sets.push(cell.unresolved.narrowed() else panic("it was just seen to fit"))
    :wide(sets) => sets.push(cell.unresolved)
  }

  @outcomes.push(cell.outcome)
}

pub fn Cells.shrink_to_fit(edit self) {
  @outcomes.shrink_to_fit()
  match edit @unresolved {
    :narrow(sets) => sets.shrink_to_fit()
    :wide(sets) => sets.shrink_to_fit()
  }
}

pub fn Cells.update(edit self, at: Size, cell: Cell) {
  proved require at < @outcomes.size and cell.follows(@list()[at])
  claim @list() == (old self).list().with_item_at(at, cell)

  match edit @unresolved {
    :narrow(sets) => sets[at] = cell.unresolved.narrowed() else panic("a cell only loses steps")
    :wide(sets) => sets[at] = cell.unresolved
  }

  @outcomes[at] = cell.outcome
}

test "cells come back as they went in, before and after one needs more room" (
  small: List<u32>,
  large: List<Steps>,
) {
  narrow = small.map(bits => Cell.waiting_for(Steps { low: bits })) + [Cell.foregone(:win(3))]
  var plain = narrow + large.map(Cell.waiting_for) + narrow, cells = Cells()
  for at, cell in plain {
    cells.push(cell)
    if at < narrow.size { expect cells.unresolved is :narrow(_) }
  }

  for at in 0..plain.size {
    expect cells.cell_at(at) == plain[at]
    plain[at].count(u8(at * 37 % 128), :loss(0))
    cells.update(at, plain[at])
  }

  expect List.filled_by(cells.size(), at => cells.cell_at(at)) == plain
}
