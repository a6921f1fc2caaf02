// A share of a table that's being solved. It holds all of its own state, so that it can be saved or
// handed to another computer at any moment.
import ./board { Position }
import ./cell { Cell, following_adds_up }
import ./cells { Cells }
import ./library { Library, Page }
import ./outcome { Outcome, Plies }
import ./plan { Address, Plan, SliceId }
import ./rounds { Report, is_quiet }
import ./step_set { StepId }

// Tells the position at this offset that one of its steps leaves the opponent with `reply`.
pub data Finding { offset: Size, step: StepId, reply: Outcome }

// It's announced in this round or a later one. A draw never is, so its step stays unresolved.
pub fn Finding.is_due_from(self, round: Plies) -> Bool {
  @reply.plies() is some(plies) and plies >= round
}

// A slice sends each other slice at most one batch in a round.
pub data BatchId { from: SliceId, to: SliceId, round: Plies }
pub data Batch { id: BatchId, findings: Frozen<List<Finding>> }

pub type Slice {
  pub readonly id: SliceId,
  pub readonly cells: Frozen<Cells>,

  // A crowning leads to a finished table, so its finding is known from the start. It still waits
  // for its round, since a step that doesn't crown may turn out to win sooner or to lose later.
  pub readonly crownings: Frozen<List<Finding>>,
  pub readonly round: Plies = 0,
  pub readonly is_idle: Bool = false,

  // A slice changes hands at most once in a round, or it could outrun the findings sent to it.
  pub readonly is_free_to_go: Bool = true,

  // This round's batches that haven't been acknowledged.
  pub readonly outbox: List<Batch> = [],
}
  claim if @is_idle { @outbox.is_empty() }
  claim every batch in @outbox { batch.id.from == @id and batch.id.round == @round }

  // So an acknowledgment stands for just one batch.
  claim has_distinct_ids(@outbox)

spec fn has_distinct_ids(batches: [Batch]) -> Bool {
  every at, one in batches {
    every other_at, other in batches { one.id != other.id or at == other_at }
  }
}

pub fn Slice.start(plan: Plan, id: SliceId, library: Library) -> Slice {
  proved require library.is_ready_for(plan, plan.table_of(id))
  claim result.id == id and result.round == 0 and result.is_free_to_go
  claim result.has_just_announced(plan) and result.has_made_nothing_up(plan)

  // It has a finding for each crowning from its positions, and no other.
  claim every offset in 0..plan.slice_size(id) {
    position = plan.position_at(Address { slice: id, offset })
    every crowning in crowning_findings(plan, library, position, offset) {
      result.crownings.value.has(crowning)
    }
  }

  claim every crowning in result.crownings.value {
    position = plan.position_at(Address { slice: id, offset: crowning.offset })
    crowning_findings(plan, library, position, crowning.offset).has(crowning)
  }

  var cells = Cells(), crownings = List<Finding>()
  for offset in 0..plan.slice_size(id) {
    position = plan.position_at(Address { slice: id, offset })
    cells.push(first_cell(plan, library, position))
    crownings.append(crowning_findings(plan, library, position, offset))
  }

  cells.shrink_to_fit()
  crownings.shrink_to_fit()
  var slice = Slice { id, cells: Frozen.of(cells), crownings: Frozen.of(crownings) }
  slice.announce(plan)
  slice
}

// What each of a position's crownings leaves the opponent with.
fn crowning_findings(
  plan: Plan,
  library: Library,
  position: Position,
  offset: Size,
) -> List<Finding> {
  plan.board.crownings(position).map(((crowned, step)) => {
    Finding { offset, step, reply: library.outcome(plan, crowned) }
  })
}

// Capturing is compulsory, so a position's moves are either all steps or all captures.
fn first_cell(plan: Plan, library: Library, position: Position) -> Cell {
  steps = plan.board.legal_steps(position)
  if not steps.is_empty() { return Cell.waiting_for(steps) }
  Cell.foregone(library.look_ahead(plan, position).outcome)
}

pub spec fn Slice.cell_list(self) -> [Cell] { @cells.value.list() }

// It's the same slice, further on: nothing that had been counted can be counted again.
pub spec fn Slice.follows(self, earlier: Slice) -> Bool {
  @id == earlier.id
    and all_follow(@cell_list(), earlier.cell_list())
    and identical(@crownings, earlier.crownings)
}

spec fn all_follow(cells: [Cell], earlier: [Cell]) -> Bool {
  cells.size == earlier.size and every at in 0..cells.size { cells[at].follows(earlier[at]) }
}

pub spec fn has_counted(cells: [Cell], findings: [Finding]) -> Bool {
  every finding in findings {
    finding.offset < cells.size and cells[finding.offset].has_counted(finding.step)
  }
}

// No step has been counted without a finding about it.
spec fn counts_only(cells: [Cell], earlier: [Cell], findings: [Finding]) -> Bool {
  cells.size == earlier.size and every at in 0..cells.size {
    every step: StepId {
      cells[at].is_unresolved(step) == earlier[at].is_unresolved(step)
        or any finding in findings { finding.offset == at and finding.step == step }
    }
  }
}

// Each new result is longer than that of a finding, so it's announced in a later round.
spec fn decides_only(cells: [Cell], earlier: [Cell], findings: [Finding]) -> Bool {
  cells.size == earlier.size and every at in 0..cells.size {
    cells[at].outcome == earlier[at].outcome or any finding in findings {
      finding.reply.plies() is some(plies) and cells[at].is_due_from(plies + 1)
    }
  }
}

pub fn Slice.count(edit self, findings: [Finding]) {
  claim @has_only_counted(findings, old self)

  @cells.edit_value(cells => count_each(edit cells, findings))
}

// These findings have been counted, and nothing else has changed. So a repeat changes nothing.
pub spec fn Slice.has_only_counted(self, findings: [Finding], earlier: Slice) -> Bool {
  @follows(earlier)
    and has_counted(@cell_list(), findings)
    and counts_only(@cell_list(), earlier.cell_list(), findings)
    and decides_only(@cell_list(), earlier.cell_list(), findings)
    and (@cell_list() == earlier.cell_list() or not has_counted(earlier.cell_list(), findings))
    and @round == earlier.round
    and @is_idle == earlier.is_idle
    and @is_free_to_go == earlier.is_free_to_go
    and identical(@outbox, earlier.outbox)
}

fn count_each(edit cells: Cells, findings: [Finding]) {
  spec earlier = (old cells).list()
  claim all_follow(cells.list(), earlier) and has_counted(cells.list(), findings)
  claim counts_only(cells.list(), earlier, findings)
    and decides_only(cells.list(), earlier, findings)
  claim if has_counted(earlier, findings) { cells.list() == earlier }

  for at, finding in findings {
    // Cells only go forward, so a finding that has been counted stays counted.
    invariant all_follow(cells.list(), earlier) and has_counted(cells.list(), findings[..at])
    invariant decides_only(cells.list(), earlier, findings)

    var cell = cells.cell_at(finding.offset)
    cell.count(finding.step, finding.reply)
    proof following_adds_up(earlier[finding.offset], cells.list()[finding.offset], cell)
    cells.update(finding.offset, cell)
  }
}

pub fn Slice.acknowledge(edit self, batch: BatchId) {
  claim @has_only_dropped(batch, old self)

  if @outbox.find_where(queued => queued.id == batch) is some(at) { _ = @outbox.swap_remove(at) }

  // A long queue would otherwise keep its room until the next round, as would every other slice's.
  if @outbox.is_empty() { @outbox = [] }
}

// That batch has left the queue, and nothing else has changed.
pub spec fn Slice.has_only_dropped(self, batch: BatchId, earlier: Slice) -> Bool {
  @id == earlier.id
    and @round == earlier.round
    and @is_idle == earlier.is_idle
    and @is_free_to_go == earlier.is_free_to_go
    and identical(@cells, earlier.cells)
    and identical(@crownings, earlier.crownings)
    and (every queued in @outbox { earlier.outbox.has(queued) and queued.id != batch })
    and every queued in earlier.outbox { queued.id == batch or @outbox.has(queued) }
}

// The copy to send to a new owner, who has to keep it for the rest of the round.
pub fn Slice.packed(self) -> Slice {
  proved require @is_free_to_go
  claim result.is_packed_from(self)

  Slice { ..self, is_free_to_go: false }
}

// This round's handover has been used, and nothing else has changed.
pub spec fn Slice.is_packed_from(self, earlier: Slice) -> Bool {
  earlier.is_free_to_go and identical(self, Slice { ..earlier, is_free_to_go: false })
}

// There's nothing to report until every finding of the round is acknowledged.
pub fn Slice.report(self) -> Report? {
  claim (result is not none) == @outbox.is_empty()
  claim if result is some(report) { report.round == @round and report.is_idle == @is_idle }

  if @outbox.is_empty() { Report { round: @round, is_idle: @is_idle } } else { none }
}

pub fn Slice.begin_next_round(edit self, plan: Plan) {
  proved require @outbox.is_empty()
  claim @id == old @id and @round == old @round + 1 and identical(@cells, old @cells)
  claim identical(@crownings, old @crownings)
  claim @has_just_announced(plan) and @has_made_nothing_up(plan) and @is_free_to_go

  @round += 1
  @is_free_to_go = true
  @announce(plan)
}

// Whatever is still undecided is a draw.
pub fn Slice.declare_draws(self, plan: Plan, reports: [Report?]) -> Page {
  proved require @outbox.is_empty()
  proved require reports.size == plan.slices_per_table and is_quiet(reports, @round)
  claim @is_written_on(result)

  Frozen.of(@cells.outcomes.map(outcome => outcome else :draw))
}

// The page has each result that was found, and a draw for every other position.
pub spec fn Slice.is_written_on(self, page: Page) -> Bool {
  page.size == @cell_list().size
    and every at, cell in @cell_list() { page.value[at] == (cell.outcome else :draw) }
}

// No position or crowning is left to announce, in this round or a later one.
pub spec fn Slice.has_nothing_to_tell(self) -> Bool {
  (every cell in @cell_list() { not cell.is_due_from(@round) })
    and every crowning in @crownings.value { not crowning.is_due_from(@round) }
}

// This is how a slice begins each round.
pub spec fn Slice.has_just_announced(self, plan: Plan) -> Bool {
  @is_idle == @has_nothing_to_tell()
    and (every batch in @outbox { plan.table_number(batch.id.to) == plan.table_number(@id) })
    and (every batch in @outbox {
      every finding in batch.findings.value { finding.reply.plies() == @round }
    })
    and (every crowning in @crownings.value {
      if crowning.reply.plies() == @round {
        any batch in @outbox { batch.id.to == @id and batch.findings.value.has(crowning) }
      }
    })
    and every offset, cell in @cell_list() {
      if cell.outcome is some(reply) and reply.plies() == @round {
        @has_queued(plan, Address { slice: @id, offset }, reply)
      }
    }
}

// The queue has a finding for each step into this position.
pub spec fn Slice.has_queued(self, plan: Plan, decided: Address, reply: Outcome) -> Bool {
  opaque

  if findings_about(plan, decided, reply) returns news {
    every (to, finding) in news {
      any batch in @outbox { batch.id.to == to and batch.findings.value.has(finding) }
    }
  }
}

pub spec fn Slice.has_made_nothing_up(self, plan: Plan) -> Bool {
  every batch in @outbox {
    every finding in batch.findings.value { @is_due(plan, batch.id.to, finding) }
  }
}

// Queues a finding for each step into a position that's decided in as many plies as the round,
// whether that's one of this slice's positions or where one of its crownings leads.
fn Slice.announce(edit self, plan: Plan) {
  proved require @outbox.is_empty()
  claim @id == old @id and @round == old @round and identical(@cells, old @cells)
  claim identical(@crownings, old @crownings)
  claim @has_just_announced(plan) and @has_made_nothing_up(plan)

  var by_slice = Map<SliceId, List<Finding>>()
  due = @crownings_due()
  spec crownings = due
  if not due.is_empty() { by_slice[@id] = due }
  is_done_crowning = not @crownings.any(crowning => crowning.is_due_from(@round))
  var is_idle = is_done_crowning
  for offset, outcome in @cells.outcomes {
    invariant is_idle
      == (is_done_crowning and every at in 0..offset { not @cell_list()[at].is_due_from(@round) })
    invariant if is_idle { by_slice.is_empty() }
    invariant every crowning in crownings {
      by_slice.get(@id) is some(findings) and findings.has(crowning)
    }

    invariant every at in 0..offset {
      if @cell_list()[at].outcome is some(reply) and reply.plies() == @round {
        if findings_about(plan, Address { slice: @id, offset: at }, reply) returns news {
          has_gathered(by_slice, news)
        }
      }
    }

    invariant every to, findings in by_slice {
      every finding in findings {
        @is_due(plan, to, finding) and finding.reply.plies() == @round
      }
    }

    reply = outcome else continue
    plies = reply.plies() else panic("a cell never holds a draw")
    if plies >= @round { is_idle = false }
    if plies != @round { continue }
    gather(findings_about(plan, Address { slice: @id, offset }, reply), edit by_slice)
  }

  @is_idle = is_idle
  @outbox = into_batches(plan, @id, @round, by_slice)
}

fn Slice.crownings_due(self) -> List<Finding> {
  claim every crowning: Finding {
    result.has(crowning) == (@crownings.value.has(crowning) and crowning.reply.plies() == @round)
  }

  @crownings.filter(crowning => crowning.reply.plies() == @round)
}

fn into_batches(
  plan: Plan,
  from: SliceId,
  round: Plies,
  take by_slice: Map<SliceId, List<Finding>>,
) -> List<Batch> {
  claim every to, findings in old by_slice {
    any batch in result { batch.id.to == to and batch.findings.value == findings }
  }

  claim has_distinct_ids(result)
  claim every batch in result {
    batch.id.from == from
      and batch.id.round == round
      and plan.table_number(batch.id.to) == plan.table_number(from)
      and (old by_slice).get(batch.id.to) is some(findings)
      and identical(batch.findings.value, findings)
  }

  var batches = List<Batch>()
  for to, findings in take by_slice {
    if plan.table_of(to) != plan.table_of(from) { panic("a step stays in its table") }
    batches.push(Batch { id: BatchId { from, to, round }, findings: Frozen.of(findings) })
  }

  batches
}

spec fn Slice.is_due(self, plan: Plan, to: SliceId, finding: Finding) -> Bool {
  if to == @id and @crownings.value.has(finding) and finding.reply.plies() == @round { return true }
  any offset, cell in @cell_list() {
    cell.outcome is some(reply)
      and reply.plies() == @round
      and findings_about(plan, Address { slice: @id, offset }, reply) returns _
      and findings_about(plan, Address { slice: @id, offset }, reply).has((to, finding))
  }
}

spec fn has_gathered(by_slice: Map<SliceId, List<Finding>>, news: [(SliceId, Finding)]) -> Bool {
  every (to, finding) in news { by_slice.get(to) is some(findings) and findings.has(finding) }
}

fn gather(news: [(SliceId, Finding)], edit by_slice: Map<SliceId, List<Finding>>) {
  claim has_gathered(by_slice, news)
  claim every to, earlier in old by_slice {
    every finding in earlier { by_slice.get(to) is some(findings) and findings.has(finding) }
  }

  claim every to, findings in by_slice {
    every finding in findings {
      news.has((to, finding)) or ((old by_slice).get(to) is some(earlier) and earlier.has(finding))
    }
  }

  for (to, finding) in news { by_slice.get_or_insert(to, []).push(finding) }
}

// What to tell the positions one step before this one, and the slice that has each.
pub fn findings_about(plan: Plan, decided: Address, reply: Outcome) -> List<(SliceId, Finding)> {
  claim every (_, finding) in result { finding.reply == reply }

  plan.board.predecessors(plan.position_at(decided)).map(((earlier, step)) => {
    address = plan.address_of(earlier)
    (address.slice, Finding { offset: address.offset, step, reply })
  })
}
