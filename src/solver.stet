// The work of one computer: the slices that it holds, and when each may start, go on and finish.
// All of this is saved, and saved as a whole.
import ./bulletin { Bulletin, NodeCount, NodeId, Notice }
import ./history
import ./ledger { Ledger }
import ./library { Library, Page }
import ./outcome { Plies }
import ./plan { Plan, SliceId }
import ./ration { Ration }
import ./rounds { Report, is_quiet, next_step }
import ./slice { Batch, BatchId, Slice, has_counted }
import ./timetable { Pace, Request, Tick, Timetable }

// A slice on its way to a new owner, with the notice that the new owner will post.
pub data Parcel { slice: Slice, notice: Notice }

// What this computer has of a slice. A finished one is in the library instead. One that's leaving
// is not worked on here, and is kept only until it's known to have arrived.
pub type Holding = nothing | unstarted | working(Slice) | leaving(Frozen<Parcel>)

pub type Solver {
  pub readonly me: NodeId,
  pub readonly holdings: List<Holding>,
  pub readonly bulletin: Frozen<Bulletin>,  // shared with the gossip that's on its way
  pub readonly library: Library,
  pub readonly timetable: Timetable,

  // How everything stood when this computer last had a turn.
  pub readonly ledger: ProofOnly<Ledger>,
}
  claim @ledger.is_sound() and @fits(@ledger)
  claim every method except [catch_up] { @ledger.comes_from(old @ledger, @me) }
  claim every method { @me == old @me }
  claim every method { @library.has_all_of(old @library) }

  // So a parcel that has been taken once is refused ever after.
  claim every method { @bulletin.remembers_handovers_of(old @bulletin) }
  claim every method except [hand_over, adopt] { @keeps_slices_of(old self) }

pub spec fn Solver.fits(self, ledger: Ledger) -> Bool {
  @holdings.size == ledger.entries.size
    and @bulletin.notices.size == @holdings.size
    and @library.pages.size == @holdings.size
    and every id in 0..@holdings.size {
      ledger.entries[id].allows(id, @me, @holdings[id], @bulletin.notices[id], @library.pages[id])
        and ledger.history.bears_out(id, @bulletin.notices[id].report)
        and if @library.pages[id] is some(page) { ledger.history.has_page(id, page) }
    }
}

// It's the same computer, and nobody else has acted in between.
pub spec fn Solver.comes_from(self, earlier: Solver) -> Bool {
  @me == earlier.me and @ledger.comes_from(earlier.ledger, @me)
}

// One computer's turn leaves what every other computer has as true as it was.
pub proof fn others_still_fit(other: Solver, earlier: Ledger, later: Ledger, actor: NodeId) {
  require earlier.is_sound(), later.is_sound(), later.comes_from(earlier, actor)
  require other.fits(earlier), other.me != actor
  claim other.fits(later)
}

// Each slice that was being worked on has only gone forward. None has been let go until it had
// finished or arrived, and none that had been given away has been taken up again.
spec fn Solver.keeps_slices_of(self, earlier: Solver) -> Bool {
  @holdings.size == earlier.holdings.size and every id in 0..@holdings.size {
    match (earlier.holdings[id], @holdings[id]) {
      (:nothing, :nothing) | (:unstarted, :unstarted) | (:unstarted, :working(_)) => true
      (:working(before), :working(after)) => after.follows(before)
      (:unstarted | :working(_), :nothing) => @library.has(id)
      (:leaving(before), :leaving(after)) => identical(after, before)
      (:leaving(parcel), :nothing) => @has_arrived(parcel)
      else => false
    }
  }
}

proof fn slices_stay_kept(first: Solver, second: Solver, third: Solver) {
  require second.keeps_slices_of(first), third.keeps_slices_of(second)
  require third.library.has_all_of(second.library)
  require third.bulletin.remembers_handovers_of(second.bulletin)
  claim third.keeps_slices_of(first)
}

pub fn Solver.new(plan: Plan, me: NodeId, nodes: NodeCount) -> Solver {
  claim result.me == me and identical(result.ledger, Ledger.first(plan, nodes))

  bulletin = Bulletin(plan, nodes)
  holdings = bulletin.notices.map(notice => {
    if notice.owner == me { Holding.unstarted } else { Holding.nothing }
  })

  Solver {
    me,
    holdings,
    bulletin: Frozen.of(bulletin),
    library: Library(plan),
    timetable: Timetable(),
    ledger: proof_only(Ledger.first(plan, nodes)),
  }
}

// Does nothing at run time. It lets the proofs see what the other computers have done meanwhile.
pub fn Solver.catch_up(edit self, ledger: ProofOnly<Ledger>) {
  proved require ledger.is_sound() and @fits(ledger)
  claim identical(@ledger, ledger)

  @ledger = ledger
}

// Returns false if the slice isn't being worked on here. Its findings then mustn't be acknowledged.
pub fn Solver.count(edit self, batch: Batch) -> Bool {
  proved require @ledger.history.has_sent(batch)
  claim result == (old @holdings[batch.id.to] is :working(_))
  claim if result {
    @has_counted(batch) and @ledger.history.may_acknowledge(batch.id)
  }

  if edit @holdings[batch.id.to] is :working(slice) {
    spec before = slice
    slice.count(batch.findings.value)
    proof history.counting(@ledger.history, before, slice, batch)
    @ledger = proof_only(@ledger.with_holding(batch.id.to, @holdings[batch.id.to]))
    return true
  }

  false
}

pub spec fn Solver.has_counted(self, batch: Batch) -> Bool {
  @holdings.get(batch.id.to) is some(:working(slice))
    and has_counted(slice.cell_list(), batch.findings.value)
}

pub fn Solver.acknowledge(edit self, batch: BatchId) {
  proved require @ledger.history.may_acknowledge(batch)

  if edit @holdings[batch.from] is :working(slice) {
    spec before = slice
    slice.acknowledge(batch)
    proof history.acknowledging(@ledger.history, before, slice, batch)
    @ledger = proof_only(@ledger.with_holding(batch.from, @holdings[batch.from]))
  }
}

// A handover needs no acknowledgment of its own, as the new owner's notice is one.
pub fn Solver.hear(edit self, gossip: Bulletin) {
  proved require @ledger.bears_out(gossip)
  claim identical(@ledger, old @ledger)

  @bulletin.edit_value(bulletin => bulletin.merge(gossip))
  for id in 0..@holdings.size {
    if @holdings[id] is :leaving(parcel) and @has_arrived(parcel) { @holdings[id] = :nothing }
  }
}

// There's no calling a handover off, since a silent receiver may already have the slice.
pub fn Solver.hand_over(edit self, id: SliceId, to: NodeId) {
  require to != @me
  proved require to < @ledger.nodes and @may_hand_over(id)
  claim @holdings[id] is :leaving(parcel)
    and old @holdings[id] is :working(held)
    and parcel.slice.is_packed_from(held)
    and parcel.notice.owner == to
    and parcel.notice.handovers == @bulletin.notices[id].handovers + 1

  :working(slice) = @holdings[id] else panic("the slice isn't being worked on here")
  current = @bulletin.notices[id]
  notice = Notice { ..current, owner: to, handovers: current.handovers + 1 }
  parcel = Parcel { slice: slice.packed(), notice }
  proof history.packing(@ledger.history, slice, parcel)
  @holdings[id] = :leaving(Frozen.of(parcel))
  @ledger = proof_only(@ledger.with_holding(id, @holdings[id]))
}

pub fn Solver.adopt(edit self, parcel: Parcel) {
  require parcel.notice.owner == @me
  proved require @ledger.has_packed(parcel)
  claim @has_arrived(parcel)
  claim if (old self).has_arrived(parcel) {
    identical(self, old self)
  } else {
    @holdings[parcel.slice.id] is :working(held) and identical(held, parcel.slice)
  }

  // A repeat has old counts, and the slice may have moved on since.
  if @has_arrived(parcel) { return }
  @holdings[parcel.slice.id] = :working(parcel.slice)
  @bulletin.edit_value(bulletin => bulletin.post(parcel.slice.id, parcel.notice))
  @ledger = proof_only(@ledger.with_arrival(parcel))
}

pub fn Solver.has_arrived(self, parcel: Parcel) -> Bool {
  @bulletin.notices[parcel.slice.id].handovers >= parcel.notice.handovers
}

pub spec fn Solver.may_hand_over(self, id: SliceId) -> Bool {
  @holdings.get(id) is some(:working(slice)) and slice.is_free_to_go
}

pub fn Solver.slices_free_to_go(self) -> List<SliceId> {
  claim every id: SliceId { result.has(id) == @may_hand_over(id) }

  @holdings.filter_map(holding => {
    if holding is :working(slice) and slice.is_free_to_go { slice.id } else { none }
  })
}

pub fn Solver.shelve(edit self, slice: SliceId, page: Page) {
  proved require @ledger.history.has_page(slice, page)

  @library.add(slice, page)
}

pub fn Solver.take_beat(edit self, pace: Pace, unanswered: [Request], now: Tick) -> List<Request> {
  claim identical(self, Solver { ..old self, timetable: @timetable })

  @timetable.take_beat(pace, unanswered, now)
}

// The batches that wait for an acknowledgment.
fn Solver.queued(self) -> List<Batch> {
  claim every batch in result { @ledger.history.has_sent(batch) }

  var batches = List<Batch>()
  for holding in @holdings {
    if holding is :working(slice) { batches.extend(slice.outbox) }
  }

  batches
}

// Takes each slice one step further, if it can be.
pub fn Solver.work(edit self, plan: Plan) {
  proved require identical(plan, @ledger.history.plan)

  // Deciding to start or to go on means reading whole tables, so it isn't done for each slice.
  for number in 0..plan.tables.size {
    own = @own_slices(plan, number)
    if own.is_empty() { continue }
    @post_reports(own)
    spec reported = self
    @advance_together(plan, number, own)
    proof slices_stay_kept(old self, reported, self)
    @start_if_ready(plan, number, own)
  }

  // Findings between two slices here have no need of the network.
  for batch in @queued() {
    invariant @keeps_slices_of(old self) and @ledger.comes_from(old @ledger, @me)

    if @count(batch) { @acknowledge(batch.id) }
  }
}

// The slices of the plan's nth table that are this computer's to solve.
fn Solver.own_slices(self, plan: Plan, number: Size) -> List<SliceId> {
  claim every id in result { id < @holdings.size and plan.table_number(id) == number }

  var own = List<SliceId>()
  (first, end) = plan.slice_range(number)
  for id in first..end {
    if @holdings[id] is :unstarted | :working(_) { own.push(id) }
  }

  own
}

spec fn Solver.are_of_table(self, plan: Plan, number: Int, ids: [SliceId]) -> Bool {
  ids.size > 0 and every id in ids { id < @holdings.size and plan.table_number(id) == number }
}

fn Solver.start_if_ready(edit self, plan: Plan, number: Size, ids: [SliceId]) {
  proved require identical(plan, @ledger.history.plan) and @are_of_table(plan, number, ids)

  if not ids.any(id => @holdings[id] is :unstarted) { return }
  if not @library.is_ready_for(plan, plan.tables[number]) { return }
  for id in ids {
    invariant @keeps_slices_of(old self) and @ledger.comes_from(old @ledger, @me)

    if @holdings[id] is :unstarted { @start(plan, id) }
  }
}

fn Solver.start(edit self, plan: Plan, id: SliceId) {
  proved require identical(plan, @ledger.history.plan)
  proved require @holdings.get(id) is some(:unstarted)
  proved require @library.is_ready_for(plan, plan.table_of(id))
  claim identical(@library, old @library)

  slice = Slice.start(plan, id, @library)
  proof history.starting(@ledger.history, slice)
  @holdings[id] = :working(slice)
  @ledger = proof_only(@ledger.with_holding(id, @holdings[id]))
}

fn Solver.post_reports(edit self, ids: [SliceId]) {
  claim identical(self, Solver { ..old self, bulletin: @bulletin })

  for id in ids { @post_report(id) }
}

fn Solver.post_report(edit self, id: SliceId) {
  claim identical(self, Solver { ..old self, bulletin: @bulletin })

  :working(slice) = @holdings[id] else return
  report = slice.report() else return

  // The report is true, since a batch leaves the queue only once it has been counted.
  proof history.reporting(@ledger.history, slice)
  @bulletin.edit_value(bulletin => bulletin.post(id, Notice { ..bulletin.notices[id], report }))
}

// Once every slice of the table has reported a round, those here either finish or go on.
fn Solver.advance_together(edit self, plan: Plan, number: Size, ids: [SliceId]) {
  proved require identical(plan, @ledger.history.plan) and @are_of_table(plan, number, ids)

  // A slice that's a round ahead of another has to wait for it.
  round = ids.filter_map(id => @round_of(id)).min() else return
  reports = @bulletin.reports(plan, number)
  step = next_step(reports, round)
  if step is :wait { return }

  // The round really is over, however old the reports are.
  prove every other, heard in @bulletin.notices { @ledger.history.bears_out(other, heard.report) }
  proof history.reading_reports(@ledger.history, number, reports, round)
  if step is :declare_draws {
    @finish_all(plan, number, ids, round, reports)
  } else {
    @go_on_while_there_is_room(plan, number, ids, round)
  }
}

fn Solver.finish_all(
  edit self,
  plan: Plan,
  number: Size,
  ids: [SliceId],
  round: Plies,
  reports: [Report?],
) {
  proved require identical(plan, @ledger.history.plan) and @are_of_table(plan, number, ids)
  proved require reports.size == plan.slices_per_table and is_quiet(reports, round)
  proved require @ledger.history.was_quiet(number, round)

  for id in ids {
    invariant @keeps_slices_of(old self) and @ledger.comes_from(old @ledger, @me)

    spec before = self
    if @has_reported(id, round) { @declare_draws(plan, id, round, reports) }
    proof slices_stay_kept(old self, before, self)
  }
}

fn Solver.go_on_while_there_is_room(
  edit self,
  plan: Plan,
  number: Size,
  ids: [SliceId],
  round: Plies,
) {
  proved require identical(plan, @ledger.history.plan) and @are_of_table(plan, number, ids)
  proved require @ledger.history.is_over(number, round) and @ledger.history.was_busy(number, round)

  (first, end) = plan.slice_range(number)
  var ration = Ration(@holdings[first..end])
  for id in ids {
    invariant @keeps_slices_of(old self) and @ledger.comes_from(old @ledger, @me)

    if not ration.has_room() { break }
    if not @has_reported(id, round) { continue }
    spec before = self
    @begin_round_after(plan, id, round)
    proof slices_stay_kept(old self, before, self)
    ration.charge(@holdings[id])
  }
}

fn Solver.round_of(self, id: SliceId) -> Plies? {
  if @holdings[id] is :working(slice) { slice.round } else { none }
}

// The slice is in this round, and has nothing queued.
fn Solver.has_reported(self, id: SliceId, round: Plies) -> Bool {
  @holdings[id] is :working(slice) and slice.report()?.round == round
}

fn Solver.begin_round_after(edit self, plan: Plan, id: SliceId, round: Plies) {
  proved require identical(plan, @ledger.history.plan)
  proved require id < @holdings.size and @has_reported(id, round)
  proved require @ledger.history.is_over(plan.table_number(id), round)
  proved require @ledger.history.was_busy(plan.table_number(id), round)

  :working(slice) = edit @holdings[id] else panic("the slice isn't being worked on here")
  spec before = slice
  slice.begin_next_round(plan)
  proof history.going_on(@ledger.history, before, slice)
  @ledger = proof_only(@ledger.with_holding(id, @holdings[id]))
}

fn Solver.declare_draws(edit self, plan: Plan, id: SliceId, round: Plies, reports: [Report?]) {
  proved require identical(plan, @ledger.history.plan)
  proved require id < @holdings.size and @has_reported(id, round)
  proved require reports.size == plan.slices_per_table and is_quiet(reports, round)
  proved require @ledger.history.was_quiet(plan.table_number(id), round)

  :working(slice) = @holdings[id] else panic("the slice isn't being worked on here")
  proof history.finishing(@ledger.history, slice)
  @library.add(id, slice.declare_draws(plan, reports))
  notice = Notice { ..@bulletin.notices[id], is_finished: true }
  @bulletin.edit_value(bulletin => bulletin.post(id, notice))
  @holdings[id] = :nothing
  @ledger = proof_only(@ledger.with_holding(id, @holdings[id]))
}
