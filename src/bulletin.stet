// What a computer has heard about every slice. Only a slice's owner writes its notice, and the
// others pass it on, so a notice may be out of date but was never false.
import ./plan { Plan, SliceId }
import ./rounds { Report }

pub type NodeId = Size
pub type NodeCount = Int where 1 <= it <= 65_535

pub data Notice {
  owner: NodeId,
  handovers: Size = 0,  // how many times the slice has changed hands
  report: Report? = none,
  is_finished: Bool = false,
}

fn Notice.is_newer_than(self, other: Notice) -> Bool {
  if @handovers != other.handovers { return @handovers > other.handovers }
  round = @report.map(report => Int(report.round)) else -1
  other_round = other.report.map(report => Int(report.round)) else -1
  if round != other_round { return round > other_round }
  @is_finished and not other.is_finished
}

pub type Bulletin { pub readonly notices: List<Notice> }

pub spec fn Bulletin.remembers_handovers_of(self, earlier: Bulletin) -> Bool {
  @notices.size == earlier.notices.size and every slice in 0..@notices.size {
    @notices[slice].handovers >= earlier.notices[slice].handovers
  }
}

// At first the slices are dealt to the computers in turn.
pub fn Bulletin.new(plan: Plan, nodes: NodeCount) -> Bulletin {
  Bulletin { notices: List.filled_by(plan.slice_count(), slice => Notice { owner: slice % nodes }) }
}

pub fn Bulletin.post(edit self, slice: SliceId, notice: Notice) {
  if notice.is_newer_than(@notices[slice]) { @notices[slice] = notice }
}

pub fn Bulletin.merge(edit self, other: Bulletin) {
  claim @remembers_handovers_of(old self)
  claim every slice, notice in @notices {
    notice == (old @notices)[slice] or other.notices.get(slice) == notice
  }

  for slice, notice in other.notices { @post(slice, notice) }
}

// The latest report from each slice of the plan's nth table.
pub fn Bulletin.reports(self, plan: Plan, number: Size) -> List<Report?> {
  claim result.size == plan.slices_per_table
  claim every other, notice in @notices {
    if plan.table_number(other) == number { result.has(notice.report) }
  }

  claim every report in result {
    any other, notice in @notices {
      plan.table_number(other) == number and notice.report == report
    }
  }

  (first, end) = plan.slice_range(number)
  @notices[first..end].map(notice => notice.report)
}

test "a late notice doesn't replace a newer one" {
  reported = Notice { owner: 0, report: Report { round: 0, is_idle: false } }
  moved = Notice { ..reported, owner: 1, handovers: 1 }
  quiet = Notice { ..moved, report: Report { round: 1, is_idle: true } }
  history = [Notice { owner: 0 }, reported, moved, quiet, Notice { ..quiet, is_finished: true }]
  (first, second) = (each(0..5), each(0..5))
  var bulletin = Bulletin(Plan(4, 2, 1), 2)
  bulletin.post(0, history[first])
  bulletin.post(0, history[second])
  expect bulletin.notices[0] == history[max(first, second)]
}
