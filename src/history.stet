// The part of the ledger that says how far each slice has come, whoever had it at the time. Like
// the rest of the ledger, it exists only for the proofs.
import ./library { Page }
import ./plan { Plan, SliceId }
import ./slice { Slice }

pub spec data Trail {
  // The slice as it stands, or as it stood when its draws were declared.
  latest: Slice? = none,
  is_finished: Bool = false,
}

// Nothing has been taken back.
pub spec fn Trail.follows(self, earlier: Trail) -> Bool {
  if earlier.is_finished { return identical(self, earlier) }
  before = earlier.latest else return true
  @latest is some(after) and after.follows(before)
}

pub spec fn Trail.is_written_on(self, page: Page) -> Bool {
  @is_finished and @latest is some(slice) and slice.is_written_on(page)
}

pub spec data History { plan: Plan, trails: List<Trail> }

pub spec fn History.first(plan: Plan) -> History {
  History {
    plan,
    trails: range_list(0, plan.tables.size * plan.slices_per_table).map(_ => Trail {}),
  }
}

pub spec fn History.follows(self, earlier: History) -> Bool {
  opaque

  identical(@plan, earlier.plan)
    and @trails.size == earlier.trails.size
    and every id in 0..@trails.size { @trails[id].follows(earlier.trails[id]) }
}

pub proof fn follows_itself(history: History) {
  about history.follows(history)
  claim history.follows(history)
}

pub proof fn steps_add_up(first: History, second: History, third: History) {
  require second.follows(first), third.follows(second)

  about second.follows(first), third.follows(second)
  claim third.follows(first)
}

// Every slice of every table that this slice's captures reach is finished.
pub spec fn History.may_start(self, id: Int) -> Bool {
  every other, trail in @trails { trail.is_finished or not @plan.waits_for(id, other) }
}

pub spec fn History.is_sound(self) -> Bool {
  @trails.size == @plan.tables.size * @plan.slices_per_table and every id, trail in @trails {
    if trail.latest is not none { @may_start(id) }
  }
}

pub spec fn History.has_page(self, id: SliceId, page: Page) -> Bool {
  @trails.get(id) is some(trail) and trail.is_written_on(page)
}

pub spec fn History.with_slice(self, slice: Slice) -> History {
  trail = @trails.get(slice.id) else return self
  History { ..self, trails: @trails.with_item_at(slice.id, Trail { ..trail, latest: slice }) }
}

pub spec fn History.with_draws(self, id: SliceId) -> History {
  trail = @trails.get(id) else return self
  History { ..self, trails: @trails.with_item_at(id, Trail { ..trail, is_finished: true }) }
}
