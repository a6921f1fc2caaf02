// The whole truth about every slice, which no computer has. It exists only for the proofs, and is
// never built.
//
// Every disk and every message is proved to fit one ledger. A computer changes only the entries of
// its own slices, and only in ways that leave the other disks and the messages fitting.
import ./bulletin { Bulletin, NodeCount, NodeId, Notice }
import ./history { History, Trail }
import ./library { Page }
import ./plan { Plan, SliceId }
import ./solver { Holding, Parcel }

pub spec data Entry {
  // Who has had the slice, in order. The last is its keeper.
  owners: List<NodeId>,

  // What the keeper has of it, which is nothing once it's finished.
  holding: Holding,
}

pub spec fn Entry.is_kept_by(self, node: NodeId) -> Bool { @owners.last() == node }

pub spec fn Entry.is_finished(self) -> Bool { @holding is :nothing }

// The parcel has been adopted, so every copy of it is out of date.
pub spec fn Entry.has_delivered(self, parcel: Parcel) -> Bool {
  @owners.get(parcel.notice.handovers) == parcel.notice.owner
}

pub spec fn Entry.is_sound(self, id: SliceId, nodes: NodeCount) -> Bool {
  @owners.size > 0 and (every owner in @owners { owner < nodes }) and match @holding {
    :nothing | :unstarted => true
    :working(slice) => slice.id == id
    :leaving(parcel) => parcel.slice.id == id
      and parcel.notice.handovers == @owners.size
      and parcel.notice.owner < nodes
      and not parcel.notice.is_finished
      and not @is_kept_by(parcel.notice.owner)
  }
}

pub spec fn Entry.agrees_with(self, trail: Trail) -> Bool {
  trail.is_finished == @is_finished() and match @holding {
    :nothing => trail.latest is not none
    :unstarted => trail.latest is none
    :working(slice) => trail.latest is some(latest) and identical(latest, slice)
    :leaving(parcel) =>
      trail.latest is some(latest) and identical(latest, parcel.slice) and trail.parcels.has(parcel)
  }
}

// A notice may be out of date, but it's never ahead of the facts. One that calls a slice finished
// names the computer that finished it, which is where the others ask for its page.
pub spec fn Entry.bears_out(self, notice: Notice) -> Bool {
  @owners.get(notice.handovers) == notice.owner
    and if notice.is_finished { @is_finished() and @is_kept_by(notice.owner) }
}

// Says whether a computer may have this holding, notice and page of the slice.
pub spec fn Entry.allows(
  self,
  id: SliceId,
  node: NodeId,
  holding: Holding,
  notice: Notice,
  page: Page?,
) -> Bool {
  @bears_out(notice)
    and (every handovers, owner in @owners { owner != node or handovers <= notice.handovers })
    and if @is_kept_by(node) {
      identical(holding, @holding) and (page is not none or not @is_finished())
    } else {
      holding is :nothing
        or (holding is :leaving(parcel) and parcel.slice.id == id and @has_delivered(parcel))
    }
}

// What one computer's turn can make of an entry. It may work on a slice that it keeps, or adopt one
// that was packed for it.
pub spec fn Entry.comes_from(self, earlier: Entry, actor: NodeId) -> Bool {
  identical(self, earlier) or match earlier.holding {
    :nothing => false
    :unstarted | :working(_) => earlier.is_kept_by(actor) and @owners == earlier.owners
    :leaving(parcel) => parcel.notice.owner == actor
      and @owners == earlier.owners + [actor]
      and not earlier.is_kept_by(actor)
  }
}

pub spec data Ledger { nodes: NodeCount, entries: List<Entry>, history: History }

pub spec fn Ledger.first(plan: Plan, nodes: NodeCount) -> Ledger {
  ids = range_list(0, plan.tables.size * plan.slices_per_table)
  Ledger {
    history: History.first(plan),
    nodes,
    entries: ids.map(id => Entry { owners: [id % nodes], holding: :unstarted }),
  }
}

pub spec fn Ledger.is_sound(self) -> Bool {
  @history.is_sound() and @entries.size == @history.trails.size and every id: SliceId {
    if id < @entries.size {
      @entries[id].is_sound(id, @nodes)
        and @entries[id].agrees_with(@history.trails[id])
        and if @entries[id].holding is :leaving(parcel) {
          @history.bears_out(id, parcel.notice.report)
        }
    }
  }
}

pub spec fn Ledger.comes_from(self, earlier: Ledger, actor: NodeId) -> Bool {
  opaque

  @history.follows(earlier.history)
    and @nodes == earlier.nodes
    and @entries.size == earlier.entries.size
    and every id in 0..@entries.size { @entries[id].comes_from(earlier.entries[id], actor) }
}

pub proof fn turns_add_up(first: Ledger, second: Ledger, third: Ledger, actor: NodeId) {
  require second.comes_from(first, actor), third.comes_from(second, actor)

  about second.comes_from(first, actor), third.comes_from(second, actor)
  claim third.comes_from(first, actor)
}

pub proof fn turns_keep_the_job(earlier: Ledger, later: Ledger, actor: NodeId) {
  require later.comes_from(earlier, actor)

  about later.comes_from(earlier, actor)
  claim later.nodes == earlier.nodes and identical(later.history.plan, earlier.history.plan)
  claim later.history.follows(earlier.history)
}

pub spec fn Ledger.bears_out(self, bulletin: Bulletin) -> Bool {
  bulletin.notices.size == @entries.size and every id in 0..@entries.size {
    @entries[id].bears_out(bulletin.notices[id])
      and @history.bears_out(id, bulletin.notices[id].report)
  }
}

// A parcel is either the one that its keeper is sending now, or a copy of one that was adopted.
pub spec fn Ledger.has_packed(self, parcel: Parcel) -> Bool {
  @entries.get(parcel.slice.id) is some(entry)
    and (identical(entry.holding, :leaving(parcel)) or entry.has_delivered(parcel))
}

// Records what a slice's keeper now has of it.
pub spec fn Ledger.with_holding(self, id: SliceId, holding: Holding) -> Ledger {
  entry = @entries.get(id) else return self
  history = match holding {
    :working(slice) => @history.with_slice(slice)
    :leaving(parcel) => @history.with_parcel(parcel)
    :nothing => @history.with_draws(id)
    :unstarted => @history
  }

  Ledger { ..self, entries: @entries.with_item_at(id, Entry { ..entry, holding }), history }
}

pub spec fn Ledger.with_arrival(self, parcel: Parcel) -> Ledger {
  id = parcel.slice.id
  entry = @entries.get(id) else return self
  adopted = Entry {
    ..entry,
    owners: entry.owners + [parcel.notice.owner],
    holding: :working(parcel.slice),
  }

  Ledger { ..self, entries: @entries.with_item_at(id, adopted) }
}
