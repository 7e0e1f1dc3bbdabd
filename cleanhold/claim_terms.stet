// The terms that the Ledger's claims are written in. None of them runs.

part of cleanhold

spec fn standing(of: Vessel) -> [Record] { rules.standing(of.history) }

// One vessel's history has gained one record, and the other vessels are as they were.
spec fn Ledger.adds_record(self, before: Ledger, id: VesselId, at: Moment, event: Event) -> Bool {
  was = before.vessel(id) else return false
  now = @vessel(id) else return false
  added = now.history.last() else return false
  now.history == was.history + [added]
    and added.at == at
    and added.event == event
    and @matches_apart_from(before, id)
}

spec fn Ledger.last_event(self, id: VesselId) -> Event? { @vessel(id)?.history.last()?.event }

// One vessel has gained a new batch, which is last in its list.
spec fn Ledger.adds_batch(
  self,
  before: Ledger,
  id: VesselId,
  batch: BatchId,
  product: Str,
  at: Moment,
) -> Bool {
  before.batch(batch) is none
    and @vessel_of(batch) == id
    and @batch(batch) == Batch { product, entered_at: at }
    and @vessel(id)?.last_product == product
    and @batches_of(id) == before.batches_of(id) + [batch]
    and every other: VesselId {
      other == id or @batches_of(other) == before.batches_of(other)
    }
}

spec fn Ledger.matches_apart_from(self, before: Ledger, id: VesselId) -> Bool {
  every other: VesselId {
    other == id or identical(@vessel(other), before.vessel(other))
  }
}

spec fn Ledger.keeps_limit_of(self, before: Ledger, id: VesselId, product: Str) -> Bool {
  @vessel(id)?.campaign_limit(product) == before.vessel(id)?.campaign_limit(product)
    and every at: Moment {
      @allowed_limit(id, product, at) == before.allowed_limit(id, product, at)
    }
}

spec fn Ledger.allowed_limit(self, id: VesselId, product: Str, at: Moment) -> BatchLimit? {
  found = try @vessel(id)
  rules.allowed_limit(standing(found), product, at)
}

spec fn agrees_with_batch(
  batches: IdMap<Batch>,
  stays: Groups<Vessel, Batch>,
  record: Record,
  is_struck: Bool,
) -> Bool {
  match record.event {
    :entered(id) | :deviated(Report { batch: id, .. }) => stays.owner_of(id) == record.vessel
      and batches.get(id) is some(batch)
      and batch.product == record.product
      and batch.entered_at == record.at
      and batch.is_struck == is_struck
    :exited(id) =>
      stays.owner_of(id) == record.vessel and (is_struck or batches.get(id)?.exited_at == record.at)
    :cleaned(_) | :reuse_allowed(_) | :struck(_) | :holds_changed(_) => true
  }
}

spec fn Ledger.keeps_histories_of(self, before: Ledger) -> Bool {
  every id: VesselId {
    if before.vessel(id) is some(was) {
      @vessel(id) is some(now)
        and now.name == was.name
        and now.original_holds == was.original_holds
        and now.history.size >= was.history.size
        and now.history[..was.history.size] == was.history
    }
  }
}

// Nothing about a batch can change but its exit time, and that it's struck, which is for good.
spec fn Ledger.keeps_batches_of(self, before: Ledger) -> Bool {
  every id: BatchId {
    if before.batch(id) is some(was) {
      @batch(id) is some(now)
        and @vessel_of(id) == before.vessel_of(id)
        and now.product == was.product
        and now.entered_at == was.entered_at
        and (now.is_struck or not was.is_struck)
    }
  }
}

spec fn Ledger.strikes_nothing_of(self, before: Ledger) -> Bool {
  every id: VesselId {
    if before.vessel(id) is some(was) {
      @vessel(id) is some(now)
        and every position: Int { now.is_struck(position) == was.is_struck(position) }
    }
  }
    and every id: BatchId {
      if before.batch(id) is some(was) {
        @batch(id) is some(now)
          and now.is_struck == was.is_struck
          and (was.exited_at is none or now.exited_at == was.exited_at)
      }
    }
}
