// A ledger of a plant's vessels, which decides whether a batch may enter one.

pub module

must not panic

part cleanhold/claim_terms

import idmap { Groups, IdMap, NamedIdMap }
import ./rules
import ./vessel

pub type Batch = vessel.Batch
pub type BatchId = vessel.BatchId
pub type BatchLimit = vessel.BatchLimit
pub type Cleaning = vessel.Cleaning
pub type Condition = vessel.Condition
pub type Deviation = vessel.Deviation
pub type Event = vessel.Event
pub type HoldChange = vessel.HoldChange
pub type HoldTime = vessel.HoldTime
pub type HoldTimes = vessel.HoldTimes
pub type Record = vessel.Record
pub type Refusal = vessel.Refusal
pub type Report = vessel.Report
pub type Strike = vessel.Strike
pub type Verdict = vessel.Verdict
pub type Vessel = vessel.Vessel
pub type VesselId = vessel.VesselId

// A ledger can't be copied, since a record that landed on the copy would be missing from the
// original, which could then say yes for an occupied or dirty vessel.
pub unique type Ledger {
  vessels: NamedIdMap<Text, Vessel>,
  batches: IdMap<Batch>,
  stays: Groups<Vessel, Batch>,
}
  claim @stays.joins(@vessels.by_id, @batches)
  claim every id: VesselId {
    if @vessel(id) is some(found) { found.id == id }
  }
  claim every batch: BatchId { @batches.has(batch) == (@stays.owner_of(batch) is not none) }

  // A name finds the one vessel that has it.
  claim every id: VesselId {
    if @vessel(id) is some(found) { @find_vessel(found.name) == id }
  }
  claim every name: Text {
    if @find_vessel(name) is some(id) { @vessel(id)?.name == name }
  }

  // A batch that stands has no exit time exactly while it's in its vessel. A struck one is in no
  // vessel, and never left one.
  claim every batch: BatchId {
    if @batch(batch) is some(found) and @vessel_of(batch) is some(id) {
      (found.exited_at is none and not found.is_struck)
          == (@vessel(id)?.condition == :in_use(batch))
        and (found.exited_at is none or not found.is_struck)
    }
  }

  // A batch's own record never disagrees with its vessel's history. This names the fields, since
  // it can't be proved if it passes `self` to a method.
  claim every id: VesselId {
    if @vessels.get(id) is some(found) {
      every position, record in found.history {
        agrees_with_batch(@batches, @stays, record, found.is_struck(position))
      }
    }
  }

  // No record is lost or rewritten.
  claim every pub method {
    @keeps_histories_of(old self) and @keeps_batches_of(old self)
  }

  // Only the marked function can strike a record or a batch, or take back an exit.
  claim every pub method except [strike_record] { @strikes_nothing_of(old self) }

  // Only the marked functions can change a list of deviations. So no other call lets a batch in
  // without a yes, and no cleaning takes one off the list.
  claim every pub method except [record_deviation, strike_record] {
    every id: VesselId {
      if (old self).vessel(id) is some(was) { @vessel(id)?.deviations == was.deviations }
    }
  }

  // Only the marked functions can change a vessel's hold times.
  claim every pub method except [change_hold_times, strike_record] {
    every id: VesselId {
      if (old self).vessel(id) is some(was) { @vessel(id)?.holds == was.holds }
    }
  }

  // Only the marked function can turn campaign reuse on, or change its limit, apart from a strike
  // of one of its records.
  claim every pub method except [allow_campaign_reuse, strike_record] {
    every id: VesselId {
      every product: Text { @keeps_limit_of(old self, id, product) }
    }
  }

  // The list of vessels keeps its order, and `add_vessel` puts each new one last.
  claim every pub method except [add_vessel] { @vessel_ids() == (old self).vessel_ids() }

  // So does each vessel's list of batches, where an entry or a deviation puts each new one last.
  claim every pub method except [record_entry, record_deviation] {
    every id: VesselId { @batches_of(id) == (old self).batches_of(id) }
  }

  // Only a cleaning or a strike can lower a campaign count.
  claim every pub method except [record_cleaning, strike_record] {
    every id: VesselId {
      if (old self).vessel(id) is some(was) {
        @vessel(id) is some(now) and now.batch_count >= was.batch_count
      }
    }
  }

// Those claims only cover methods. These stop any other function from doing a marked one's job, or
// from losing a history by replacing its vessel with a blank one.
claim never uses Vessel.set_campaign_limit except [Ledger.allow_campaign_reuse]
claim never uses Vessel.deviate except [Ledger.record_deviation]
claim never uses Vessel.change_holds except [Ledger.change_hold_times]
claim never uses Vessel.strike except [Ledger.strike_record]
claim never uses Vessel.new except [Ledger.add_vessel]

pub fn Ledger.new() -> Ledger {
  claim every id: VesselId {
    result.vessel(id) is none and result.batches_of(id).is_empty()
  }

  claim result.vessel_ids().is_empty()

  Ledger { vessels: NamedIdMap.new(), batches: IdMap.new(), stays: Groups.new() }
}

// Adds a vessel, which has to be cleaned before its first batch. A name can't be used twice, or a
// dirty vessel could be given a second, blank history.
pub fn Ledger.add_vessel(edit self, name: Str, holds: HoldTimes) -> VesselId fails Refusal {
  claim if (old self).find_vessel(name) is none { succeeds } else { fails :name_taken }
  claim if fails { identical(self, old self) }
  claim if succeeds {
    (old self).vessel(result) is none
      and @vessel(result) is some(added)
      and @find_vessel(name) == result
      and added.name == name
      and added.holds == holds
      and added.original_holds == holds
      and added.history.size == 0
      and @matches_apart_from(old self, result)
  }

  claim if succeeds { @vessel_ids() == (old self).vessel_ids() + [result] }

  if @vessels.find(name) is not none { fail :name_taken }
  @vessels.find_or_add_by(name, id => Vessel.new(id, name, holds))
}

// Says whether a batch of this product may enter the vessel at this time, or why not.
pub fn Ledger.check_entry(self, id: VesselId, product: Str, at: Moment) -> Verdict {
  claim (result is :yes)
    == (@vessel(id) is some(asked)
      and rules.may_enter(asked.original_holds, standing(asked), product, at))
  claim if result is :no(reason) {
    match @vessel(id) {
      none => reason is :unknown_vessel
      some(asked) =>
        rules.explains_refusal(asked.original_holds, standing(asked), product, at, reason)
    }
  }

  found = @vessels.get(id) else return :no(:unknown_vessel)
  found.check_entry(product, at)
}

// Records a cleaning that was finished at this time.
pub fn Ledger.record_cleaning(edit self, id: VesselId, kind: Cleaning, at: Moment) fails Refusal {
  claim succeeds
    == ((old self).vessel(id) is some(was)
      and rules.may_clean(was.original_holds, standing(was), kind, at))
  claim if fails { identical(self, old self) }
  claim if succeeds { @adds_record(old self, id, at, :cleaned(kind)) }
  claim if fails reason {
    match (old self).vessel(id) {
      none => reason is :unknown_vessel
      some(was) => rules.explains_refused_cleaning(was.original_holds, standing(was), at, reason)
    }
  }

  if not @vessels.has(id) { fail :unknown_vessel }
  @vessels.at(id).clean(kind, at)
}

// Records that a batch entered the vessel, or fails for the reason that `check_entry` would give.
pub fn Ledger.record_entry(edit self, id: VesselId, product: Str, at: Moment) -> BatchId
    fails Refusal {
  claim match (old self).check_entry(id, product, at) {
    :yes => succeeds
    :no(reason) => fails reason
  }

  claim if fails { identical(self, old self) }
  claim if succeeds { @adds_record(old self, id, at, :entered(result)) }
  claim if succeeds { @adds_batch(old self, id, result, product, at) }

  @add_batch(id, product, at, (edit found, batch) => found.enter(batch, product, at))
}

// Records an entry that the rules forbid, but that happened anyway. The batch is then like any
// other, but no entry is allowed until a cleaning. If the vessel was already overdue, that has to
// be an extended one.
pub restricted fn Ledger.record_deviation(
  edit self,
  id: VesselId,
  product: Str,
  at: Moment,
  note: Str,
) -> BatchId fails Refusal {
  weakens "A batch may be recorded as entering a vessel that the rules refuse it."
  claim if note.is_blank() {
    fails :no_note
  } else {
    match (old self).check_entry(id, product, at) {
      :yes => fails :not_a_deviation
      :no(reason) if reason is :unknown_vessel | :out_of_order(_) | :in_use => fails reason
      :no(reason) => succeeds
        and @last_event(id) is some(event)
        and event is :deviated(report)
        and report.batch == result
        and report.refusal == reason
        and report.note == note
        and @adds_record(old self, id, at, event)
        and (old self).vessel(id) is some(was)
        and @vessel(id)?.deviations
          == was.deviations + [Deviation { batch: result, refusal: reason }]
    }
  }

  claim if fails { identical(self, old self) }
  claim if succeeds { @adds_batch(old self, id, result, product, at) }

  if note.is_blank() { fail :no_note }
  @add_batch(id, product, at, (edit found, batch) => found.deviate(batch, product, at, note))
}

// Adds a batch, once `admit` has recorded it in its vessel. If that fails, no id is used up.
inline fn Ledger.add_batch(
  edit self,
  id: VesselId,
  product: Str,
  at: Moment,
  admit: fn(edit Vessel, BatchId) fails Refusal,
) -> BatchId fails Refusal {
  if not @vessels.has(id) { fail :unknown_vessel }

  batch = @batches.add_by(new_batch => {
    admit(edit @vessels.at(id), new_batch)
    Batch { product, entered_at: at }
  })

  add_stay(edit @stays, id, batch, proof_only(@vessels.by_id), proof_only(@batches))
  batch
}

// Groups doesn't claim what `put` does to the lists, and it's much quicker to prove here than in
// each caller.
fn add_stay(
  edit stays: Groups<Vessel, Batch>,
  id: VesselId,
  batch: BatchId,
  vessels: ProofOnly<IdMap<Vessel>>,
  batches: ProofOnly<IdMap<Batch>>,
) {
  proved require stays.joins(vessels, batches) and vessels.has(id) and batches.has(batch)
  proved require stays.owner_of(batch) is none
  claim stays.joins(vessels, batches)
  claim every other: BatchId {
    stays.owner_of(other) == if other == batch { id } else { (old stays).owner_of(other) }
  }

  claim stays.members_of(id) == (old stays).members_of(id) + [batch]
  claim every other: VesselId {
    other == id or stays.members_of(other) == (old stays).members_of(other)
  }

  stays.put(id, batch)
}

// Records that a batch left its vessel, which starts the dirty-hold time.
pub fn Ledger.record_exit(edit self, batch: BatchId, at: Moment) fails Refusal {
  claim succeeds
    == ((old self).vessel_of(batch) is some(owner)
      and (old self).vessel(owner) is some(was)
      and rules.may_exit(standing(was), batch, at))
  claim if fails { identical(self, old self) }
  claim if succeeds {
    @vessel_of(batch) is some(owner)
      and @adds_record(old self, owner, at, :exited(batch))
      and @batch(batch)?.exited_at == at
  }

  // A caller that retries an exit takes `already_exited` to mean that it was recorded.
  claim if fails reason {
    match (old self).batch(batch) {
      none => reason is :unknown_batch
      some(found) if found.is_struck => reason is :already_struck
      some(found) if found.exited_at is not none => reason is :already_exited
      some(_) => (old self).vessel_of(batch) is some(owner)
        and (old self).vessel(owner) is some(was)
        and rules.quotes_last_work(standing(was), reason)
    }
  }

  id = @stays.owner_of(batch) else fail :unknown_batch
  if @batches.at(batch).is_struck { fail :already_struck }
  @vessels.at(id).exit(batch, at)
  @batches.at(batch).exited_at = at
}

// Lets up to `limit` consecutive batches of this product use this vessel on one cleaning, from this
// time on. Call it only for a product and a vessel that are validated for campaign manufacturing.
//
// Calling it again replaces the limit from the new call's time on, and leaves the campaign count as
// it is, so a limit of 1 turns reuse off.
//
// `at` can't be before the vessel's latest cleaning, entry, deviation or exit. If it's ahead, the
// opt-in waits for its time and holds back no other call, and a later call with an earlier date
// replaces it, unless that call is struck.
pub restricted fn Ledger.allow_campaign_reuse(
  edit self,
  id: VesselId,
  product: Str,
  limit: BatchLimit,
  at: Moment,
) fails Refusal {
  weakens "Batches of this product may follow one another in the vessel without a cleaning."
  claim succeeds == ((old self).vessel(id) is some(was) and rules.is_in_order(standing(was), at))
  claim if fails { identical(self, old self) }
  claim if succeeds {
    @adds_record(old self, id, at, :reuse_allowed(limit))
      and @vessel(id) is some(now)
      and now.history.last()?.product == product
  }

  claim if fails reason {
    match (old self).vessel(id) {
      none => reason is :unknown_vessel
      some(was) => rules.quotes_last_work(standing(was), reason)
    }
  }

  if not @vessels.has(id) { fail :unknown_vessel }
  @vessels.at(id).set_campaign_limit(product, limit, at)
}

// Gives a vessel its revalidated hold times. A hold that's running is measured by the new time,
// from the cleaning or exit that started it. One that had run out by `at` keeps its expiry.
//
// `at` can't be before the vessel's latest cleaning, entry, deviation, exit or change. If it's
// ahead, the change waits for its time, but `holds` and `condition` show it at once.
pub restricted fn Ledger.change_hold_times(
  edit self,
  id: VesselId,
  holds: HoldTimes,
  at: Moment,
  note: Str,
) fails Refusal {
  weakens "A vessel may be given longer hold times than it was added with."
  claim match (old self).vessel(id) {
    _ if note.is_blank() => fails :no_note
    none => fails :unknown_vessel
    some(was) if rules.may_change(standing(was), at) => succeeds
    some(was) =>
      fails :out_of_order(latest) and rules.last_work_or_change_at(standing(was)) == latest
  }

  claim if fails { identical(self, old self) }
  claim if succeeds {
    @last_event(id) is some(event)
      and event is :holds_changed(change)
      and change.holds == holds
      and change.note == note
      and @adds_record(old self, id, at, event)
  }

  claim if succeeds {
    (old self).vessel(id) is some(was)
      and @vessel(id) is some(now)
      and now.holds == holds
      and now.last_product == was.last_product
      and now.batch_count == was.batch_count
      and match was.condition {
        :clean(until) if at <= until => rules.last_work(standing(was)) is some(start)
          and now.condition == :clean(start.at + holds.clean)
        :dirty(until) if at <= until => rules.last_work(standing(was)) is some(start)
          and now.condition == :dirty(start.at + holds.dirty)
        else => now.condition == was.condition
      }
  }

  // It alters no answer for an earlier date.
  claim every product: Text {
    every earlier: Moment {
      if earlier < at {
        @check_entry(id, product, earlier) == (old self).check_entry(id, product, earlier)
      }
    }
  }

  if note.is_blank() { fail :no_note }
  if not @vessels.has(id) { fail :unknown_vessel }
  @vessels.at(id).change_holds(holds, at, note)
}

// Strikes the record at this position in the vessel's history, counting from 0. It stays there, but
// the vessel then goes by its other records, which may expose deviations. This can't be undone.
//
// Any cleaning, opt-in or change of hold times can be struck. An entry, a deviation or an exit can
// be struck only if nothing but opt-ins stands after it. `at` is only noted.
pub restricted fn Ledger.strike_record(
  edit self,
  id: VesselId,
  position: Int,
  at: Moment,
  note: Str,
) fails Refusal {
  weakens "A cleaning, entry, deviation, exit, opt-in or change of hold times may stop counting."
  claim match (old self).vessel(id) {
    _ if note.is_blank() => fails :no_note
    none => fails :unknown_vessel
    some(was) => if rules.strike_refusal(was.history, position) is some(reason) {
      fails reason
    } else {
      succeeds
    }
  }

  claim if fails { identical(self, old self) }
  claim if succeeds {
    @last_event(id) is some(event)
      and event is :struck(strike)
      and strike.position == position
      and strike.note == note
      and @adds_record(old self, id, at, event)
  }

  // Only the limit of the product whose opt-in is struck changes.
  claim every other: VesselId {
    every product: Text {
      @keeps_limit_of(old self, other, product)
        or (other == id
          and (old self).vessel(id) is some(was)
          and rules.is_opt_in_for(was.history, position, product))
    }
  }

  // Only the batch whose entry or exit is struck changes.
  claim if succeeds {
    (old self).vessel(id)?.history.get(position) is some(record) and every batch: BatchId {
      @batch(batch) == match (old self).batch(batch) {
        none => none
        some(was) if rules.entered_batch(record) == batch => Batch { ..was, is_struck: true }
        some(was) if record.event == :exited(batch) => Batch { ..was, exited_at: none }
        some(was) => was
      }
    }
  }

  if note.is_blank() { fail :no_note }
  if not @vessels.has(id) { fail :unknown_vessel }

  spec before = @vessels.at(id)
  struck = @vessels.at(id).strike(position, at, note)
  prove agrees_with_batch(old @batches, @stays, before.history[position], false)
  match struck {
    :entered(batch) | :deviated(Report { batch, .. }) => @batches.at(batch).is_struck = true
    :exited(batch) => @batches.at(batch).exited_at = none
    :cleaned(_) | :reuse_allowed(_) | :struck(_) | :holds_changed(_) => {}
  }

  prove every other, record in before.history {
    agrees_with_batch(@batches, @stays, record, other == position or before.is_struck(other))
  } by {
    prove agrees_with_batch(old @batches, @stays, record, before.is_struck(other))
  }
}

pub fn Ledger.find_vessel(self, name: Str) -> VesselId? { @vessels.find(name) }

// Lists the vessels in the order they were added.
pub fn Ledger.vessel_ids(self) -> List<VesselId> { @vessels.by_id.ids() }

pub fn Ledger.vessel(self, id: VesselId) -> read Vessel? { @vessels.get(id) }

pub fn Ledger.batch(self, id: BatchId) -> read Batch? { @batches.get(id) }

pub fn Ledger.vessel_of(self, batch: BatchId) -> VesselId? { @stays.owner_of(batch) }

// Lists the batches that have entered a vessel, oldest first, including any that were struck.
pub fn Ledger.batches_of(self, id: VesselId) -> [BatchId] { @stays.members_of(id) }

// Lists the batches that entered a vessel without a yes, oldest first. It fails for an unknown
// vessel, since an empty list would say that there's no batch to hold.
pub fn Ledger.deviations_of(self, id: VesselId) -> [Deviation] fails Refusal {
  claim match @vessel(id) {
    none => fails :unknown_vessel
    some(asked) => succeeds
      and result == asked.deviations
      and rules.lists_deviations(asked.original_holds, standing(asked), result)
  }

  found = @vessels.get(id) else fail :unknown_vessel
  found.deviations
}
