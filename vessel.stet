// One vessel, and the rules for what may happen to it next.

part vessel/bookkeeping, vessel/records, vessel/refusals, vessel/striking

import idmap { Id }
import ./cycle { Cycle, end_of_time }
import ./lemmas
import ./limit_schedule { LimitSchedule }
import ./rules

pub type Vessel {
  pub readonly id: VesselId,
  pub readonly name: Text,
  // The hold times that the vessel was added with.
  pub readonly original_holds: HoldTimes,
  // In the order that the calls were made, which may not be the order of their times. It includes
  // the records that have been struck.
  pub readonly history: List<Record> = [],
  // The positions in the history that have been struck.
  struck: Set<Int> = Set(),
  // The fields from here on sum up the standing records, so that no decision has to search them.
  cycle: Cycle,
  // The condition after all the changes of hold times, even those that are dated ahead. It's a copy
  // of `cycle.final_condition()` for callers to read, and no hold is judged by it.
  pub readonly condition: Condition = :never_cleaned,
  // The hold times of the latest change, whatever its date, or else the original ones.
  pub readonly holds: HoldTimes,
  // The product of the latest batch to enter. A cleaning doesn't erase it.
  pub readonly last_product: Text? = none,
  // The campaign count, which is how many batches have entered since the latest cleaning.
  pub readonly batch_count: Size = 0,
  // Those that were recorded as deviations and those that a strike exposed, oldest first.
  internal readonly deviations: List<Deviation> = [],
  // Whether a deviation has entered since the latest cleaning.
  is_tainted: Bool = false,
  campaign_limits: Map<Text, LimitSchedule> = Map(),
}
  claim rules.is_possible(rules.standing(@history))
  claim every record in @history { record.vessel == @id }
  claim every position: Int { @struck.has(position) == rules.is_struck(@history, position) }
  claim every position in rules.struck_positions(@history) { 0 <= position < @history.size }

  // The summary is never out of step with the standing records.
  claim @holds == rules.holds_in_force(@original_holds, rules.standing(@history), end_of_time)
  claim @last_product == rules.last_contents(rules.standing(@history))
  claim @batch_count == rules.entries_since_cleaning(@original_holds, rules.standing(@history))
  claim @cycle.last_work_or_change_at() == rules.last_work_or_change_at(rules.standing(@history))
  claim @is_tainted == rules.is_tainted(@original_holds, rules.standing(@history))
  claim rules.lists_deviations(@original_holds, rules.standing(@history), @deviations)
  claim every product: Text {
    @campaign_limits.get(product)?.final_limit()
      == rules.newest_limit(rules.standing(@history), product)
  }
  claim every product: Text {
    every at: Moment {
      @campaign_limits.get(product)?.limit_at(at)
        == rules.allowed_limit(rules.standing(@history), product, at)
    }
  }
  claim every start: Moment {
    every at: Moment {
      @cycle.clean_time.expiry(start, at)
          == rules.hold_end(@original_holds, rules.standing(@history), :clean, start, at)
        and @cycle.dirty_time.expiry(start, at)
          == rules.hold_end(@original_holds, rules.standing(@history), :dirty, start, at)
    }
  }
  claim @cycle.clean_time.is_due_by(@cycle.last_work_or_change_at())
    and @cycle.dirty_time.is_due_by(@cycle.last_work_or_change_at())
  claim every at: Moment {
    @cycle.condition_at(at) == rules.condition(@original_holds, rules.standing(@history), at)
  }
  claim @condition == rules.condition(@original_holds, rules.standing(@history), end_of_time)
  claim @cycle.kept_expiry == rules.kept_expiry(@original_holds, rules.standing(@history))
  claim if @cycle.kept_expiry is some(expiry) {
    @cycle.last_work_at is some(latest) and expiry < latest
  }
  claim @cycle.last_work_at == rules.last_work(rules.standing(@history))?.at

  // cleanhold.stet limits who may call `set_campaign_limit` and `strike`, so no other method may do
  // their job. The other two are private, and this covers the methods that call them.
  claim every method except [set_campaign_limit, strike, apply_opt_in, replay] {
    @campaign_limits == old @campaign_limits
  }

  // A history only grows. With the summary's claims, that leaves a cleaning's record or a strike's
  // as the one way to lower the campaign count.
  claim every method {
    @history.size >= old @history.size and @history[..old @history.size] == old @history
  }

// A blank vessel could be used to lose a history, so cleanhold.stet lets only `add_vessel` call
// this. A strike's replay needs one too, and gets it from `blank_vessel`, which no other module can
// call.
internal fn Vessel.new(id: VesselId, name: Str, holds: HoldTimes) -> Vessel {
  blank_vessel(id, name, holds)
}

fn blank_vessel(id: VesselId, name: Str, holds: HoldTimes) -> Vessel {
  Vessel { id, name, original_holds: holds, holds, cycle: Cycle.new(holds) }
}

// Returns the limit of this product's standing opt-in that was made last, even if its date is still
// to come, or none if none stands. To learn whether a batch may enter, use `check_entry`.
pub fn Vessel.campaign_limit(self, product: Str) -> BatchLimit? {
  claim result == rules.newest_limit(rules.standing(@history), product)

  @campaign_limits.get(product)?.final_limit()
}

// Says whether the record at this position in `history` has been struck.
pub fn Vessel.is_struck(self, position: Int) -> Bool {
  claim result == rules.is_struck(@history, position)

  @struck.has(position)
}

internal fn Vessel.check_entry(self, product: Str, at: Moment) -> Verdict {
  claim (result is :yes) == rules.may_enter(@original_holds, rules.standing(@history), product, at)
  claim if result is :no(reason) {
    rules.explains_refusal(@original_holds, rules.standing(@history), product, at, reason)
  }

  if @order_refusal(at) is some(reason) { return :no(reason) }

  match @cycle.condition_at(at) {
    :never_cleaned => :no(:never_cleaned)
    :in_use(_) => :no(:in_use)
    :clean(until) if at > until => :no(:clean_hold_expired(until))
    :clean(_) => :yes
    :dirty(until) if at > until => :no(:needs_extended_cleaning(until))
    :dirty(_) => @check_reuse(product, at)
  }
}

// Says whether a vessel that's dirty, and within its dirty-hold time, may continue a campaign.
fn Vessel.check_reuse(self, product: Str, at: Moment) -> Verdict {
  if @is_tainted or @last_product != product { return :no(:needs_cleaning) }
  limit = @campaign_limits.get(product)?.limit_at(at) else return :no(:needs_cleaning)
  if @batch_count < limit { :yes } else { :no(:campaign_limit_reached(limit)) }
}

internal fn Vessel.clean(edit self, kind: Cleaning, at: Moment) fails Refusal {
  if @order_refusal(at) is some(reason) { fail reason }
  if @condition is :in_use(_) { fail :in_use }
  if kind is :full and @cycle.missed_expiry(at) is some(until) {
    fail :needs_extended_cleaning(until)
  }

  @apply_cleaning(kind, at)
}

internal fn Vessel.enter(edit self, batch: BatchId, product: Str, at: Moment) fails Refusal {
  proved require rules.is_new(@history, batch)
  claim match (old self).check_entry(product, at) {
    :yes => succeeds
      and @has_admitted(old self, batch, product, at)
      and @history.last()?.event == :entered(batch)
      and @deviations == old @deviations
    :no(reason) => fails reason and identical(self, old self)
  }

  if @check_entry(product, at) is :no(reason) { fail reason }

  proof lemmas.what_is_left(@history, rules.struck_positions(@history))
  @apply_entry(batch, product, at)
}

internal fn Vessel.deviate(edit self, batch: BatchId, product: Str, at: Moment, note: Str)
    fails Refusal {
  proved require rules.is_new(@history, batch)
  claim if succeeds {
    (old self).check_entry(product, at) is :no(refusal)
      and @has_admitted(old self, batch, product, at)
      and @history.last()?.event is some(:deviated(added))
      and added.batch == batch
      and added.refusal == refusal
      and added.note == note
      and @deviations == old @deviations + [Deviation { batch, refusal }]
  }

  :no(refusal) = @check_entry(product, at) else fail :not_a_deviation
  if refusal is :out_of_order(_) | :in_use { fail refusal }

  proof lemmas.what_is_left(@history, rules.struck_positions(@history))
  report = Report { batch, refusal, note }
  record = Record { at, vessel: @id, product, event: :deviated(Box.of(report)) }
  @apply_deviation(record, Deviation { batch, refusal })
}

// What an entry and a deviation both do. The Ledger's proofs are too slow if they have to work it
// out from the code.
spec fn Vessel.has_admitted(
  self,
  before: Vessel,
  batch: BatchId,
  product: Str,
  at: Moment,
) -> Bool {
  added = @history.last() else return false
  @history == before.history + [added]
    and added.at == at
    and added.product == product
    and rules.entered_batch(added) == batch
    and before.condition is not :in_use(_)
    and @condition == :in_use(batch)
    and @last_product == product
    and @batch_count == before.batch_count + 1
    and every position: Int { @is_struck(position) == before.is_struck(position) }
    and not @is_struck(before.history.size)
}

internal fn Vessel.exit(edit self, batch: BatchId, at: Moment) fails Refusal {
  if @condition != :in_use(batch) { fail :already_exited }
  if @order_refusal(at) is some(reason) { fail reason }

  @apply_exit(batch, at)
}

internal fn Vessel.set_campaign_limit(edit self, product: Str, limit: BatchLimit, at: Moment)
    fails Refusal {
  if @order_refusal(at) is some(reason) { fail reason }

  @apply_opt_in(product, limit, at)
}

internal fn Vessel.change_holds(edit self, holds: HoldTimes, at: Moment, note: Str) fails Refusal {
  if @cycle.last_work_or_change_at() is some(latest) and at < latest { fail :out_of_order(latest) }

  @apply_change(HoldChange { holds, note }, at)
}

// The summary only describes the vessel from its latest work on, so it can't judge an earlier time.
fn Vessel.order_refusal(self, at: Moment) -> Refusal? {
  latest = try @cycle.last_work_at
  if at < latest { :out_of_order(latest) } else { none }
}
