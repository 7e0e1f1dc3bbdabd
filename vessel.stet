// One vessel, and the rules for what may happen to it next.

import idmap { Id }
import ./hold_schedule { HoldSchedule }
import ./lemmas
import ./rules
import ./limit_schedule { LimitSchedule }

// An id stays valid for as long as its ledger does. Use it only with that ledger, since in another
// it may find an unrelated vessel or batch.
pub type VesselId = Id<Vessel>
pub type BatchId = Id<Batch>

// One batch's stay in one vessel. If its entry is struck, the stay never happened.
pub data Batch {
  product: Text,
  entered_at: Moment,
  exited_at: Moment? = none,
  is_struck: Bool = false,
}

// A validated hold time. For a Duration that comes from outside, use `HoldTime.of`.
pub type HoldTime = Duration where it >= 0s

pub data HoldTimes { clean: HoldTime, dirty: HoldTime }

// The most batches that may enter between two cleanings, including the first.
pub type BatchLimit = Int where it >= 1

// An extended cleaning does all that a full one does, and also recovers a vessel that was left
// dirty past its dirty-hold time.
pub type Cleaning = full | extended

// A batch that entered without a yes, and the reason that it shouldn't have.
pub data Deviation { batch: BatchId, refusal: Refusal }

// A deviation as it was recorded.
pub data Report { batch: BatchId, refusal: Refusal, note: Text }

// Says that the record at this position in the vessel's history is wrong.
pub data Strike { position: Size, note: Text }

// A vessel's new hold times, and why they were changed.
pub data HoldChange { holds: HoldTimes, note: Text }

// The rare, large cases are boxed, or they would make every record larger and every call slower.
pub type Event =
  | cleaned(Cleaning)
  | entered(BatchId)
  | exited(BatchId)
  | reuse_allowed(BatchLimit)
  | deviated(Box<Report>)
  | struck(Box<Strike>)
  | holds_changed(Box<HoldChange>)

// One line of a vessel's history. A cleaning's product is the vessel's last contents, which is none
// before its first batch. A strike or a change of hold times has no product, and every other record
// has one.
pub data Record { at: Moment, vessel: VesselId, product: Text?, event: Event }

// What the latest cleaning, entry or exit left behind. `until` is the last instant of the
// clean-hold or dirty-hold time, and may have passed. A change of hold times moves it, unless the
// change is dated after it.
pub type Condition = never_cleaned | clean(until: Moment) | in_use(BatchId) | dirty(until: Moment)

pub type Refusal =
  | out_of_order(latest: Moment)
  | never_cleaned
  | in_use
  | clean_hold_expired(until: Moment)
  | needs_cleaning
  | campaign_limit_reached(limit: BatchLimit)
  | needs_extended_cleaning(until: Moment)
  | already_exited
  | unknown_vessel
  | unknown_batch
  | name_taken
  | no_note
  | not_a_deviation
  | unknown_record
  | cannot_strike
  | already_struck
  | not_latest

Refusal is Shown {
  fn text(self) -> Text {
    match self {
      :out_of_order(latest) => "the vessel already has a later record, at {latest}"
      :never_cleaned => "no cleaning of the vessel has been recorded"
      :in_use => "a batch is still in the vessel"
      :clean_hold_expired(until) =>
        "the clean-hold time ended at {until}, so clean the vessel again"
      :needs_cleaning => "the vessel hasn't been cleaned since its last batch"
      :campaign_limit_reached(limit) => "the campaign has reached its limit of {limit.with_noun("batch", "batches")}, so clean the vessel"
      :needs_extended_cleaning(until) =>
        "the dirty-hold time ended at {until}, so the vessel needs an extended cleaning"
      :already_exited => "the batch has already left its vessel"
      :unknown_vessel => "the ledger has no such vessel"
      :unknown_batch => "the ledger has no such batch"
      :name_taken => "the ledger already has a vessel of that name"
      :no_note => "the record needs a note that says why it's being made"
      :not_a_deviation => "the entry is allowed, so record it as an ordinary one"
      :unknown_record => "the vessel's history has no such record"
      :cannot_strike => "a strike can't be struck"
      :already_struck => "the record, or the batch's entry, has been struck"
      :not_latest => "a later cleaning, entry, deviation, exit or change of hold times still stands"
    }
  }
}

pub type Verdict = yes | no(Refusal)

// Every change of hold times is due by then, since a sum of times is clamped to its range.
internal const end_of_time = Moment.epoch() + Duration.from_ms(Int.max_value())

pub type Vessel {
  pub readonly id: VesselId,
  pub readonly name: Text,
  // The hold times that the vessel was added with.
  pub readonly original_holds: HoldTimes,
  // In the order that the calls were made, which may not be the order of their times. It includes
  // the records that have been struck.
  pub readonly history: List<Record> = [],
  // The positions in the history that have been struck.
  struck: Set<Int> = Set(),
  // The fields from here on sum up the standing records, so that no decision has to search them.
  // The condition is the one after all the changes of hold times, even those that are dated ahead.
  pub readonly condition: Condition = :never_cleaned,
  // The hold times of the latest change, whatever its date, or else the original ones.
  pub readonly holds: HoldTimes,
  // The product of the latest batch to enter. A cleaning doesn't erase it.
  pub readonly last_product: Text? = none,
  // The campaign count, which is how many batches have entered since the latest cleaning.
  pub readonly batch_count: Size = 0,
  // Those that were recorded as deviations and those that a strike exposed, oldest first.
  internal readonly deviations: List<Deviation> = [],
  // The time of the latest cleaning, entry, deviation or exit. If a hold is running, that's when it
  // started.
  last_work_at: Moment? = none,
  // The later of that and the date of the latest change of hold times.
  last_work_or_change_at: Moment? = none,
  // Whether a deviation has entered since the latest cleaning.
  is_tainted: Bool = false,
  // The dirty-hold expiry that had already passed at the latest entry or full cleaning, if any.
  kept_expiry: Moment? = none,
  campaign_limits: Map<Text, LimitSchedule> = Map(),
  clean_time: HoldSchedule,
  dirty_time: HoldSchedule,
}
  claim rules.is_possible(rules.standing(@history))
  claim every record in @history { record.vessel == @id }
  claim every position: Int { @struck.has(position) == rules.is_struck(@history, position) }
  claim every position in rules.struck_positions(@history) { 0 <= position < @history.size }

  // The summary is never out of step with the standing records.
  claim @holds == rules.holds_in_force(@original_holds, rules.standing(@history), end_of_time)
  claim @last_product == rules.last_contents(rules.standing(@history))
  claim @batch_count == rules.entries_since_cleaning(@original_holds, rules.standing(@history))
  claim @last_work_or_change_at == rules.last_work_or_change_at(rules.standing(@history))
  claim @is_tainted == rules.is_tainted(@original_holds, rules.standing(@history))
  claim rules.lists_deviations(@original_holds, rules.standing(@history), @deviations)
  claim every product: Text {
    @campaign_limits.get(product)?.final_limit()
      == rules.newest_limit(rules.standing(@history), product)
  }
  claim every product: Text {
    every at: Moment {
      @campaign_limits.get(product)?.limit_at(at)
        == rules.allowed_limit(rules.standing(@history), product, at)
    }
  }
  claim every start: Moment {
    every at: Moment {
      @clean_time.expiry(start, at)
          == rules.hold_end(@original_holds, rules.standing(@history), :clean, start, at)
        and @dirty_time.expiry(start, at)
          == rules.hold_end(@original_holds, rules.standing(@history), :dirty, start, at)
    }
  }
  claim @clean_time.is_due_by(@last_work_or_change_at)
    and @dirty_time.is_due_by(@last_work_or_change_at)
  claim @condition == rules.condition(@original_holds, rules.standing(@history), end_of_time)
  claim @kept_expiry == rules.kept_expiry(@original_holds, rules.standing(@history))
  claim if @kept_expiry is some(expiry) { @last_work_at is some(latest) and expiry < latest }
  claim @last_work_at == rules.last_work(rules.standing(@history))?.at

  // cleanhold.stet limits who may call `set_campaign_limit` and `strike`, so no other method may do
  // their job. `apply` is private, and this covers the methods that call it.
  claim every method except [set_campaign_limit, strike, apply] {
    @campaign_limits == old @campaign_limits
  }

  // A history only grows. With the summary's claims, that leaves a cleaning's record or a strike's
  // as the one way to lower the campaign count.
  claim every method {
    @history.size >= old @history.size and @history[..old @history.size] == old @history
  }

internal fn Vessel.new(id: VesselId, name: Str, holds: HoldTimes) -> Vessel {
  Vessel {
    id,
    name,
    original_holds: holds,
    holds,
    clean_time: HoldSchedule.new(holds.clean),
    dirty_time: HoldSchedule.new(holds.dirty),
  }
}

// Returns the limit of this product's standing opt-in that was made last, even if its date is still
// to come, or none if none stands. To learn whether a batch may enter, use `check_entry`.
pub fn Vessel.campaign_limit(self, product: Str) -> BatchLimit? {
  claim result == rules.newest_limit(rules.standing(@history), product)

  @campaign_limits.get(product)?.final_limit()
}

// Says whether the record at this position in `history` has been struck.
pub fn Vessel.is_struck(self, position: Int) -> Bool {
  claim result == rules.is_struck(@history, position)

  @struck.has(position)
}

internal fn Vessel.check_entry(self, product: Str, at: Moment) -> Verdict {
  claim (result is :yes) == rules.may_enter(@original_holds, rules.standing(@history), product, at)
  claim if result is :no(reason) {
    rules.explains_refusal(@original_holds, rules.standing(@history), product, at, reason)
  }

  if @order_refusal(at) is some(reason) { return :no(reason) }

  match @condition_at(at) {
    :never_cleaned => :no(:never_cleaned)
    :in_use(_) => :no(:in_use)
    :clean(until) if at > until => :no(:clean_hold_expired(until))
    :clean(_) => :yes
    :dirty(until) if at > until => :no(:needs_extended_cleaning(until))
    :dirty(_) => @check_reuse(product, at)
  }
}

// Says whether a vessel that's dirty, and within its dirty-hold time, may continue a campaign.
fn Vessel.check_reuse(self, product: Str, at: Moment) -> Verdict {
  if @is_tainted or @last_product != product { return :no(:needs_cleaning) }
  limit = @campaign_limits.get(product)?.limit_at(at) else return :no(:needs_cleaning)
  if @batch_count < limit { :yes } else { :no(:campaign_limit_reached(limit)) }
}

internal fn Vessel.clean(edit self, kind: Cleaning, at: Moment) fails Refusal {
  if @order_refusal(at) is some(reason) { fail reason }
  if @condition is :in_use(_) { fail :in_use }
  if kind is :full and @missed_expiry(at) is some(until) { fail :needs_extended_cleaning(until) }

  @apply(Record { at, vessel: @id, product: @last_product, event: :cleaned(kind) })
}

internal fn Vessel.enter(edit self, batch: BatchId, product: Str, at: Moment) fails Refusal {
  proved require rules.is_new(@history, batch)

  if @check_entry(product, at) is :no(reason) { fail reason }

  proof lemmas.what_is_left(@history, rules.struck_positions(@history))
  @apply(Record { at, vessel: @id, product, event: :entered(batch) })
}

internal fn Vessel.deviate(edit self, batch: BatchId, product: Str, at: Moment, note: Str)
    fails Refusal {
  proved require rules.is_new(@history, batch)
  claim if succeeds {
    (old self).check_entry(product, at) is :no(refusal)
      and @deviations == old @deviations + [Deviation { batch, refusal }]
      and @batch_count == old @batch_count + 1
      and every position: Int { @is_struck(position) == (old self).is_struck(position) }
      and not @is_struck(old @history.size)
  }

  :no(refusal) = @check_entry(product, at) else fail :not_a_deviation
  if refusal is :out_of_order(_) | :in_use { fail refusal }

  proof lemmas.what_is_left(@history, rules.struck_positions(@history))
  report = Report { batch, refusal, note }
  @apply(Record { at, vessel: @id, product, event: :deviated(Box.of(report)) })
}

internal fn Vessel.exit(edit self, batch: BatchId, at: Moment) fails Refusal {
  if @condition != :in_use(batch) { fail :already_exited }
  if @order_refusal(at) is some(reason) { fail reason }

  @apply(Record { at, vessel: @id, product: @last_product, event: :exited(batch) })
}

internal fn Vessel.set_campaign_limit(edit self, product: Str, limit: BatchLimit, at: Moment)
    fails Refusal {
  if @order_refusal(at) is some(reason) { fail reason }

  @apply(Record { at, vessel: @id, product, event: :reuse_allowed(limit) })
}

internal fn Vessel.change_holds(edit self, holds: HoldTimes, at: Moment, note: Str) fails Refusal {
  if @last_work_or_change_at is some(latest) and at < latest { fail :out_of_order(latest) }

  change = HoldChange { holds, note }
  @apply(Record { at, vessel: @id, product: none, event: :holds_changed(Box.of(change)) })
}

// Returns what the struck record said.
internal fn Vessel.strike(edit self, position: Int, at: Moment, note: Str) -> Event fails Refusal {
  claim match rules.strike_refusal(old @history, position) {
    none => succeeds
    some(reason) => fails reason
  }

  claim if fails { identical(self, old self) }
  claim @id == old @id and @name == old @name and @original_holds == old @original_holds
  claim every product: Text {
    rules.is_opt_in_for(old @history, position, product)
      or rules.has_same_limits(rules.standing(@history), rules.standing(old @history), product)
  }

  claim if succeeds {
    @history.last() is some(added)
      and @history == old @history + [added]
      and added.at == at
      and added.event is :struck(details)
      and details.position == position
      and details.note == note
      and every other: Int {
        @is_struck(other) == (other == position or (old self).is_struck(other))
      }
      and not @is_struck(old @history.size)
      and not (old self).is_struck(position)
  }

  claim if succeeds {
    result == (old @history)[position].event and match result {
      :entered(batch) | :deviated(Report { batch, .. }) =>
        old @condition == :in_use(batch) and @condition is not :in_use(_)
      :exited(batch) => old @condition is not :in_use(_) and @condition == :in_use(batch)
      else => every batch: BatchId {
        (@condition == :in_use(batch)) == (old @condition == :in_use(batch))
      }
    }
  }

  // No other standing record says the same of that batch.
  claim if succeeds {
    every other, record in old @history {
      other == position or (old self).is_struck(other) or match result {
        :entered(batch) | :deviated(Report { batch, .. }) => rules.entered_batch(record) != batch
        :exited(batch) => record.event != :exited(batch)
        else => true
      }
    }
  }

  event = @history.get(position)?.event else fail :unknown_record
  if event is :struck(_) { fail :cannot_strike }
  if @is_struck(position) { fail :already_struck }
  if event is :entered(_) | :deviated(_) | :exited(_) and @has_work_or_change_after(position) {
    fail :not_latest
  }

  proof lemmas.strike_leaves_the_rest(@history, rules.struck_positions(@history), position)
  spec struck = rules.struck_positions(@history) + [position]
  proof lemmas.what_is_left(@history, struck)
  proof lemmas.occupant_has_not_left(rules.leaving_out(@history, struck))
  replayed = @replay_without(position)
  @struck.add(position)
  strike = Strike { position, note }
  @history.push(Record { at, vessel: @id, product: none, event: :struck(Box.of(strike)) })
  self = Vessel {
    ..replayed,
    history: replace(edit @history, []),
    struck: replace(edit @struck, Set()),
  }

  event
}

fn Vessel.has_work_or_change_after(self, position: Size) -> Bool {
  claim result == not rules.is_latest(@history, rules.struck_positions(@history), position)

  for later in position + 1..@history.size {
    if is_work_or_change(@history[later].event) and not @is_struck(later) { return true }
  }

  false
}

// Returns the vessel as it would be if it had only ever had its other standing records. They're
// judged in the order they were made, so each only sees the opt-ins and the changes of hold times
// that were made before it, and were due by its time.
fn Vessel.replay_without(self, left_out: Size) -> Vessel {
  spec struck = rules.struck_positions(@history) + [Int(left_out)]

  proved require rules.is_possible(rules.leaving_out(@history, struck))
  claim result.id == @id and result.name == @name and result.original_holds == @original_holds
  claim rules.standing(result.history) == rules.leaving_out(@history, struck)

  var replayed = Vessel {
    id: @id,
    name: @name,
    original_holds: @original_holds,
    holds: @original_holds,
    clean_time: HoldSchedule.new(@original_holds.clean),
    dirty_time: HoldSchedule.new(@original_holds.dirty),
  }

  for position, record in @history {
    invariant replayed.id == @id
      and replayed.name == @name
      and replayed.original_holds == @original_holds
    invariant rules.standing(replayed.history) == rules.leaving_out(@history[..position], struck)

    proof lemmas.start_is_possible(@history, struck, position + 1)

    if position == left_out or @is_struck(position) or record.event is :struck(_) { continue }
    replayed.apply(record, replayed.exposed_refusal(record))
  }

  replayed
}

// Returns why this record would be refused, if it's an ordinary entry that the rules don't allow.
fn Vessel.exposed_refusal(self, record: Record) -> Refusal? {
  if record.event is not :entered(_) { return none }
  if @check_entry(try record.product, record.at) is :no(reason) { reason } else { none }
}

// Adds a record to the history, and brings the summary up to date. `exposed` is only for an entry
// that has lost its yes to a strike.
fn Vessel.apply(edit self, take record: Record, exposed: Refusal? = none) {
  spec earlier = rules.standing(old @history)

  proved require record.vessel == @id and rules.can_follow(rules.standing(@history), record)
  proved require exposed == @exposed_refusal(record)
  claim @history == old @history + [record] and rules.standing(@history) == earlier + [record]
  claim rules.struck_positions(@history) == rules.struck_positions(old @history)
  claim identical(@struck, old @struck) and not @struck.has(old @history.size)

  spec start = @last_work_at else record.at
  proof lemmas.ended_hold_stays_ended(@original_holds, earlier, :dirty, start, record.at)
  match record.event {
    // A cleaning that a strike has made late cleans nothing.
    :cleaned(kind) => if kind is :full and @missed_expiry(record.at) is some(until) {
      @kept_expiry = until
    } else {
      @kept_expiry = none
      @condition = :clean(@clean_time.expiry(record.at, end_of_time))
      @batch_count = 0
      @is_tainted = false
    }
    :entered(batch) | :deviated(Report { batch, .. }) => {
      @kept_expiry = @missed_expiry(record.at)
      @condition = :in_use(batch)
      @last_product = record.product
      @batch_count += 1
    }
    :exited(_) => @condition = :dirty(@kept_expiry else @dirty_time.expiry(record.at, end_of_time))
    :reuse_allowed(limit) => if record.product is some(product) {
      @campaign_limits.get_or_insert(product, LimitSchedule.new()).set(limit, record.at)
    }
    :struck(_) => {}
    :holds_changed(change) => {
      @condition = @condition_under(change.holds, record.at)
      @holds = change.holds
      @clean_time.set(change.holds.clean, record.at)
      @dirty_time.set(change.holds.dirty, record.at)
    }
  }

  if deviation_in(record.event, exposed) is some(deviation) {
    @deviations.push(deviation)
    @is_tainted = true
  }

  if is_work(record.event) { @last_work_at = record.at }
  if is_work_or_change(record.event) {
    @last_work_or_change_at = max(@last_work_or_change_at else record.at, record.at)
  }

  @history.push(record)
}

// Returns the condition after the hold times are changed at this time. A hold that has already run
// out keeps its expiry, or a longer time would spare an overdue vessel its extended cleaning.
fn Vessel.condition_under(self, holds: HoldTimes, at: Moment) -> Condition {
  start = @last_work_at else return @condition
  match @condition {
    :clean(until) if at <= until => :clean(start + holds.clean)
    :dirty(until) if at <= until => :dirty(start + holds.dirty)
    else => @condition
  }
}

// Returns the condition without the changes of hold times that are dated after this time.
fn Vessel.condition_at(self, at: Moment) -> Condition {
  claim result == rules.condition(@original_holds, rules.standing(@history), at)

  start = @last_work_at else return @condition
  match @condition {
    :clean(_) => :clean(@clean_time.expiry(start, at))
    :dirty(_) => :dirty(@kept_expiry else @dirty_time.expiry(start, at))
    :never_cleaned | :in_use(_) => @condition
  }
}

fn deviation_in(event: Event, exposed: Refusal?) -> Deviation? {
  match event {
    :deviated(report) => Deviation { batch: report.batch, refusal: report.refusal }
    :entered(batch) => Deviation { batch, refusal: try exposed }
    :cleaned(_) | :exited(_) | :reuse_allowed(_) | :struck(_) | :holds_changed(_) => none
  }
}

// Work is what happens to the vessel itself, so nothing can then be dated before it.
fn is_work(event: Event) -> Bool {
  match event {
    :cleaned(_) | :entered(_) | :deviated(_) | :exited(_) => true
    :reuse_allowed(_) | :struck(_) | :holds_changed(_) => false
  }
}

fn is_work_or_change(event: Event) -> Bool { is_work(event) or event is :holds_changed(_) }

// Returns when the dirty-hold time ended, if the vessel is overdue at this time.
fn Vessel.missed_expiry(self, at: Moment) -> Moment? {
  if @condition_at(at) is :dirty(until) and at > until { until } else { none }
}

// The condition only describes the vessel from its latest cleaning, entry or exit on, so an earlier
// time can't be judged by it.
fn Vessel.order_refusal(self, at: Moment) -> Refusal? {
  latest = try @last_work_at
  if at < latest { :out_of_order(latest) } else { none }
}
