// Where a vessel is in its cycle of cleaning and use, and when its hold ends.

import ./hold_schedule { HoldSchedule }
import ./vessel { BatchId, Cleaning, Condition, HoldTimes }

// Every change of hold times is due by then, since a sum of times is clamped to its range.
internal const end_of_time = Moment.epoch() + Duration.from_ms(Int.max_value())

type Stage = never_cleaned | clean | in_use(BatchId) | dirty

// The end of a running hold isn't stored, since it depends on which changes of hold times are due.
// `condition_at` is the one place that works it out.
internal type Cycle {
  stage: Stage = :never_cleaned,
  // The time of the latest work, which is a cleaning, an entry, a deviation or an exit. If a hold
  // is running, that's when it started.
  internal readonly last_work_at: Moment? = none,
  last_change_at: Moment? = none,
  // A dirty-hold expiry that an entry or a full cleaning came too late for. It takes the place of
  // any later one, until an extended cleaning.
  internal readonly kept_expiry: Moment? = none,
  internal readonly clean_time: HoldSchedule,
  internal readonly dirty_time: HoldSchedule,
}

internal fn Cycle.new(holds: HoldTimes) -> Cycle {
  Cycle { clean_time: HoldSchedule.new(holds.clean), dirty_time: HoldSchedule.new(holds.dirty) }
}

// Returns the condition without the changes of hold times that are dated after this time.
internal fn Cycle.condition_at(self, at: Moment) -> Condition {
  start = @last_work_at else return :never_cleaned
  match @stage {
    :never_cleaned => :never_cleaned
    :clean => :clean(@clean_time.expiry(start, at))
    :in_use(batch) => :in_use(batch)
    :dirty => :dirty(@kept_expiry else @dirty_time.expiry(start, at))
  }
}

// Returns the condition after all the changes of hold times, even those that are dated ahead.
internal fn Cycle.final_condition(self) -> Condition { @condition_at(end_of_time) }

// Returns when the dirty-hold time ended, if the vessel is overdue at this time.
internal fn Cycle.missed_expiry(self, at: Moment) -> Moment? {
  if @stage is not :dirty { return none }
  if @condition_at(at) is :dirty(until) and at > until { until } else { none }
}

internal fn Cycle.last_work_or_change_at(self) -> Moment? {
  change = @last_change_at else return @last_work_at
  max(change, @last_work_at else change)
}

// Returns false for a full cleaning that a strike has made late, which cleans nothing.
internal fn Cycle.clean(edit self, kind: Cleaning, at: Moment) -> Bool {
  @kept_expiry = if kind is :full { @missed_expiry(at) } else { none }
  @last_work_at = at
  if @kept_expiry is not none { return false }

  @stage = :clean
  true
}

internal fn Cycle.enter(edit self, batch: BatchId, at: Moment) {
  @kept_expiry = @missed_expiry(at)
  @last_work_at = at
  @stage = :in_use(batch)
}

internal fn Cycle.exit(edit self, at: Moment) {
  @last_work_at = at
  @stage = :dirty
}

// Returns false if the change can't have moved the end of the vessel's hold.
internal fn Cycle.change_holds(edit self, holds: HoldTimes, at: Moment) -> Bool {
  proved require @clean_time.is_due_by(at) and @dirty_time.is_due_by(at)

  @last_change_at = at
  @clean_time.set(holds.clean, at)
  @dirty_time.set(holds.dirty, at)

  start = @last_work_at else return false
  match @stage {
    :clean => @clean_time.last_step_reaches(start)
    :dirty => @dirty_time.last_step_reaches(start)
    :never_cleaned | :in_use(_) => false
  }
}
