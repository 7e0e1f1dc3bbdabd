// How each kind of record adds to a vessel's history, and brings its summary up to date. These
// refuse nothing, since a call has already been checked, and a strike's replay mustn't be refused.
//
// Vessel's claims have to hold whenever it's passed to a function, so each of these makes its whole
// change, and they can't share a method for the lines that they have in common.

part of vessel

fn Vessel.apply_cleaning(edit self, kind: Cleaning, at: Moment) {
  proved require rules.may_clean(@original_holds, rules.standing(@history), :extended, at)

  if @cycle.clean(kind, at) {
    @batch_count = 0
    @is_tainted = false
  }

  @condition = @cycle.final_condition()
  @history.push(Record { at, vessel: @id, product: @last_product, event: :cleaned(kind) })
}

fn Vessel.apply_entry(edit self, batch: BatchId, product: Str, at: Moment) {
  proved require rules.may_enter(@original_holds, rules.standing(@history), product, at)
  proved require rules.is_new(rules.standing(@history), batch)

  @cycle.enter(batch, at)
  @condition = @cycle.final_condition()
  @last_product = product
  @batch_count += 1
  @history.push(Record { at, vessel: @id, product, event: :entered(batch) })
}

// The record is a deviation, or an entry that has lost its yes to a strike.
fn Vessel.apply_deviation(edit self, take record: Record, deviation: Deviation) {
  proved require record.vessel == @id and rules.can_follow(rules.standing(@history), record)
  proved require rules.is_deviation(@original_holds, rules.standing(@history), record)
  proved require rules.describes(@original_holds, rules.standing(@history), record, deviation)

  @cycle.enter(deviation.batch, record.at)
  @condition = @cycle.final_condition()
  @last_product = record.product
  @batch_count += 1
  @deviations.push(deviation)
  @is_tainted = true
  @history.push(record)
}

fn Vessel.apply_exit(edit self, batch: BatchId, at: Moment) {
  proved require rules.may_exit(rules.standing(@history), batch, at)

  @cycle.exit(at)
  @condition = @cycle.final_condition()
  @history.push(Record { at, vessel: @id, product: @last_product, event: :exited(batch) })
}

fn Vessel.apply_opt_in(edit self, product: Str, limit: BatchLimit, at: Moment) {
  proved require rules.is_in_order(rules.standing(@history), at)

  @campaign_limits.get_or_insert(product, LimitSchedule.new()).set(limit, at)
  @history.push(Record { at, vessel: @id, product, event: :reuse_allowed(limit) })
}

fn Vessel.apply_change(edit self, take change: HoldChange, at: Moment) {
  proved require rules.may_change(rules.standing(@history), at)

  // Finding the end of a hold that has run out takes a search, which this saves.
  if @cycle.change_holds(change.holds, at) { @condition = @cycle.final_condition() }
  @holds = change.holds
  @history.push(Record { at, vessel: @id, product: none, event: :holds_changed(Box.of(change)) })
}
