// Striking a wrong record, after which the vessel goes by the records that still stand.

part of vessel

// Returns what the struck record said.
internal fn Vessel.strike(edit self, position: Int, at: Moment, note: Str) -> Event fails Refusal {
  claim match rules.strike_refusal(old @history, position) {
    none => succeeds
    some(reason) => fails reason
  }

  claim if fails { identical(self, old self) }
  claim @id == old @id and @name == old @name and @original_holds == old @original_holds
  claim every product: Text {
    rules.is_opt_in_for(old @history, position, product)
      or rules.has_same_limits(rules.standing(@history), rules.standing(old @history), product)
  }

  claim if succeeds {
    @history.last() is some(added)
      and @history == old @history + [added]
      and added.at == at
      and added.event is :struck(details)
      and details.position == position
      and details.note == note
      and every other: Int {
        @is_struck(other) == (other == position or (old self).is_struck(other))
      }
      and not @is_struck(old @history.size)
      and not (old self).is_struck(position)
  }

  claim if succeeds {
    result == (old @history)[position].event and match result {
      :entered(batch) | :deviated(Report { batch, .. }) =>
        old @condition == :in_use(batch) and @condition is not :in_use(_)
      :exited(batch) => old @condition is not :in_use(_) and @condition == :in_use(batch)
      else => every batch: BatchId {
        (@condition == :in_use(batch)) == (old @condition == :in_use(batch))
      }
    }
  }

  // No other standing record says the same of that batch.
  claim if succeeds {
    every other, record in old @history {
      other == position or (old self).is_struck(other) or match result {
        :entered(batch) | :deviated(Report { batch, .. }) => rules.entered_batch(record) != batch
        :exited(batch) => record.event != :exited(batch)
        else => true
      }
    }
  }

  event = @history.get(position)?.event else fail :unknown_record
  if event is :struck(_) { fail :cannot_strike }
  if @is_struck(position) { fail :already_struck }
  if event is :entered(_) | :deviated(_) | :exited(_) and @has_work_or_change_after(position) {
    fail :not_latest
  }

  proof lemmas.strike_leaves_the_rest(@history, rules.struck_positions(@history), position)
  spec struck = rules.struck_positions(@history) + [position]
  proof lemmas.what_is_left(@history, struck)
  proof lemmas.occupant_has_not_left(rules.leaving_out(@history, struck))

  // The replay has the right summary, but only the standing records. So it's given the whole
  // history, which is swapped in so as not to copy it.
  var replayed = @replay_without(position)
  swap(edit replayed.history, edit @history)
  swap(edit replayed.struck, edit @struck)
  strike = Strike { position, note }
  replayed.history.push(Record { at, vessel: @id, product: none, event: :struck(Box.of(strike)) })
  replayed.struck.add(position)
  self = replayed
  event
}

fn Vessel.has_work_or_change_after(self, position: Size) -> Bool {
  claim result == not rules.is_latest(@history, rules.struck_positions(@history), position)

  for later in position + 1..@history.size {
    if is_work_or_change(@history[later].event) and not @is_struck(later) { return true }
  }

  false
}

fn is_work_or_change(event: Event) -> Bool {
  match event {
    :cleaned(_) | :entered(_) | :deviated(_) | :exited(_) | :holds_changed(_) => true
    :reuse_allowed(_) | :struck(_) => false
  }
}

// Returns the vessel as it would be if it had only ever had its other standing records. They're
// judged in the order they were made, so each only sees the opt-ins and the changes of hold times
// that were made before it, and were due by its time.
fn Vessel.replay_without(self, left_out: Size) -> Vessel {
  spec struck = rules.struck_positions(@history) + [Int(left_out)]

  proved require rules.is_possible(rules.leaving_out(@history, struck))
  claim result.id == @id and result.name == @name and result.original_holds == @original_holds
  claim rules.standing(result.history) == rules.leaving_out(@history, struck)

  var replayed = blank_vessel(@id, @name, @original_holds)
  for position, record in @history {
    invariant replayed.id == @id
      and replayed.name == @name
      and replayed.original_holds == @original_holds
    invariant rules.standing(replayed.history) == rules.leaving_out(@history[..position], struck)

    proof lemmas.start_is_possible(@history, struck, position + 1)

    if position == left_out or @is_struck(position) or record.event is :struck(_) { continue }
    replayed.replay(record)
  }

  replayed
}

// Adds a record that has already been accepted once, and judges it again if it's an entry.
fn Vessel.replay(edit self, record: Record) {
  proved require record.vessel == @id and rules.can_follow(rules.standing(@history), record)
  claim rules.standing(@history) == rules.standing(old @history) + [record]

  at = record.at
  match record.event {
    :cleaned(kind) => @apply_cleaning(kind, at)
    :entered(batch) => {
      product = record.product else panic("an entry has a product")
      match @check_entry(product, at) {
        :yes => @apply_entry(batch, product, at)
        :no(refusal) => @apply_deviation(record, Deviation { batch, refusal })
      }
    }
    :deviated(Report { batch, refusal, .. }) =>
      @apply_deviation(record, Deviation { batch, refusal })
    :exited(batch) => @apply_exit(batch, at)
    :reuse_allowed(limit) => {
      product = record.product else panic("an opt-in has a product")
      @apply_opt_in(product, limit, at)
    }
    :holds_changed(HoldChange { holds, note }) => @apply_change(HoldChange { holds, note }, at)
    :struck(_) => panic("a strike isn't replayed")
  }
}
