// One of a vessel's two hold times, as it changes over time.

import ./vessel { HoldTime }

// A hold that started before `earliest_start` has run out by this step's date, or by an earlier
// step's, so this step doesn't measure it again.
data Step { from: Moment, time: HoldTime, earliest_start: Moment }

fn Step.measures(self, start: Moment, at: Moment) -> Bool {
  @from <= at and @earliest_start <= start
}

// Neither `from` nor `earliest_start` ever goes down, so the steps that measure a hold come first,
// and one search finds the last of them, however many are waiting.
internal type HoldSchedule { original: HoldTime, steps: List<Step> = [] }
  claim every later in 0..@steps.size {
    every earlier in 0..later {
      @steps[earlier].from <= @steps[later].from
        and @steps[earlier].earliest_start <= @steps[later].earliest_start
    }
  }
  claim every i in 0..@steps.size {
    @steps[i].earliest_start
      == if i == 0 {
        @steps[i].from - @original
      } else {
        max(@steps[i - 1].earliest_start, @steps[i].from - @steps[i - 1].time)
      }
  }

internal spec fn HoldSchedule.is_due_by(self, at: Moment?) -> Bool {
  last = @steps.last() else return true
  at is some(date) and last.from <= date
}

internal fn HoldSchedule.new(original: HoldTime) -> HoldSchedule { HoldSchedule { original } }

// Returns the last instant of a hold that began at `start`, leaving out the steps after `at`.
internal fn HoldSchedule.expiry(self, start: Moment, at: Moment) -> Moment {
  // Usually no step is waiting, and that needs no search.
  if @steps.last() is some(last) and last.measures(start, at) { return start + last.time }

  count = @steps.partition_point(step => step.measures(start, at))
  start + (@steps[..count].last()?.time else @original)
}

// Says whether the latest step finds a hold that began at `start` still running.
internal fn HoldSchedule.last_step_reaches(self, start: Moment) -> Bool {
  @steps.last() is some(last) and last.earliest_start <= start
}

// From this date on, the new time measures each hold that's still running then. One that has run
// out keeps its expiry, or a longer time would spare an overdue vessel its extended cleaning.
internal fn HoldSchedule.set(edit self, time: HoldTime, from: Moment) {
  proved require @is_due_by(from)
  claim @is_due_by(from)
  claim every start: Moment {
    every at: Moment {
      @expiry(start, at)
        == if from <= at and from <= (old self).expiry(start, at) {
          start + time
        } else {
          (old self).expiry(start, at)
        }
    }
  }

  claim every start: Moment {
    every at: Moment {
      @last_step_reaches(start) or @expiry(start, at) == (old self).expiry(start, at)
    }
  }

  earliest_start = match @steps.last() {
    none => from - @original
    some(last) => max(last.earliest_start, from - last.time)
  }

  @steps.push(Step { from, time, earliest_start })
}
