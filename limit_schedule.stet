// One product's campaign limit in one vessel, as it changes over time.

import ./vessel { BatchLimit }

data Step { from: Moment, limit: BatchLimit }

// Each step holds until the next one. An opt-in that has been wholly replaced isn't kept, which
// leaves the steps in order of both their dates and their calls. A strike builds them afresh.
internal type LimitSchedule { steps: List<Step> = [] }
  claim every later in 0..@steps.size {
    every earlier in 0..later { @steps[earlier].from < @steps[later].from }
  }

internal fn LimitSchedule.new() -> LimitSchedule { LimitSchedule {} }

// Returns none before the first step.
internal fn LimitSchedule.limit_at(self, at: Moment) -> BatchLimit? {
  started = @steps.partition_point(step => step.from <= at)
  @steps[..started].last()?.limit
}

internal fn LimitSchedule.final_limit(self) -> BatchLimit? { @steps.last()?.limit }

// Sets the limit from this time on, in place of any step that starts then or later.
internal fn LimitSchedule.set(edit self, limit: BatchLimit, from: Moment) {
  claim @final_limit() == limit
  claim every at: Moment {
    @limit_at(at) == if from <= at { limit } else { (old self).limit_at(at) }
  }

  @steps.truncate(@steps.partition_point(step => step.from < from))
  @steps.push(Step { from, limit })
}
