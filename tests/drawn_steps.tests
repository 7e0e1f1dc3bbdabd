// Compares the ledger with the slow model on drawn steps. Steps that are wholly random seldom get
// far, so all but one of these tests steer them toward a subject. The model judges every record
// again at each step, so some limit their lists, to stay quick.
import cleanhold { Cleaning }
import ./calls { Back, Hours, Lead, Limit, Product }
import ./comparison { Step, Wait, compare }
import ./model { original_hours }

test "the ledger agrees with the model" (steps: List<Step>) { compare(steps) }

// This gets far into a campaign.
test "the ledger agrees with the model in a campaign" (limit: Limit, runs: List<(Wait, Step?)>) {
  var steps: List<Step> = [
    Step { place: :mixer, wait: 0, action: :allow(:aspirin, limit, 0) },
    Step { place: :mixer, wait: 0, action: :clean(:full) },
  ]

  for (wait, interruption) in runs {
    steps.push(Step { place: :mixer, wait, action: :enter(:aspirin) })
    steps.push(Step { place: :mixer, wait: 1, action: :exit })
    if interruption is some(step) { steps.push(step) }
  }

  compare(steps)
}

// This has several opt-ins for one product waiting at once.
test "the ledger agrees with the model as opt-ins come due" (
  runs: List<(Wait, Limit, Lead, Bool)>,
) {
  var steps: List<Step> = [Step { place: :dryer, wait: 0, action: :clean(:full) }]
  for (wait, limit, lead, has_batch) in runs {
    steps.push(Step { place: :dryer, wait: 0, action: :allow(:aspirin, limit, lead) })
    if not has_batch { continue }

    steps.push(Step { place: :dryer, wait, action: :enter(:aspirin) })
    steps.push(Step { place: :dryer, wait: 0, action: :exit })
    if wait > original_hours(:dryer).dirty {
      steps.push(Step { place: :dryer, wait, action: :clean(:extended) })
    }
  }

  compare(steps)
}

type Runs = List<(Wait, Product, Cleaning?, Back?)> where it.size <= 32

// This strikes cleanings that several batches have relied on.
test "the ledger agrees with the model as records are struck" (limit: Limit, runs: Runs) {
  var steps: List<Step> = [Step { place: :dryer, wait: 0, action: :allow(:aspirin, limit, 0) }]
  for (wait, product, cleaning, strike) in runs {
    if cleaning is some(kind) {
      steps.push(Step { place: :dryer, wait: 1, action: :clean(kind) })
    }

    // The ledger accepts at most one of these two.
    steps.push(Step { place: :dryer, wait, action: :enter(product) })
    steps.push(Step { place: :dryer, wait, action: :deviate(product) })
    steps.push(Step { place: :dryer, wait: 1, action: :exit })
    if strike is some(back) {
      steps.push(Step { place: :dryer, wait: 0, action: :strike(back) })
    }
  }

  compare(steps)
}

type Campaign = List<((Limit, Lead)?, Bool, Back?)> where it.size <= 16

// This strikes opt-ins that replaced others, or that batches have relied on.
test "the ledger agrees with the model as opt-ins are struck" (campaign: Campaign) {
  var steps: List<Step> = [Step { place: :mixer, wait: 0, action: :clean(:full) }]
  for (opt_in, has_cleaning, strike) in campaign {
    if opt_in is some((limit, lead)) {
      steps.push(Step { place: :mixer, wait: 0, action: :allow(:aspirin, limit, lead / 3) })
    }

    steps.push(Step { place: :mixer, wait: 1, action: :enter(:aspirin) })
    steps.push(Step { place: :mixer, wait: 0, action: :exit })
    if has_cleaning {
      steps.push(Step { place: :mixer, wait: 0, action: :clean(:extended) })
    }

    if strike is some(back) {
      steps.push(Step { place: :mixer, wait: 0, action: :strike(back) })
    }
  }

  compare(steps)
}

type Rounds = List<(Cleaning, Change?, Change?, Change?, Back?)> where it.size <= 16
type Change = (Wait, Hours)

// This changes the hold times of a vessel that's clean, then in use and then dirty.
test "the ledger agrees with the model as hold times change" (limit: Limit, rounds: Rounds) {
  var steps: List<Step> = [Step { place: :mixer, wait: 0, action: :allow(:aspirin, limit, 0) }]
  for (kind, while_clean, while_in_use, while_dirty, strike) in rounds {
    steps.push(Step { place: :mixer, wait: 1, action: :clean(kind) })
    push_change(edit steps, while_clean)
    steps.push(Step { place: :mixer, wait: 1, action: :enter(:aspirin) })
    steps.push(Step { place: :mixer, wait: 0, action: :deviate(:aspirin) })
    push_change(edit steps, while_in_use)
    steps.push(Step { place: :mixer, wait: 1, action: :exit })
    push_change(edit steps, while_dirty)
    if strike is some(back) {
      steps.push(Step { place: :mixer, wait: 0, action: :strike(back) })
    }
  }

  compare(steps)
}

fn push_change(edit steps: List<Step>, change: Change?) {
  (wait, hours) = change else return
  steps.push(Step { place: :mixer, wait, action: :change(hours, 0) })
}

type Plan = List<(Lead, Hours)> where it.size <= 3
type Shifts = List<(Plan, Cleaning?, Wait, Back?)> where it.size <= 12

// This works in a vessel that has several changes waiting.
test "the ledger agrees with the model as changes come due" (limit: Limit, shifts: Shifts) {
  var steps: List<Step> = [Step { place: :mixer, wait: 0, action: :allow(:aspirin, limit, 0) }]
  for (plan, cleaning, wait, strike) in shifts {
    for (lead, hours) in plan.sorted_by(change => change.0) {
      steps.push(Step { place: :mixer, wait: 0, action: :change(hours, lead) })
    }

    if cleaning is some(kind) {
      steps.push(Step { place: :mixer, wait: 1, action: :clean(kind) })
    }

    steps.push(Step { place: :mixer, wait, action: :enter(:aspirin) })
    steps.push(Step { place: :mixer, wait, action: :deviate(:aspirin) })
    steps.push(Step { place: :mixer, wait: 1, action: :exit })
    if strike is some(back) {
      steps.push(Step { place: :mixer, wait: 0, action: :strike(back) })
    }
  }

  compare(steps)
}
