// The rules in SPEC.md, stated over a vessel's history alone. Only claims use them. They share no
// code with the decisions in vessel.stet, so that one slip can't change both.

import ./vessel { BatchId, BatchLimit, Cleaning, HoldTimes, Record, Refusal }

internal spec fn may_enter(holds: HoldTimes, history: [Record], product: Str, at: Moment) -> Bool {
  last = last_work(history) else return false
  is_in_order(history, at) and match last.event {
    :cleaned(_) => at - last.at <= holds.clean
    :exited(_) => at - last.at <= holds.dirty and continues_campaign(history, product, at)
    :entered(_) | :deviated(_) | :reuse_allowed(_) | :struck(_) => false
  }
}

spec fn continues_campaign(history: [Record], product: Str, at: Moment) -> Bool {
  last_contents(history) == product
    and allowed_limit(history, product, at) is some(limit)
    and entries_since_cleaning(history) + 1 <= limit
}

// Whether a reason for refusing an entry tells the operator the truth. In particular, it never asks
// for a plain cleaning when only an extended one will do.
internal spec fn explains_refusal(
  holds: HoldTimes,
  history: [Record],
  product: Str,
  at: Moment,
  reason: Refusal,
) -> Bool {
  if not is_in_order(history, at) { return quotes_last_work(history, reason) }

  last = last_work(history) else return reason is :never_cleaned
  is_freshly_dirty = last.event is :exited(_) and at - last.at <= holds.dirty
  limit_in_force = if last_contents(history) == product {
    allowed_limit(history, product, at)
  } else {
    none
  }

  match reason {
    :in_use => last.event is :entered(_)
    :clean_hold_expired(until) =>
      last.event is :cleaned(_) and until - last.at == holds.clean and until < at
    :needs_extended_cleaning(until) =>
      last.event is :exited(_) and until - last.at == holds.dirty and until < at
    :needs_cleaning => is_freshly_dirty and limit_in_force is none
    :campaign_limit_reached(limit) =>
      is_freshly_dirty and limit_in_force == limit and entries_since_cleaning(history) >= limit
    else => false
  }
}

internal spec fn may_clean(
  holds: HoldTimes,
  history: [Record],
  kind: Cleaning,
  at: Moment,
) -> Bool {
  last = last_work(history) else return is_in_order(history, at)
  is_in_order(history, at) and match last.event {
    :entered(_) | :deviated(_) => false
    :exited(_) => kind is :extended or at - last.at <= holds.dirty
    :cleaned(_) | :reuse_allowed(_) | :struck(_) => true
  }
}

// Whether a reason for refusing a cleaning tells the operator the truth.
internal spec fn explains_refused_cleaning(
  holds: HoldTimes,
  history: [Record],
  at: Moment,
  reason: Refusal,
) -> Bool {
  if not is_in_order(history, at) { return quotes_last_work(history, reason) }

  last = last_work(history) else return false
  match reason {
    :in_use => last.event is :entered(_)
    :needs_extended_cleaning(until) =>
      last.event is :exited(_) and until - last.at == holds.dirty and until < at
    else => false
  }
}

internal spec fn may_exit(history: [Record], batch: BatchId, at: Moment) -> Bool {
  is_in_order(history, at) and last_work(history) is some(last) and last.event == :entered(batch)
}

// Whether a reason says that a call is out of order, and gives the time that it comes before.
internal spec fn quotes_last_work(history: [Record], reason: Refusal) -> Bool {
  reason is :out_of_order(latest) and last_work(history)?.at == latest
}

internal spec fn is_in_order(history: [Record], at: Moment) -> Bool {
  last = last_work(history) else return true
  last.at <= at
}

// Whether the rules allowed each record, given those before it.
internal spec fn follows_rules(holds: HoldTimes, history: [Record]) -> Bool {
  last = history.last() else return true
  earlier = history[..history.size - 1]
  follows_rules(holds, earlier) and match last.event {
    :cleaned(kind) =>
      may_clean(holds, earlier, kind, last.at) and last.product == last_contents(earlier)
    :entered(_) => last.product is some(product) and may_enter(holds, earlier, product, last.at)
    :exited(batch) => may_exit(earlier, batch, last.at) and last.product == last_contents(earlier)
    :deviated(_) | :reuse_allowed(_) | :struck(_) => is_in_order(earlier, last.at)
  }
}

// The latest cleaning, entry or exit.
internal spec fn last_work(history: [Record]) -> Record? {
  last = try history.last()
  if last.event is :reuse_allowed(_) { last_work(history[..history.size - 1]) } else { last }
}

internal spec fn last_contents(history: [Record]) -> Text? {
  last = try history.last()
  if last.event is :entered(_) { last.product } else { last_contents(history[..history.size - 1]) }
}

internal spec fn entries_since_cleaning(history: [Record]) -> Int {
  claim 0 <= result <= history.size

  last = history.last() else return 0
  if last.event is :cleaned(_) { return 0 }
  entries_since_cleaning(history[..history.size - 1]) + Int(last.event is :entered(_))
}

// Of this product's opt-ins that are dated at or before this time, the limit of the one made last.
internal spec fn allowed_limit(history: [Record], product: Str, at: Moment) -> BatchLimit? {
  last = try history.last()
  if last.event is :reuse_allowed(limit) and last.product == product and last.at <= at {
    return limit
  }

  allowed_limit(history[..history.size - 1], product, at)
}

// The limit of the opt-in for this product that was made last, whatever its date.
internal spec fn newest_limit(history: [Record], product: Str) -> BatchLimit? {
  last = try history.last()
  if last.event is :reuse_allowed(limit) and last.product == product { return limit }
  newest_limit(history[..history.size - 1], product)
}
