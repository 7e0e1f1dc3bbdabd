// What the tests of the ledger share.
import cleanhold { HoldTimes }

pub const holds = HoldTimes { clean: 72h, dirty: 24h }

pub fn hour(n: Int) -> Moment { Moment.epoch() + n * 1h }
