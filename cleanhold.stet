// A ledger of a plant's vessels, which decides whether a batch may enter one.

pub module

import ./vessel

pub type Cleaning = vessel.Cleaning
pub type Condition = vessel.Condition
pub type HoldTime = vessel.HoldTime
pub type HoldTimes = vessel.HoldTimes
pub type Refusal = vessel.Refusal
pub type Verdict = vessel.Verdict
pub type Vessel = vessel.Vessel
