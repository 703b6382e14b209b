// The defaults of the options that both kinds of run take.
import /src/verdicts { Majority, Quorum }
import ./clock { Days }

pub const days: Days = 365
pub const poll_days: Days = 1
pub const quorum: Quorum = 3
pub const majority: Majority = 75
