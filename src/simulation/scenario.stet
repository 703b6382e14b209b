// Everything that decides how a simulation goes. The same scenario always gives the same run.
import cli
import /src/runs/clock { Days }
import /src/runs/defaults
import /src/verdicts { Majority, Quorum }
import ./network { Probability }

// No list can be longer than this.
pub type Count = Int where 1 <= it <= (1 << 56), "must be from 1 to 2^56"

pub data Scenario {
  seed: Int = 1,                         // chooses the run
  days: Days = defaults.days,            // how long to simulate
  libraries: Count = 12,                 // how many libraries there are
  items: Count = 20,                     // how many items they all collect
  blocks: Count = 8,                     // how many blocks an item has
  poll_days: Days = defaults.poll_days,  // days between a library's polls
  sample: Count = 8,                     // how many peers a poll invites at first
  quorum: Quorum = defaults.quorum,      // peers needed for an audit, and to back a repair

  // percentage of the copies compared that's a strong majority
  majority: Majority = defaults.majority,

  curator_days: Days = 30,          // days between the curators' visits
  revised: Probability = 0.25,      // chance that an item has a second edition
  miscataloged: Probability = 0.2,  // chance that a copy of it is cataloged as the first
  decay: Probability = 0.0002,      // chance each day that a block is damaged
  crash: Probability = 0.01,        // average crashes a day of each running library
  loss: Probability = 0.1,          // chance that a message is lost
  repeat: Probability = 0.05,       // chance that a message arrives twice
  delay: Probability = 0.02,        // chance that a message is days late
} where quorum <= sample, "--quorum can't be more than --sample"

pub Scenario is cli.Cli
