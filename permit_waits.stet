// Estimates how long permits take, counting unfinished applications so that slow cases don't vanish
// from the figures.

pub module

import ./src/curve
import ./src/history
import ./src/holds
import ./src/steps
import ./src/tally
import ./src/wait

pub type Application = history.Application
pub type Outcome = history.Outcome
pub type Hold = holds.Hold
pub type Problem = history.Problem
pub type Age = wait.Age
pub type Wait = wait.Wait
pub type Tally = tally.Tally
pub type Curve = curve.Curve
pub type Percent = steps.Percent
