// Estimates how long permits take, counting unfinished applications so that slow cases don't vanish
// from the figures.

pub module

import ./src/holds

pub type Hold = holds.Hold
