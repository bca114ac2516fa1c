# permit_waits

A Stet package that estimates how long permits take, counting unfinished applications so that slow cases don't vanish from the figures.
