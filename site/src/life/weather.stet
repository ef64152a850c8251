// The monsoon. Its cycle isn't a whole number of days, so it comes at a different hour each time.
const cycle = 1750
const start = 1360
pub const length = 170

// How many ticks ago the latest rain began. Before the first one, it's longer than any rain lasts.
pub fn since_rain_began(tick: Int) -> Int { (tick - start).floor_mod(cycle) }

pub fn is_raining(tick: Size) -> Bool { since_rain_began(tick) < length }

expect [0, 1359, 1360, 1529, 1530, 3110].map(is_raining) == [false, false, true, true, false, true]
