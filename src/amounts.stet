// The quantities that the rest of the program counts in. Their limits are far above any real tank
// or truck, and are there so that no sum or product can overflow.

pub const max_liters = 1_000_000
pub const max_daily_use = 10_000_000

pub type Liters = Int where 0 <= it <= max_liters
pub type Capacity = Int where 1 <= it <= max_liters
pub type LitersPerDay = Int where 1 <= it <= max_daily_use
pub type People = Int where 1 <= it <= 100_000

// What a truck can carry.
pub type Load = Int where 1 <= it <= 60_000

// A clinic with a larger reserve would be first in the queue even when it's nearly full.
pub fn max_reserve(capacity: Capacity) -> Liters { capacity * 9 / 10 }
