// What water costs. Money is whole cents.

// Cents for each 1,000 liters.
pub type Rate = Int where 1 <= it <= 1_000_000
