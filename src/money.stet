// What water costs. Money is whole cents.
import ./amounts { Liters }

// Cents for each 1,000 liters.
pub type Rate = Int where 1 <= it <= 1_000_000

// Who is paid for a stop, and how much.
pub data Hire { contractor: Text, rate: Rate }

// Water and its price. Both are negative in a line that takes back what was billed.
pub data Amount { liters: Int, cents: Int }

pub fn Amount.minus(self, other: Amount) -> Amount {
  Amount { liters: @liters - other.liters, cents: @cents - other.cents }
}

pub fn total(parts: [Amount]) -> Amount {
  Amount { liters: parts.sum(it => it.liters), cents: parts.sum(it => it.cents) }
}

// To the nearest cent, halves up.
pub fn worth(liters: Liters, rate: Rate) -> Int {
  claim -500 < result * 1000 - liters * rate <= 500

  (liters * rate + 500) / 1000
}

expect [5000, 3333, 4010, 0].map(liters => worth(liters, 8550)) == [42_750, 28_497, 34_286, 0]
expect (worth(499, 1), worth(500, 1), worth(1_000_000, 1_000_000)) == (0, 1, 1_000_000_000)
