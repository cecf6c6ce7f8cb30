// A contractor's statement, and its lines.
import time { Date }
import ./money { Amount, Rate }
import ./names { Reference }

// Who did something, and when.
pub data Signature { person: Text, at: Moment }

pub type Status = issued | paid(Signature, Reference) | void(Signature)

// Only its status ever changes.
pub data Statement {
  contractor: Text,
  number: Int,
  through: Date,
  total: Amount,
  line_count: Int,
  issued: Signature,
  status: Status,
}

// `is_void` follows the statement, so that an index can leave out the lines that don't count.
// `rate` is the stop's when the line was issued. A line from before rates could be backdated has
// none, and was issued at the rate that its stop was planned with.
pub data Line { amount: Amount, is_void: Bool, rate: Rate? = none }
