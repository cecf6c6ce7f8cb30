// A contractor's statement, and its lines.
import time { Date }
import ./money { Amount }

// Who did something, and when.
pub data Signature { person: Text, at: Moment }

pub data Statement {
  contractor: Text,
  number: Int,
  through: Date,
  total: Amount,
  line_count: Int,
  issued: Signature,
}

// Its key is the statement's id and the stop's. Stops' ids are in the order they were planned.
pub data Line { amount: Amount }
