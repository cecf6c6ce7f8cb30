// A contractor's statement, and its lines.
import time { Date }
import ./money { Amount }
import ./names { Reference }

// Who did something, and when.
pub data Signature { person: Text, at: Moment }

pub type Status = issued | paid(Signature, Reference)

// Only its status ever changes.
pub data Statement {
  contractor: Text,
  number: Int,
  through: Date,
  total: Amount,
  line_count: Int,
  issued: Signature,
  status: Status,
}

// Its key is the statement's id and the stop's. Stops' ids are in the order they were planned.
pub data Line { amount: Amount }
