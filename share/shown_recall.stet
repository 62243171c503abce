// A recall as people see it. These are shared so that the page can call `ShownRecall.version`.
import json { Json }
import time { Date }
import ./marks { Mark }

// `what` is followed by the person's name, as in "Struck out by".
pub data CauseMark { what: Text, by: Mark }

// The first mark is whoever recorded it, and any others are what has been done to it since.
pub data ShownCause { text: Text, marks: List<CauseMark> }

// A tab that was opened before a deploy still reads the old name.
pub ShownCause is Json { marks as "entries" }

pub data ShownDelivery {
  key id: Int,
  buyer: Text,
  count: Int,
  day: Date,
  recorded: Mark,
  struck_out: Mark?,
}

pub data ShownAnswer { recovered: Int, by: Mark }

// The last answer is the one that counts.
pub data RecalledDelivery { delivery: ShownDelivery, answers: List<ShownAnswer> }

// `recovered` and `missing` are of the whole lot.
pub data Tally { undelivered_recovered: Int, recovered: Int, missing: Int }
pub type RecallStatus = open | closed(tally: Tally, by: Mark) | cleared(reason: Text, by: Mark)

// A status without its details. The list of every recall has only this, since working out each
// one's tally and time would slow it down.
pub type RecallStage = open | closed | cleared

pub data ShownRecall {
  slip_id: Int,
  key id: Int,
  causes: List<ShownCause>,
  deliveries: List<RecalledDelivery>,
  undelivered: Int,
  status: RecallStatus,
  revision: Int,
}

// A manager ends the recall that they saw. The whole of a long one wouldn't fit in a request.
pub data RecallVersion { slip_id: Int, id: Int, revision: Int }

pub fn ShownRecall.version(self) -> RecallVersion {
  RecallVersion { slip_id: @slip_id, id: @id, revision: @revision }
}
