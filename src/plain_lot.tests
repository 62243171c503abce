// The plain farm's lots, written from the rules in NOTES.md. Like the rest of that farm, they share
// no logic with the server.
import ../share/inputs { Count }
import ./plain_farm { Offset, Person }

// A harvest is of 500 and a landing of 480, so these often use up a lot exactly.
pub table Amount | count: Count {
  one            | 1
  few            | 20
  many           | 200
  rest_of_480    | 280
  rest_of_500    | 300
}

// A `pick` is one of the lot's deliveries, counting round. No amount means 0.
pub type LotStep =
  | deliver(amount: Amount, ago: Offset)
  | strike_out(pick: u8)
  | answer(pick: u8, recovered: Amount?)
  | close(recovered: Amount?)
  | clear

pub type Status = open | closed(recovered: Int, missing: Int) | cleared

// What the test compares of a lot. `answers` has the latest for each delivery.
pub data RecallFace { cause_count: Int, answers: List<Int?>, status: Status }
pub data LotFace { undelivered: Int, recalls: List<RecallFace> }

data Delivery { count: Int, is_struck: Bool = false }

data Recall {
  causes: List<Text> = [],
  answers: Map<Int, Int> = Map(),
  status: Status = :open,
  doubted: List<Text> = [],  // the causes whose clearing no longer counts
}

pub data PlainLot {
  requester: Person,
  day: Int,
  landed: Int,
  deliveries: List<Delivery> = [],
  recalls: List<Recall> = [],
  entry_changes: Int = 0,  // to the dryings and closures that its open recall gave
}

fn PlainLot.status(self) -> Status? { @recalls.last()?.status }

fn PlainLot.undelivered(self) -> Int {
  @landed - @deliveries.filter(it => not it.is_struck).sum(it => it.count)
}

pub fn PlainLot.position(self, pick: u8) -> Int { Int(pick) % max(@deliveries.size, 1) }

// `cause` is any name that no other cause has.
pub fn PlainLot.recall_for(edit self, cause: Text) {
  if @status() is some(:closed(_, _)) { return }
  if @recalls.any(it => it.causes.has(cause) and not it.doubted.has(cause)) { return }
  if @status() is not some(:open) { @recalls.push(Recall {}) }
  @recalls[@recalls.size - 1].causes.push(cause)
}

pub fn PlainLot.doubt_clearing(edit self, cause: Text) {
  for edit recall in @recalls {
    if recall.status is :cleared and recall.causes.has(cause) { recall.doubted.push(cause) }
  }
}

pub fn PlainLot.open_causes(self) -> List<Text> {
  if @status() is some(:open) { @recalls[@recalls.size - 1].causes } else { [] }
}

pub fn PlainLot.times_recalled(self, cause: Text) -> Int {
  @recalls.count(it => it.causes.has(cause))
}

// Takes the step and returns true, or returns false if it should be refused. `seen` is the lot as
// it was on the person's screen.
pub fn PlainLot.apply(edit self, by: Person, step: LotStep, today: Int, seen: PlainLot) -> Bool {
  if @status() is some(:closed(_, _)) { return false }
  (is_open, latest) = (@status() is some(:open), @recalls.size - 1)
  may_end = is_open and by is :mara and by != @requester and self == seen
  match step {
    :deliver(amount, ago) => {
      may_deliver = by is :mara or (not is_open and (by is :lena or by == @requester))
      if not (may_deliver and @day <= today - ago <= today and amount.count <= @undelivered()) {
        return false
      }

      @deliveries.push(Delivery { count: amount.count })
    }
    :strike_out(pick) => {
      at = seen.position(pick)
      may_strike = by is :mara or (by is :lena and not is_open)
      if not may_strike or @deliveries.get(at)?.is_struck != false { return false }
      @deliveries[at].is_struck = true
    }
    :answer(pick, amount) => {
      (at, recovered) = (seen.position(pick), Int(amount?.count else 0))
      delivery = copy @deliveries.get(at) else return false
      if not is_open or by is :sam or delivery.is_struck or recovered > delivery.count {
        return false
      }

      @recalls[latest].answers[at] = recovered
    }
    :close(amount) => {
      var recovered = Int(amount?.count else 0)
      if not may_end or recovered > @undelivered() { return false }
      for at, delivery in @deliveries {
        if not delivery.is_struck {
          recovered += @recalls[latest].answers.get(at) else return false
        }
      }

      @recalls[latest].status = :closed(recovered, @landed - recovered)
    }
    :clear => {
      if not may_end { return false }
      @recalls[latest].status = :cleared
    }
  }

  true
}

pub fn PlainLot.face(self) -> LotFace {
  LotFace {
    undelivered: @undelivered(),
    recalls: @recalls.map(recall => RecallFace {
      cause_count: recall.causes.size,
      answers: List.filled_by(@deliveries.size, at => recall.answers.get(at)),
      status: recall.status,
    }),
  }
}
