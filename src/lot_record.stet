// A lot is what was landed on one release. What became of it is saved apart from the slip, and only
// ever gains things.
import time { Date }
import server/store
import ../share/inputs { Count, SavedName, SavedReason, Recovered }
import ./records { Signature }

pub data Delivery {
  buyer: SavedName,
  count: Count,
  day: Date,
  recorded: Signature,
  struck_out: Signature? = none,
}

// One that's struck out counts for nothing.
pub fn Delivery.counted(self) -> Int {
  if @struck_out is none { @count } else { 0 }
}

// A drying or a closure goes by its id, so it's the same cause when its return or its end is
// recorded.
pub type Cause = stopped_release | drying(id: Text) | closure(id: Text)

// No drying has a closure's id. A stopped release has no entry in the logs.
pub fn Cause.entry_id(self) -> Text? {
  match self {
    :stopped_release => none
    :drying(id) | :closure(id) => id
  }
}

pub data Answer { delivery_id: Int, recovered: Recovered, signature: Signature }

// Both lists have the oldest first.
pub data Recall { causes: List<Cause> = [], answers: List<Answer> = [] }

// A later answer replaces an earlier one.
pub fn Recall.recovered_from(self, delivery_id: Int) -> Recovered? {
  @answers.last_where(it => it.delivery_id == delivery_id)?.recovered
}

fn Recall.entry_ids(self) -> List<Text> { @causes.filter_map(cause => cause.entry_id()) }

pub type Verdict = closed(undelivered_recovered: Recovered) | cleared(reason: SavedReason)
pub data EndedRecall { recall: Recall, verdict: Verdict, signature: Signature }

// Both lists have the oldest first. A delivery's id is its position.
pub data Lot {
  deliveries: List<Delivery> = [],
  ended_recalls: List<EndedRecall> = [],
  open_recall: Recall? = none,
}

// One of a lot's recalls. `ended` is none while it's open.
pub data NumberedRecall { id: Int, recall: read Recall, ended: read EndedRecall? }

// A recall's id is its position here. The open one comes last, so it keeps its id when it ends.
pub fn Lot.recalls(self) -> List<NumberedRecall> {
  var found = List<NumberedRecall>()
  for id, ended in @ended_recalls {
    found.push(NumberedRecall { id, recall: ended.recall, ended })
  }

  if @open_recall is some(recall) {
    found.push(NumberedRecall { id: @open_recall_id(), recall, ended: none })
  }

  found
}

pub fn Lot.open_recall_id(self) -> Int { @ended_recalls.size }

pub fn Lot.is_closed(self) -> Bool { @ended_recalls.any(it => it.verdict is :closed(_)) }
pub fn Lot.delivered(self) -> Int { @deliveries.sum(it => it.counted()) }

pub fn Lot.is_open_for(self, cause: Cause) -> Bool {
  @open_recall is some(recall) and recall.causes.has(cause)
}

pub fn Lot.has_ended_recall_for(self, cause: Cause) -> Bool {
  @ended_recalls.any(it => it.recall.causes.has(cause))
}

// The causes join its open recall, or open a new one.
pub fn Lot.recalled_for(take self, causes: [Cause]) -> Lot {
  var recall = @open_recall.take() else Recall {}
  recall.causes.extend(causes)
  @open_recall = recall
  self
}

pub fn Lot.ended(self, recall: Recall, verdict: Verdict, signature: Signature) -> Lot {
  ended_recalls = @ended_recalls + [EndedRecall { recall, verdict, signature }]
  Lot { ..self, ended_recalls, open_recall: none }
}

// A lot that was never recalled isn't in these.
pub data LotIndexes {
  has_open_recall: store.Index<Bool>,
  open_for: store.Index<Text>,   // each entry that's a cause of its open recall
  ended_for: store.Index<Text>,  // and each that was a cause of one that has ended
}

pub LotIndexes is store.Indexes<Int, Lot> {
  fn add_keys(edit self, _slip_id: Int, lot: Lot) {
    claim every id: Text {
      @open_for.has(id) == ((old @open_for).has(id) or lot.open_recall?.entry_ids().has(id) == true)
    }

    is_open = lot.open_recall is not none
    if is_open or not lot.ended_recalls.is_empty() { @has_open_recall.add(is_open) }
    if lot.open_recall is some(recall) {
      ids = recall.entry_ids()
      for done, id in ids {
        invariant every other: Text {
          @open_for.has(other) == ((old @open_for).has(other) or ids[..done].has(other))
        }

        @open_for.add(id)
      }
    }

    for id in lot.ended_recalls.flat_map(it => it.recall.entry_ids()) { @ended_for.add(id) }
  }
}
