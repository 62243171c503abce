// A lot is what was landed on one release. What became of it is saved apart from the slip, and only
// ever gains things.
import time { Date }
import ../share/inputs { Count, Name }
import ./records { Signature }

pub data Delivery {
  buyer: Name,
  count: Count,
  day: Date,
  recorded: Signature,
  struck_out: Signature? = none,
}

// One that's struck out counts for nothing.
pub fn Delivery.counted(self) -> Int {
  if @struck_out is none { @count } else { 0 }
}

// A drying or a closure goes by its id, so it's the same cause when its return or its end is
// recorded.
pub type Cause = stopped_release | drying(id: Text) | closure(id: Text)

pub data Recall { causes: List<Cause> = [] }

pub data Lot {
  deliveries: List<Delivery> = [],  // oldest first, and a delivery's id is its position
  open_recall: Recall? = none,
}

pub fn Lot.delivered(self) -> Int { @deliveries.sum(it => it.counted()) }

// Whether there's no need to recall the lot for this cause.
pub fn Lot.accounts_for(self, cause: Cause) -> Bool {
  @open_recall is some(recall) and recall.causes.has(cause)
}

// The causes join its open recall, or open a new one.
pub fn Lot.recalled_for(self, causes: [Cause]) -> Lot {
  var recall = @open_recall else Recall {}
  recall.causes.extend(causes)
  Lot { ..self, open_recall: recall }
}
