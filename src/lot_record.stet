// A lot is what was landed on one release. What became of it is saved apart from the slip, and only
// ever gains things.
import time { Date }
import ../share/inputs { Count, Name }
import ./records { Signature }

pub data Delivery {
  buyer: Name,
  count: Count,
  day: Date,
  recorded: Signature,
  struck_out: Signature? = none,
}

// One that's struck out counts for nothing.
pub fn Delivery.counted(self) -> Int {
  if @struck_out is none { @count } else { 0 }
}

pub data Lot {
  deliveries: List<Delivery> = [],  // oldest first, and a delivery's id is its position
}

pub fn Lot.delivered(self) -> Int { @deliveries.sum(it => it.counted()) }
