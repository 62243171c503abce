// What recording a drying, a return or a closure did.

// The entry's id, and the ids of the slips that were voided, and of those whose lots were recalled.
pub data Recorded { id: Text, voided: List<Int>, recalled: List<Int> = [] }
