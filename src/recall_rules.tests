import ../share/days { february, march }
import ../share/inputs { Recovered }
import ./lot_record { Answer, Delivery, Verdict }
import ./records { Drying }
import ./slip_record { Slip }
import ./state {
  broken_by, broken_by_lot_edit, closure_of, crew, delivery_by, drying_of, harvested_slip, put_slip,
  requested_slip, signed, with_slip,
}

// This has a delivery of 200, another that's struck out, and 280 undelivered.
fn recalled(answers: List<Answer> = []) -> Lot {
  struck = Delivery { ..delivery_by("sam"), struck_out: signed("lena") }
  Lot {
    deliveries: [delivery_by("sam"), struck],
    open_recall: Recall { causes: [:closure("rain")], answers },
  }
}

fn answer_by(user_id: Str, recovered: Recovered = 200, delivery_id: Int = 0) -> Answer {
  Answer { delivery_id, recovered, signature: signed(user_id) }
}

fn answered() -> Lot { recalled(answers: [answer_by("lena")]) }

fn ended(user_id: Str, lot: Lot, verdict: Verdict = :cleared("A mistake")) -> Lot {
  lot.ended(open_or_empty(lot), verdict, signed(user_id))
}

test "only a manager changes the deliveries of a recalled lot" {
  expect crew.filter(id => {
    var lot = recalled()
    lot.deliveries.push(delivery_by(id))
    broken_by_lot_edit(id, recalled(), lot) == ""
  }) == ["mara", "max"]

  expect crew.filter(id => {
    var lot = recalled()
    lot.deliveries[0].struck_out = signed(id)
    broken_by_lot_edit(id, recalled(), lot) == ""
  }) == ["mara", "max"]
}

test "a recall is never erased or rewritten" {
  (was, lot) = each(
    (recalled(), Lot { ..recalled(), open_recall: none }),
    (recalled(), Lot { ..recalled(), open_recall: Recall {} }),
    (answered(), recalled()),
    (answered(), recalled(answers: [answer_by("mara")])),
    (answered(), ended("mara", recalled())),
    (recalled(), Lot { ..ended("mara", recalled()), open_recall: recalled().open_recall }),
    (ended("mara", recalled()), recalled()),
    (ended("max", recalled()), ended("mara", recalled())),
  )
  expect broken_by_lot_edit("mara", was, lot) == "a recall is never erased or rewritten"
}

test "a lot whose recall is closed never changes" {
  verdict = each(Verdict.closed(0), :cleared("A mistake"))
  was = ended("mara", answered(), verdict: verdict)
  lot = Lot { ..was, deliveries: was.deliveries + [delivery_by("mara")] }
  expect broken_by_lot_edit("mara", was, lot)
    == if verdict is :closed(_) { "a lot whose recall is closed never changes" } else { "" }
}

// The lot was harvested on March 10.
fn with_log() -> State {
  var db = with_slip(harvested_slip("sam"))
  db.closures.put("rain", closure_of("cove", march(10), march(11)))
  db.closures.put("over", closure_of("cove", march(9), march(10)))
  db.closures.put("later", closure_of("cove", march(11), none))
  db.closures.put("elsewhere", closure_of("pond", march(10), none))
  db.dryings.put("early", drying_of("a1", february(24), february(25)))
  db.dryings.put("up", drying_of("a1", february(1), none))
  db.dryings.put("waited", drying_of("a1", february(23), february(24)))
  db.dryings.put("later", drying_of("a1", march(11), none))
  db.dryings.put("elsewhere", drying_of("a2", march(9), none))
  db.dryings.put("struck", Drying { ..drying_of("a1", march(9), none), struck_out: signed("lena") })
  db
}

const needs_cause =
  "a lot is only recalled for a cause that it has, and only a return undoes a clearing"

fn broken_by_recalling(causes: List<Cause>) -> Text {
  broken_by("sam", with_log(), db => db.lots.put(1, Lot {}.recalled_for(causes)))
}

test broken_by_recalling {
  [:closure("rain"), :drying("early"), :drying("up")] => ""
  []                                    => needs_cause
  [:stopped_release]                    => needs_cause
  [:closure("over")]                    => needs_cause
  [:closure("later")]                   => needs_cause
  [:closure("elsewhere")]               => needs_cause
  [:closure("rain"), :drying("waited")] => needs_cause
  [:drying("later")]                    => needs_cause
  [:drying("elsewhere")]                => needs_cause
  [:drying("struck")]                   => needs_cause
}

test "with no new return, a lot isn't recalled again for a cause that was cleared" {
  (cleared, cause) = (ended("mara", recalled()), each(Cause.closure("rain"), :drying("up")))
  var before = with_log()
  before.lots.put(1, cleared)
  expect broken_by("sam", before, db => db.lots.put(1, cleared.recalled_for([cause])))
    == if cause is :closure(_) { needs_cause } else { "" }
}

// The lot was harvested on March 10, and cleared while these cages were up.
fn broken_by_return(lifted: Date, returned: Date, is_recalled_again: Bool) -> Text {
  cleared = ended("mara", Lot {}.recalled_for([:drying("up")]))
  var before = with_slip(harvested_slip("sam"))
  before.dryings.put("up", drying_of("a1", lifted, none))
  before.lots.put(1, cleared)
  broken_by("sam", before, db => {
    db.dryings.put("up", drying_of("a1", lifted, returned))
    if is_recalled_again { db.lots.put(1, cleared.recalled_for([:drying("up")])) }
  })
}

const not_hidden = "a clearing never hides a return that rules out the harvest"

test broken_by_return {
  february(1), february(25), false => not_hidden
  february(1), february(25), true  => ""
  march(9), march(11), false       => not_hidden
  february(1), february(24), false => ""
  february(1), february(24), true  => needs_cause
  march(10), march(11), false      => ""
  march(10), march(11), true       => needs_cause
}

test "a lot that gets a cause is recalled" {
  (rule, before) = ("a lot that gets a cause is recalled", with_slip(harvested_slip("sam")))
  expect broken_by("sam", before, db => db.dryings.put("up", drying_of("a1", march(10), none)))
    == rule
  expect broken_by(
    "mara",
    before,
    db => db.closures.put("rain", closure_of("cove", march(10), none)),
  ) == rule

  var stopped = with_log()
  void = state.ended_by("mara", Slip { ..harvested_slip("sam"), ending: none }, :withdrawn)
  stopped.slips.put(1, void)
  all: List<Cause> = [:stopped_release, :closure("rain"), :drying("early"), :drying("up")]
  left_out = each(0..=4)
  broken = broken_by("mara", stopped, db => {
    db.slips.put(1, state.landed_by("mara", void))
    db.lots.put(1, Lot {}.recalled_for(all.filter(cause => cause != all.get(left_out))))
  })

  expect broken == if left_out == 4 { "" } else { rule }
}

test "a yard lead or a manager answers for a delivery, for no more than its count" {
  expect crew.filter(
    id => broken_by_lot_edit(id, recalled(), recalled(answers: [answer_by(id)])) == ""
  ) == ["lena", "leo", "mara", "max"]
  rule = "a yard lead or a manager answers for a delivery, for no more than its count"
  answer = each(
    answer_by("leo"),
    answer_by("lena", recovered: 201),
    answer_by("lena", delivery_id: 1),
    answer_by("lena", delivery_id: 2),
  )
  expect broken_by_lot_edit("lena", recalled(), recalled(answers: [answer])) == rule

  var before = with_log()
  before.lots.put(1, Lot { ..recalled(), open_recall: none })
  expect broken_by("lena", before, db => db.lots.put(1, answered())) == rule
}

test "only a manager ends a recall, and never on their own request" {
  verdict = each(Verdict.closed(0), :cleared("A mistake"))
  var before = with_slip(harvested_slip("max"))
  before.lots.put(1, answered())
  expect crew.filter(id => {
    broken_by(id, before, db => db.lots.put(1, ended(id, answered(), verdict: verdict))) == ""
  }) == ["mara"]

  expect broken_by_lot_edit("mara", answered(), ended("max", answered(), verdict: verdict))
    == "only a manager ends a recall, and never on their own request"
}

fn broken_by_closing(lot: Lot, recovered: Recovered) -> Text {
  broken_by_lot_edit("mara", lot, ended("mara", lot, verdict: :closed(recovered)))
}

test broken_by_closing {
  answered(), 280 => ""
  answered(), 281 => "a recall is only closed with every oyster answered for"
  recalled(), 0   => "a recall is only closed with every oyster answered for"
}

test "a recall changes no slip" {
  var before = with_slip(harvested_slip("sam"))
  before.lots.put(1, recalled())
  lot = each(recalled(answers: [answer_by("mara")]), ended("mara", recalled()))
  broken = broken_by("mara", before, db => {
    db.lots.put(1, lot)
    put_slip(edit db, 2, requested_slip("mara", march(14)))
  })

  expect broken == "a recall changes no slip"
}
