// One recall, on its slip's screen: why it was opened, what has come back, and how it ended.
import calls
import icons { Icon }
import ../../share/days
import ../../share/shown_recall { RecalledDelivery, ShownCause, ShownRecall }
import ../../share/stages
import ../../src/access { LotAction }
import ../../src/recall_log
import ../../src/recalls
import ../../src/shown_slip { ShownSlip }
import ./delivery_list
import ./layout { Field }

pub view RecallCard(slip: ShownSlip, recall: ShownRecall, actions: List<LotAction>) {
  live is_open = recall.status is :open

  // An answer stays on show even if its delivery is struck out.
  live listed = recall.deliveries.filter(it => {
    not it.answers.is_empty() or (@is_open and it.delivery.struck_out is none)
  })

  <article class="card stack recall screen-only" class.open={@is_open}>
    <header class="row">
      <hgroup>
        <h2>
          match recall.status {
            :open => "This lot is recalled"
            :closed(_, _) => "Recall closed"
            :cleared(_, _) => "Recall cleared as a false alarm"
          }
        </h2>
        if slip.release_number is some(number) {
          <p>"{stages.release_label(number)}, from {slip.line} on {days.long(slip.day)}"</p>
        }
      </hgroup>
      <button
        class="small end"
        on.click={
          sheet = await Server.recall_log.sheet(recall.slip_id, recall.id)
          name = "slip-{recall.slip_id}-recall-{recall.id + 1}.csv"
          Files.download(Files.from_bytes(name, "text/csv", sheet))
        }
      >
        <Icon name={icons.download}/>"Download CSV"
      </button>
    </header>
    <Outcome recall={recall}/>
    <h3>"Why it was opened"</h3>
    <ul class="list causes">
      for i, cause in recall.causes key i { <CauseRow cause={cause}/> }
    </ul>
    if @is_open or not @listed.is_empty() {
      <h3>"Who has them"</h3>
      <ul class="list answers">
        for it in @listed key it.delivery.id {
          <AnswerRow recall={recall} listed={it} may_answer={@is_open and actions.has(:answer)}/>
        }
        if @is_open { <li>"{recall.undelivered.with_commas()} undelivered"</li> }
      </ul>
    }
    if @is_open and actions.has(:end_recall) {
      <EndingForms recall={recall}/>
    } else if @is_open {
      <p class="muted">
        "A manager who didn't request this harvest has to close or clear the recall."
      </p>
    }
  </article>
}

view Outcome(recall: ShownRecall) {
  match recall.status {
    :open => {}
    :closed(tally, by) => {
      <div class="outcome">
        <p>
          <b>"{tally.recovered.with_commas()} recovered, and {tally.missing.with_commas()} not."</b>
        </p>
        <p>
          "That includes {tally.undelivered_recovered.with_commas()} recovered of the {recall.undelivered.with_commas()} undelivered."
        </p>
        <small class="muted">"Closed by {by.name}, {by.when}"</small>
      </div>
    }
    :cleared(reason, by) => {
      <div class="outcome">
        <p><b>{reason}</b></p>
        <small class="muted">"Cleared by {by.name}, {by.when}"</small>
      </div>
    }
  }
}

view CauseRow(cause: ShownCause) {
  <li>
    <div>
      <span>{cause.text}</span>
      for i, mark in cause.marks key i {
        <small>"{mark.what} {mark.by.name}, {mark.by.when}"</small>
      }
    </div>
  </li>
}

view AnswerRow(recall: ShownRecall, listed: RecalledDelivery, may_answer: Bool) {
  live summary = delivery_list.describe(listed.delivery)
  live counts = listed.delivery.struck_out is none

  <li>
    <div>
      if @counts { <span>{@summary}</span> } else { <del>{@summary}</del> }
      if listed.answers.is_empty() { <small>"No answer yet"</small> }
      for i, answer in listed.answers key i {
        <small>
          if @counts and i == listed.answers.size - 1 {
            <b>"{answer.recovered.with_commas()} recovered"</b>
          } else {
            <del>"{answer.recovered.with_commas()} recovered"</del>
          }
          ", recorded by {answer.by.name}, {answer.by.when}"
        </small>
      }
    </div>
    if may_answer and @counts {
      <form
        class="row"
        on.submit={
          await Server.recalls.answer(recall.slip_id, recall.id, listed.delivery.id, form)
          form.reset()
        }
      >
        <input
          name="recovered"
          inputmode="numeric"
          placeholder="Recovered"
          aria-label="Recovered of {@summary}"
          required
        />
        <button aria-label="Record the answer for {@summary}">"Record"</button>
      </form>
    }
  </li>
}

view EndingForms(recall: ShownRecall) {
  live decision = calls.deciding_on(recall.version())

  <div class="columns endings">
    <form on.submit={await Server.recalls.close(@decision.seen, form)}>
      <Field label="Undelivered oysters recovered" name="recovered" inputmode="numeric" required/>
      <small class="muted">
        "Every delivery needs an answer first. Nothing more can be recorded for this lot afterward."
      </small>
      <button>"Close the recall"</button>
    </form>
    <form on.submit={await Server.recalls.clear(@decision.seen, form)}>
      <Field label="Why it's a false alarm" name="reason" required/>
      <small class="muted">
        "The causes above won't recall this lot again, though a return that isn't recorded yet may."
      </small>
      <button>"Clear the recall"</button>
    </form>
  </div>
}
