// The open recalls of a drying or a closure, under its entry in the log.
import calls
import widgets/toasts
import ../../share/stages
import ../../src/entry_recalls { EntryRecalls, EntryVersion, OpenRecall, Standing }
import ../../src/recalls
import ./layout { Field }

pub view EntryRecallList(entry: EntryRecalls) {
  // These were cleared from this screen.
  var cleared: List<OpenRecall> = []

  // A return may have recalled some of them again.
  live open_ids = Set.of(entry.open.map(it => it.slip_id))
  live still_cleared = @cleared.filter(it => not @open_ids.has(it.slip_id))

  if not @still_cleared.is_empty() {
    <div class="stack clearing" role="status">
      <RecallLinks label="Cleared:" listed={@still_cleared} is_open={false}/>
      if entry.open.is_empty() {
        <span>"None of its recalls is still open."</span>
      } else {
        <RecallLinks label="Still open:" listed={entry.open}/>
      }
    </div>
  } else if not entry.open.is_empty() {
    <RecallLinks label="Open recalls:" listed={entry.open}/>
  }
  if entry.offer is some(version) {
    <ClearingForm
      version={version}
      count={entry.open.count(it => it.standing is :clearable)}
      on.clear={@cleared = value}
    />
  }
}

view RecallLinks(label: Str, listed: List<OpenRecall>, is_open: Bool = true) {
  <div class="row entry-recalls">
    <b class.danger={is_open}>{label}</b>
    for recall in listed {
      <a href="/slips/{recall.slip_id}">
        "{stages.release_label(recall.release)}{note(recall.standing)}"
      </a>
    }
  </div>
}

table note(standing: Standing) -> Str {
  :has_other_cause     => " (another cause too)"
  :needs_other_manager => " (your request, so another manager has to clear it)"
  else                 => ""
}

view ClearingForm(version: EntryVersion, count: Int, on.clear: List<OpenRecall>) {
  live decision = calls.deciding_on(version)

  <details class="clearing">
    <summary>"Clear its recalls"</summary>
    <form
      class="short-form"
      on.submit={
        cleared = await Server.recalls.clear_entry(@decision.seen, form)
        toasts.show("That cleared {cleared.size.with_noun("recall", "recalls")}.", kind: :success)
        await on.clear(cleared)
      }
    >
      <Field label="Why it's a false alarm" name="reason" required/>
      <small class="muted">
        "The entry itself won't change, and won't recall these lots again, though a return that isn't recorded yet may."
      </small>
      <button>"Clear {count.with_noun("recall", "recalls")}"</button>
    </form>
  </details>
}
