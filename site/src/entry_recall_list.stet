// The open recalls of a drying or a closure, under its entry in the log.
import ../../share/stages
import ../../src/entry_recalls { EntryRecalls }

pub view EntryRecallList(recalls: EntryRecalls) {
  if not recalls.open.is_empty() {
    <div class="row entry-recalls">
      <b class="danger">"Open recalls:"</b>
      for recall in recalls.open {
        <a href="/slips/{recall.slip_id}">
          {stages.release_label(recall.release)}
          if recall.standing is :has_other_cause { " (another cause too)" }
        </a>
      }
    </div>
  }
}
