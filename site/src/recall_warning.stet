// A form that would recall lots lists them before it's sent.
import time { Date }
import ../../share/days
import ../../share/stages
import ../../src/hazards { Hazard }
import ../../src/recall_warning { AffectedLot }

pub view RecallWarning(hazard: Hazard) {
  // The farm has too many lots to send them all, so this asks as the fields change.
  live found = Server.recall_warning.affected_by(hazard)

  <AffectedLots found={@found}/>
}

pub view ReturnRecallWarning(drying_id: Text, returned: Date) {
  live found = Server.recall_warning.affected_by_return(drying_id, returned)

  <AffectedLots found={@found}/>
}

view AffectedLots(found: List<AffectedLot>?) {
  if found is some(lots) and not lots.is_empty() {
    <div class="recall-warning" role="status">
      <b>"This will recall {lots.size.with_noun("lot", "lots")}"</b>
      <ul>
        for lot in lots {
          <li>
            <a href="/slips/{lot.slip_id}">"Release {stages.release_label(lot.release)}"</a>
            ": {lot.line}, {days.short(lot.day)}"
            if lot.is_recalled { " (joins its open recall)" }
          </li>
        }
      </ul>
    </div>
  }
}
