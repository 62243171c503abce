// Every recall, and the open ones as the first screen has them.
import icons { Icon }
import extra/data_table { DataTable }
import ../../share/days
import ../../share/shown_recall { RecallStage }
import ../../share/stages
import ../../src/recall_log { ListedRecall }
import ./layout { Shell }

pub view OpenRecalls(recalls: List<ListedRecall>) {
  if not recalls.is_empty() {
    <div class="open-recalls" role="status">
      <h2><Icon name={icons.siren}/>{recalls.size.with_noun("open recall", "open recalls")}</h2>
      <ul>
        for recall in recalls key recall.slip_id {
          <li>
            <a href="/slips/{recall.slip_id}"><b>{stages.release_label(recall.release)}</b></a>
            ": {recall.landed.with_commas()} from {recall.line}, {days.short(recall.day)} ({recall.causes})"
          </li>
        }
      </ul>
    </div>
  }
}

fn columns() -> List<data_table.Column> {
  [
    data_table.column("release", "Release"),
    data_table.column("day", "Harvest day"),
    data_table.column("line", "Line"),
    data_table.column("area", "Area"),
    data_table.column("landed", "Landed", numeric: true),
    data_table.column("causes", "Causes", sortable: false),
    data_table.column("stage", "Status", sortable: false),
  ]
}

fn row_id(recall: ListedRecall) -> Text { "{recall.slip_id}-{recall.id}" }

view RecallsScreen() at "/recalls" in Shell {
  live recalls = await Server.recall_log.all()
  live table = data_table.table(@recalls, row_id, columns())

  <title>"Recalls"</title>
  <header>
    <hgroup>
      <h1>"Recalls"</h1>
      <p>
        "A lot is recalled when a closure or a drying rules out its day, or if its release was stopped."
      </p>
    </hgroup>
  </header>
  <data_table.Table table={@table} label="Recalls" empty="Nothing has been recalled.">
    view cell(recall, field) { <Cell recall={recall} field={field}/> }
  </data_table.Table>
  <data_table.Footer table={@table}/>
}

view Cell(recall: ListedRecall, field: Text) {
  match field {
    "release" => {
      <a class="row-link" href="/slips/{recall.slip_id}">{stages.release_label(recall.release)}</a>
    }
    "day" => "{days.long(recall.day)}"
    "line" => "{recall.line}"
    "area" => "{recall.area}"
    "landed" => "{recall.landed.with_commas()}"
    "causes" => "{recall.causes}"
    else => <span class="badge" class.danger={recall.stage is :open}>{label(recall.stage)}</span>
  }
}

table label(stage: RecallStage) -> Str {
  :open    => "Open"
  :closed  => "Closed"
  :cleared => "Cleared"
}
