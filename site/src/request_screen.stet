// A blank slip to fill in. Choosing a line fills in its handling dates, and its first clear day
// unless a day has been chosen.
import icons { Icon }
import router
import time { Date }
import ../../src/account
import ../../src/slips
import ../../src/whiteboard { LineStatus, Whiteboard }
import ./day_strip { DayPicker, Legend }
import ./layout { Shell }
import ./lines_screen { NoLines }
import ./paper { HandlingBoxes, Paper, Signatures }

view RequestScreen(line: Text = "", count: Int? = none) at "/request" in Shell {
  live board = await Server.whiteboard.all()
  live me = await Server.account.me()

  <title>"Request a harvest"</title>
  <div class="stack request">
    <h1>"Request a harvest"</h1>
    if @me.role is not :skipper {
      <p class="muted">
        "Nobody approves their own request, so another {@me.role.title.lower_ascii()} will have to sign this one."
      </p>
    }
    if @board.areas.is_empty() {
      <NoLines/>
    } else {
      <RequestForm board={@board} first_line_id={line} count={count}/>
    }
  </div>
}

view RequestForm(board: Whiteboard, first_line_id: Text, count: Int?) {
  var line_id = find_line(board, first_line_id)?.id else ""
  var day: Date? = find_line(board, first_line_id)?.first_clear_day
  var is_day_chosen = false
  live line = find_line(board, @line_id)

  // allow(unchecked-edit): This adds a slip, and only suggests what to write on it.
  <form
    on.submit={
      id = await Server.slips.request(form)
      router.push("/slips/{id}")
    }
  >
    <Paper farm={board.farm} stage={:with_yard}>
      <div class="blanks">
        <div>
          <label>
            "Line"
            <select
              name="line_id"
              required
              value={edit @line_id}
              on.change={if @day is none or not @is_day_chosen { @day = @line?.first_clear_day }}
            >
              <option value="">"Choose a line"</option>
              for area in board.areas {
                <optgroup label={area.name}>
                  for choice in area.lines { <option value={choice.id}>{choice.name}</option> }
                </optgroup>
              }
            </select>
          </label>
        </div>
        <div><label>"Growing area" <output>{@line?.area else ""}</output></label></div>
        <div>
          <label>
            "Count"
            <input
              name="count"
              inputmode="numeric"
              value={count.map(it => "{it}") else ""}
              required
            />
          </label>
        </div>
        <div>
          <label>
            "Harvest day"
            <input
              name="day"
              type="date"
              value={edit @day}
              required
              on.input={@is_day_chosen = true}
            />
          </label>
        </div>
      </div>
      <HandlingBoxes handling={@line?.handling}/>
      if @line is some(line) {
        <DayPicker
          line={line}
          chosen={@day}
          on.pick={(@day, @is_day_chosen) = (some(value), true)}
        />
        <Legend/>
      }
      <div class="blanks note">
        <div><label>"Boat, buyer or note" <input name="note"/></label></div>
      </div>
      <div class="wide-only"><Signatures/></div>
      <button class="primary"><Icon name={icons.pen_line}/>"Sign and send to the yard"</button>
    </Paper>
  </form>
}

fn find_line(board: Whiteboard, id: Str) -> LineStatus? {
  board.areas.flat_map(area => area.lines).first_where(line => line.id == id)
}
