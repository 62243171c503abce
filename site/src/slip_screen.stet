// One slip, whatever the reader can do to it next, and what became of any oysters landed on it.
import icons { Icon }
import ../../src/deliveries
import ../../src/slips
import ./delivery_list { Deliveries }
import ./layout { Shell }
import ./paper { FilledSlip }
import ./recall_card { RecallCard }
import ./slip_actions { SlipActions }

view SlipScreen(id: Int) at "/slips/{id}" in Shell {
  live page = await Server.slips.one(id)
  live landed = await Server.deliveries.of_slip(id)
  live slip = @page.slip

  <title>"Slip {id}: {@slip.line}"</title>
  <header class="screen-only">
    <hgroup>
      <h1>"Slip {id}"</h1>
      <p>
        {@slip.stage.label} if @slip.is_held { ", on hold" }
      </p>
    </hgroup>
    if @slip.release_number is not none {
      <button class.primary={@slip.stamp is none} on.click={Window.print()}>
        <Icon name={icons.printer}/>
        if @slip.stamp is none { "Print release" } else { "Print a copy" }
      </button>
    }
  </header>
  if @landed is some(lot_page) {
    for recall in lot_page.lot.recalls.reversed() {
      <RecallCard slip={@slip} recall={recall} actions={lot_page.actions}/>
    }
  }
  <div class="with-aside">
    <FilledSlip farm={@page.farm} slip={@slip}/>
    <SlipActions slip={@slip} actions={@page.actions}/>
  </div>
  if @landed is some(lot_page) { <Deliveries slip_id={id} page={lot_page}/> }
}
