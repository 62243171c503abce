// A slip in small, which links to the whole thing.
import icons { Icon }
import time { Date }
import ../../share/days
import ../../share/stages
import ../../src/desk { DeskSlip }
import ./paper

pub view SlipStub(listed: DeskSlip, today: Date) {
  live slip = listed.slip

  <a class="stub light {paper.tint(@slip.stage)}" href="/slips/{@slip.id}">
    <span class="spread">
      <small>"Slip {@slip.id}, {@slip.requested.name}"</small>
      if @slip.release_number is some(number) {
        <b class="serial">{stages.release_label(number)}</b>
      }
    </span>
    <span class="spread typed"><b>{@slip.line}</b><b>{@slip.count.with_commas()}</b></span>
    <span class="spread">
      <span>{@slip.area}</span>
      <b class="when">
        if @slip.day == today { "Today" } else { {days.short(@slip.day)} }
      </b>
    </span>
    if @slip.stamp is some(stamp) {
      <strong class="small-stamp" class.done={@slip.stage is :harvested}>{stamp.headline}</strong>
    }
    if listed.to_do is some(action) {
      <span class="to-do">
        <Icon name={icons.pen_line}/>
        if action is :log_harvest { "Log it once it's landed" } else { "Needs your signature" }
      </span>
    }
  </a>
}
