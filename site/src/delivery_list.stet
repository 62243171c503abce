// Under a slip that something was landed on: who has the oysters.
import widgets/dialog
import ../../share/days
import ../../share/shown_recall { ShownDelivery }
import ../../src/deliveries { LotPage }
import ./layout { Field }

pub view Deliveries(slip_id: Int, page: LotPage) {
  live lot = page.lot

  <section class="deliveries screen-only">
    <div class="with-aside">
      <div class="stack">
        <hgroup>
          <h2>"Deliveries"</h2>
          <p>"{@lot.undelivered.with_commas()} of {@lot.landed.with_commas()} undelivered"</p>
        </hgroup>
        if @lot.deliveries.is_empty() { <p class="empty">"No delivery has been recorded."</p> }
        <ul class="list">
          for delivery in @lot.deliveries {
            <DeliveryRow
              slip_id={slip_id}
              delivery={delivery}
              may_strike_out={page.actions.has(:strike_out)}
            />
          }
        </ul>
      </div>
      if page.actions.has(:deliver) and @lot.undelivered > 0 {
        <DeliveryForm slip_id={slip_id} page={page}/>
      }
    </div>
  </section>
}

pub fn describe(delivery: ShownDelivery) -> Text {
  "{delivery.count.with_commas()} to {delivery.buyer}, {days.long(delivery.day)}"
}

view DeliveryRow(slip_id: Int, delivery: ShownDelivery, may_strike_out: Bool) {
  live summary = describe(delivery)

  <li>
    <div>
      if delivery.struck_out is none { <span>{@summary}</span> } else { <del>{@summary}</del> }
      <small>"Recorded by {delivery.recorded.name}, {delivery.recorded.when}"</small>
      if delivery.struck_out is some(mark) {
        <small>"Struck out by {mark.name}, {mark.when}"</small>
      }
    </div>
    if may_strike_out and delivery.struck_out is none {
      <button
        class="ghost small"
        aria-label="Strike out {@summary}"
        on.click={
          if await dialog.confirm(
            "Strike out this delivery?",
            detail: "Only do this if the entry is wrong. It will stay on show, and count for nothing.",
            accept: "Strike it out",
            is_destructive: true,
          ) {
            await Server.deliveries.strike_out(slip_id, delivery.id)
          }
        }
      >
        "Strike out"
      </button>
    }
  </li>
}

view DeliveryForm(slip_id: Int, page: LotPage) {
  // allow(unchecked-edit): It only suggests today's date.
  <form
    class="card"
    on.submit={
      await Server.deliveries.record(slip_id, form)
      form.reset()
    }
  >
    <h2>"Record a delivery"</h2>
    <Field label="Buyer" name="buyer" required/>
    <Field label="Oysters delivered" name="count" inputmode="numeric" required/>
    <Field label="Delivery day" name="day" type="date" value="{page.today}" required/>
    <button class="primary">"Record delivery"</button>
  </form>
}
