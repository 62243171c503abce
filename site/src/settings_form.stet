// The farm's name, its waiting period and its time zone.
import editing { Draft }
import text_search
import widgets/combobox
import widgets/toasts
import ../../share/inputs { WaitingDays }
import ../../src/farm_settings { Settings }
import ../../src/shown_slip { ShownSlip }
import ../../src/slips { DriedSlip }
import ./layout { Field }
import ./void_warning { VoidWarning }

pub view SettingsForm(settings: Settings, time_zones: List<Text>, dried: List<DriedSlip>) {
  var draft = Draft.of(settings)
  live typed_zone = @draft.time_zone.text()
  live matching_zones =
    time_zones.filter(zone => text_search.contains(zone, @typed_zone.replace(" ", "_")))

  <form
    class="card"
    edits={edit @draft}
    key={1}
    on.submit={
      await Server.farm_settings.update(form)
      toasts.show("The settings are saved.", kind: :success)
    }
  >
    <h2>"Settings"</h2>
    <Field label="Farm name" value={edit @draft.name} required/>
    <Field
      label="Days underwater after drying"
      type="number"
      value={edit @draft.waiting_days}
      required
    />
    if @draft.waiting_days.value() is some(wait) {
      <VoidWarning slips={voided_by(wait, dried)}/>
    }
    <label>
      "Time zone"
      <combobox.Combobox
        aria-label="Time zone"
        text={@typed_zone}
        options={@matching_zones}
        on.input={@draft.time_zone.set(value)}
        on.pick={@draft.time_zone.set(value)}
      >
        view row(zone) { {zone} }
      </combobox.Combobox>
    </label>
    <button class="primary">"Save settings"</button>
  </form>
}

fn voided_by(wait: WaitingDays, dried: [DriedSlip]) -> List<ShownSlip> {
  dried.filter(it => it.closest_drying.rules_out(it.slip.day, wait)).map(it => it.slip)
}
