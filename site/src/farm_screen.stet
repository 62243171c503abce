// Where a manager sets up the farm's areas and lines.
import widgets/menus
import ../../src/farm { AreaSetup, LineSetup }
import ../../src/farm_settings
import ../../src/slips
import ./layout { Shell }
import ./rename_dialog { RenameDialog }
import ./settings_form { SettingsForm }

view FarmScreen() at "/farm" in Shell {
  live areas = await Server.farm.areas()
  live settings = await Server.farm_settings.current()
  live time_zones = await Server.farm_settings.time_zones()
  live dried = await Server.slips.unused_after_drying()

  <title>"Farm"</title>
  <header>
    <hgroup>
      <h1>"Farm"</h1>
      <p>"A drying holds up one line. A closure holds up every line in its area."</p>
    </hgroup>
  </header>
  <div class="with-aside">
    <div class="stack">
      for area in @areas { <AreaCard area={area}/> }
      <form
        class="row"
        on.submit={
          _ = await Server.farm.add_area(form)
          form.reset()
        }
      >
        <div>
          <input name="name" aria-label="New growing area" placeholder="New growing area" required/>
        </div>
        <button>"Add area"</button>
      </form>
    </div>
    <SettingsForm settings={@settings} time_zones={@time_zones} dried={@dried}/>
  </div>
}

view AreaCard(area: AreaSetup) {
  var is_renaming = false

  <div class="card stack">
    <div class="row">
      <h2>{area.name}</h2>
      <button
        class="ghost small end"
        aria-label="Rename {area.name}"
        on.click={@is_renaming = true}
      >
        "Rename"
      </button>
    </div>
    <div class="line-chips">
      if area.lines.is_empty() { <p class="muted">"There are no lines here yet."</p> }
      for line in area.lines { <LineChip line={line}/> }
    </div>
    <form
      class="row"
      on.submit={
        _ = await Server.farm.add_line(area.id, form)
        form.reset()
      }
    >
      <div>
        <input name="name" aria-label="New line in {area.name}" placeholder="New line" required/>
      </div>
      <button aria-label="Add line to {area.name}">"Add line"</button>
    </form>
    if @is_renaming {
      <RenameDialog target={:area} id={area.id} name={area.name} on.close={@is_renaming = false}/>
    }
  </div>
}

view LineChip(line: LineSetup) {
  var is_renaming = false

  <menus.Menu aria-label="Change {line.name}">
    view label() { <span class.retired={line.is_retired}>{line.name}</span> }
    <menus.MenuItem on.click={@is_renaming = true}>"Rename line"</menus.MenuItem>
    <menus.MenuItem on.click={await Server.farm.set_retired(line.id, not line.is_retired)}>
      if line.is_retired { "Put back in use" } else { "Retire line" }
    </menus.MenuItem>
  </menus.Menu>
  if @is_renaming {
    <RenameDialog target={:line} id={line.id} name={line.name} on.close={@is_renaming = false}/>
  }
}
