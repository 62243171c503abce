// Corrects the name of an area, a line or a person.
import editing { Draft }
import widgets/dialog
import ../../share/inputs { SavedName }
import ../../src/farm
import ../../src/people
import ./layout { Field }

pub type Target = area | line | person

pub view RenameDialog(target: Target, id: Text, name: SavedName, on.close) {
  var draft = Draft.of(name)

  <dialog.Dialog aria-label="Rename {name}" on.close={on.close()}>
    <form
      edits={edit @draft}
      key={id}
      on.submit={
        match target {
          :area => await Server.farm.rename_area(id, form)
          :line => await Server.farm.rename_line(id, form)
          :person => await Server.people.rename(id, form)
        }
        on.close()
      }
    >
      <h2>"Rename {name}"</h2>
      <Field label="New name" value={edit @draft} required autofocus/>
      <small class="muted">"Slips that are already written keep the old name."</small>
      <footer>
        <button type="button" on.click={on.close()}>"Cancel"</button>
        <button class="primary">"Save name"</button>
      </footer>
    </form>
  </dialog.Dialog>
}
