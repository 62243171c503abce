// Where a manager sets up the farm.
import ../../src/farm
import ./layout { Field, Shell }

view FarmScreen() at "/" in Shell {
  live areas = await Server.farm.areas()

  <title>"Farm"</title>
  <h1>"Farm"</h1>
  for area in @areas { <h3>{area.name}</h3> }
  <form
    on.submit={
      _ = await Server.farm.add_area(form)
      form.reset()
    }
  >
    <Field label="New growing area" name="name" required/>
    <button>"Add area"</button>
  </form>
}
