// What a manager sees on a farm that has no lines yet.
import ../../src/farm
import ../../src/sample

pub view FirstSteps() {
  live areas = Server.farm.areas()

  <div class="card stack">
    <h2>"Get the farm ready"</h2>
    <ol>
      <li><a href="/farm">"Set the waiting period and time zone, and add your lines."</a></li>
      <li>
        <a href="/people">"Give yourself the name that you sign with, and invite your crew."</a>
      </li>
      <li><a href="/lines">"Copy each line's last drying from the whiteboard."</a></li>
    </ol>
    if @areas?.is_empty() == true {
      <div class="row">
        <button on.click={await Server.sample.load()}>"Load a sample farm"</button>
        <small class="muted">
          "Nine lines and a crew of five. It can't be unloaded, so only use it for a trial."
        </small>
      </div>
    }
  </div>
}
