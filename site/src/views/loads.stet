// The part of Record progress that names what the old plan had the family buy.
import ../materials
import ../progress { LoadKey, key_of }
import ../rules/shopping { Line }
import ../wording { shillings }

fn describe(load: Line) -> Text {
  arrival = load.arrival().map(day => ", to arrive on {wording.date(day)}") else ""
  "{load.material.name}: {materials.amount(load.material, load.quantity)}, "
    + "bought on {wording.date(load.day)} for {shillings(load.cost())}{arrival}"
}

pub view Loads(loads: List<Line>, edit ticked: List<LoadKey>) {
  fn tick(load: LoadKey, is_bought: Bool) {
    @ticked.retain(other => other != load)
    if is_bought { @ticked.push(load) }
  }

  <fieldset class="loads">
    <legend>"What the plan had you buy for unfinished jobs"</legend>
    <small class="muted">
      "Tick each load that you've paid for. It becomes a lot, and comes off the sum above. "
      "The new plan buys the others again."
    </small>
    for load in loads key key_of(load) {
      <label>
        <input
          type="checkbox"
          checked={@ticked.has(key_of(load))}
          on.change={tick(key_of(load), checked)}
        />
        {describe(load)}
      </label>
    }
  </fieldset>
}
