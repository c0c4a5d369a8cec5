// The part of Record progress that says what's on the site.
import icons { Icon }
import ../materials
import ../progress { Recount }
import ../rules/calendar { Date }
import ../rules/house { House, Lot, LotId, MaterialId, Quantity, Use, quantity_wanted }
import ../rules/stock { Count, Pile, count_wanted }
import ../state
import ./forms { MaterialOptions, Wanted, date_wanted, leaves_text }

pub view LotCounts(house: House, piles: List<Pile>, edit recounts: List<Recount>) {
  <fieldset class="counts">
    <legend>"Left on the site"</legend>
    <small class="muted">
      "If a count is wrong, type what's really there. That doesn't change the sum above."
    </small>
    for i, recount in @recounts {
      pile = piles.first_where(it => it.lot.id == recount.id) else continue
      <LotCount house={house} pile={pile} counted={edit @recounts[i].counted}/>
    }
  </fieldset>
}

// While the field is empty, what should be left is used.
view LotCount(house: House, pile: Pile, edit counted: Count?) {
  var is_typed = false
  name = materials.lot_name(house, pile.lot)

  <div class="count">
    <div class="titled">
      {name}
      <small>"{materials.amount(house.material_of(pile.lot), pile.left)} should be left"</small>
      arrival = materials.arrival_of(house, pile.lot)
      if not arrival.is_empty() { <small>{arrival}</small> }
    </div>
    <input
      name="count-{Int(pile.lot.id)}"
      aria-label="What's left of {name}"
      inputmode="numeric"
      value={edit @counted}
      placeholder={pile.left.with_commas()}
      required={@is_typed}
      on.input={@is_typed = leaves_text(event)}
    />
    <Wanted field="count-{Int(pile.lot.id)}" text={count_wanted}/>
  </div>
}

// A lot that's being added, which may be half filled.
pub data NewLot {
  key id: LotId,
  material: Int? = none,
  quantity: Quantity? = none,
  bought: Date? = none,
}

pub fn NewLot.use(self) -> Use? {
  Use { material: MaterialId(try @material), quantity: try @quantity }
}

pub fn NewLot.lot(self) -> Lot? {
  Use { material, quantity } = try @use()
  Lot { id: @id, material, quantity, bought: try @bought }
}

pub view NewLots(house: House, latest: Date?, edit rows: List<NewLot>) {
  <fieldset tabindex="-1">
    <legend>"Bought since, and still on the site"</legend>
    if not @rows.is_empty() {
      <small class="muted">
        "These come off the sum above at today's prices, and the ticked jobs take nothing from them. "
        "Give each the day that it was bought, and leave out any load that you've ticked."
      </small>
    }
    for i, row in @rows {
      <div class="new-lot">
        <select aria-label="Material {i + 1}" value={edit @rows[i].material} required>
          <MaterialOptions materials={house.materials}/>
        </select>
        <input
          name="quantity-{Int(row.id)}"
          aria-label="Quantity {i + 1}"
          placeholder="How many"
          inputmode="numeric"
          value={edit @rows[i].quantity}
          required
        />
        <Wanted field="quantity-{Int(row.id)}" text={quantity_wanted}/>
        <input
          name="bought-{Int(row.id)}"
          aria-label="Day bought {i + 1}"
          type="date"
          value={edit @rows[i].bought}
          required
        />
        <Wanted field="bought-{Int(row.id)}" text={date_wanted(latest: latest)}/>
        <button
          type="button"
          class="icon ghost"
          aria-label="Take off lot {i + 1}"
          on.click={@rows.retain(it => it.id != row.id)}
        >
          <Icon name={icons.x}/>
        </button>
      </div>
    }
    <button type="button" class="small" on.click={@rows.push(NewLot { id: LotId(state.new_id()) })}>
      <Icon name={icons.plus}/>"Add a new lot"
    </button>
  </fieldset>
}
