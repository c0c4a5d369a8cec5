// The materials, with their prices, shelf lives and delivery times.
import fields
import extra/data_table
import ../rules/changes
import ../rules/house {
  Days, DeliveryDays, House, Material, MaterialId, Shillings, days_wanted, delivery_days_wanted,
  shillings_wanted,
}
import ../rules/stock { Portion }
import ../state
import ./forms { AddButton, EditButton, FormDialog, Intro, NameField, SavedNumber, Wanted }
import ./lots_table { LotsTable }

data Row {
  id: Int,
  material: Text,
  unit: Text,
  price: Shillings,
  keeps: Text,
  delivery: Text,
  needed: Int,
  cost: Int,
}

Row is fields.Fields

const columns = [
  data_table.column("material", "Material"),
  data_table.column("price", "Price (KSh)", sortable: false, numeric: true),
  data_table.column("keeps", "Shelf life", sortable: false),
  data_table.column("delivery", "Delivery", sortable: false),
  data_table.column("needed", "Still to buy", numeric: true),
  data_table.column("cost", "Cost (KSh)", numeric: true),
  data_table.actions_column("Edit"),
]

// No days are shown as an empty cell or field.
fn delivery_time(material: Material) -> DeliveryDays? {
  if material.delivery_days > 0 { material.delivery_days } else { none }
}

fn row_for(house: House, taken: [Portion], material: Material) -> Row {
  uses = house.jobs.filter(job => not job.is_done()).flat_map(job => job.uses)
  needed = stock.amount_in(uses, material.id) - stock.amount_taken(taken, material.id)
  Row {
    id: Int(material.id),
    material: material.name,
    unit: material.unit,
    price: material.price,
    keeps: material.shelf_life.map(days => days.with_noun("day", "days")) else "",
    delivery: delivery_time(material).map(days => days.with_noun("day", "days")) else "",
    needed,
    cost: needed * material.price,
  }
}

fn set_price(id: MaterialId, price: Shillings) {
  state.change(house => {
    if edit house.materials.first_where(it => it.id == id) is some(material) {
      material.price = price
    }
  })
}

pub view PricesTab() {
  var editing: MaterialId? = none
  live taken = state.stages.flat_map(stage => stage.taken())
  live rows = state.house.materials.map(material => row_for(state.house, @taken, material))
  live table = data_table.table(@rows, row => "{row.id}", columns, is_paged: false)

  <section>
    <Intro
      title="Prices"
      text="Type over a price, and the plan follows. Finished work keeps the cost that it was pinned at."
    >
      <AddButton label="Add a material" on.click={@editing = MaterialId(state.new_id())}/>
    </Intro>
    <data_table.Table
      class="panel"
      table={@table}
      label="Prices"
      empty="Add what you'll buy, such as cement and stone."
    >
      view cell(row, field) {
        match field {
          "material" => <div class="titled">{row.material} <small>{row.unit}</small></div>
          "price" => <SavedNumber
            class="price-field"
            label="Price of {row.material}"
            saved={row.price}
            accept={number => Shillings.of(number)}
            wanted={shillings_wanted}
            on.save={set_price(MaterialId(row.id), value)}
          />
          "needed" => "{row.needed.with_commas()}"
          "cost" => "{row.cost.with_commas()}"
          "actions" => <EditButton name={row.material} on.click={@editing = MaterialId(row.id)}/>
          else => "{@table.cell_text(row, field)}"
        }
      }
    </data_table.Table>
    if @editing is some(id) {
      <MaterialForm key={id} id={id} saved={state.house.material(id)} on.close={@editing = none}/>
    }
  </section>
  <LotsTable/>
}

view MaterialForm(id: MaterialId, saved: Material?, on.close) {
  var opened = saved
  var name = saved?.name else ""
  var unit = saved?.unit else ""
  var price: Shillings? = saved?.price
  var shelf_life: Days? = saved?.shelf_life
  var delivery_days: DeliveryDays? = if saved is some(it) { delivery_time(it) } else { none }

  fn save() {
    material = Material {
      id,
      name: @name.trim(),
      unit: @unit.trim(),
      price: @price else return,
      shelf_life: @shelf_life,
      delivery_days: @delivery_days else 0,
    }

    if state.change(it => changes.put_material(edit it, material, @opened)) { on.close() }
  }

  // This closes even if it's refused. The refusal would empty a shelf life that was mistyped, and
  // the material could then be saved as one that never spoils.
  fn remove() {
    state.change(it => changes.remove_material(edit it, id))
    on.close()
  }

  <FormDialog
    title={if saved is none { "New material" } else { "Edit material" }}
    can_remove={saved is not none}
    on.save={save()}
    on.remove={remove()}
    on.close={on.close()}
  >
    <NameField name={edit @name} example="Tile adhesive"/>
    <div class="fields">
      <label>
        "Sold by the" <input value={edit @unit} placeholder="25 kg bag" maxlength="40"/>
      </label>
      <label>
        "Price (KSh)" <input name="price" inputmode="numeric" value={edit @price} required/>
      </label>
      <Wanted field="price" text={shillings_wanted}/>
    </div>
    <label>
      "Shelf life in days"
      <input
        name="shelf-life"
        inputmode="numeric"
        value={edit @shelf_life}
        placeholder="Leave this empty if it doesn't spoil"
      />
    </label>
    <Wanted field="shelf-life" text={days_wanted}/>
    <label>
      "Days to deliver"
      <input
        name="delivery-days"
        inputmode="numeric"
        value={edit @delivery_days}
        placeholder="Leave this empty if it comes the same day"
      />
    </label>
    <Wanted field="delivery-days" text={delivery_days_wanted}/>
  </FormDialog>
}
