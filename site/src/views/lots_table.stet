// The materials that are already on the site.
import fields
import extra/data_table
import ../lots { LotReport }
import ../materials
import ../rules/calendar { Date }
import ../rules/changes
import ../rules/house { House, Lot, LotId, MaterialId, Quantity, quantity_wanted }
import ../state
import ../wording
import ./forms {
  AddButton, EditButton, FormDialog, Intro, MaterialCell, MaterialOptions, Wanted, date_wanted,
}

data Row {
  id: Int,
  name: Text,
  material: Text,
  arrival: Text,
  amount: Text,
  bought: Text,
  use_by: Text,
  plan: Text,
}

Row is fields.Fields

const columns = [
  data_table.column("material", "Material"),
  data_table.column("amount", "Amount", sortable: false),
  data_table.column("bought", "Bought", sortable: false),
  data_table.column("use_by", "Use by", sortable: false),
  data_table.column("plan", "In the plan", sortable: false),
  data_table.actions_column("Edit"),
]

fn outcome(summary: LotReport, has_plan: Bool) -> Text {
  rest = summary.rest.with_commas()
  summary.shares.map(it => "Stage {it.number} takes {it.quantity.with_commas()}.\n").join("")
    + match summary.fate {
      :used_up => "None will be left over."
      :left_over if has_plan => "{rest} will be left over."
      :left_over => "There's no plan yet."
      :will_spoil(_) => "{rest} will spoil."
      :has_spoiled(_) => "It has spoiled."
    }
}

fn row_for(house: House, lot: Lot, plan: Text) -> Row {
  material = house.material_of(lot)
  Row {
    id: Int(lot.id),
    name: materials.lot_name(house, lot),
    material: material.name,
    arrival: materials.arrival_of(house, lot),
    amount: materials.amount(material, lot.quantity),
    bought: wording.date(calendar.day_of(lot.bought)),
    use_by: house.use_by(lot).map(day => wording.date(day)) else "",
    plan,
  }
}

pub view LotsTable() {
  var editing: LotId? = none
  live rows = state.house.lots.map(lot => {
    summary = lots.report(state.house, state.stages, lot)
    row_for(state.house, lot, outcome(summary, state.outlook is :planned(_)))
  })

  live table = data_table.table(@rows, row => "{row.id}", columns, is_paged: false)

  <section class="lots">
    <Intro
      title="On the site"
      text="What you already had on {wording.date(state.house.first_day())}. Each job takes what it can from here, oldest first, and only the rest is bought."
    >
      <AddButton label="Add a lot" on.click={@editing = LotId(state.new_id())}/>
    </Intro>
    if @rows.is_empty() {
      <p class="panel empty">
        "Add any stone or sand that you've stockpiled, or cement that's left over."
      </p>
    } else {
      <data_table.Table class="panel" table={@table} label="On the site">
        view cell(row, field) {
          match field {
            "material" => <MaterialCell name={row.material} arrival={row.arrival}/>
            "plan" => <div class="titled outcome">{row.plan}</div>
            "actions" => <EditButton name={row.name} on.click={@editing = LotId(row.id)}/>
            else => "{@table.cell_text(row, field)}"
          }
        }
      </data_table.Table>
    }
    if @editing is some(id) {
      <LotForm
        key={id}
        id={id}
        saved={state.house.lots.first_where(it => it.id == id)}
        on.close={@editing = none}
      />
    }
  </section>
}

view LotForm(id: LotId, saved: Lot?, on.close) {
  var opened = saved
  var material: Int? = saved.map(it => Int(it.material))
  var quantity: Quantity? = saved?.quantity
  var bought: Date? = saved?.bought

  fn save() {
    lot = Lot {
      id,
      material: MaterialId(@material else return),
      quantity: @quantity else return,
      bought: @bought else return,
      arrives: @opened?.arrives,
    }

    if state.change(it => changes.put_lot(edit it, lot, @opened)) { on.close() }
  }

  fn remove() {
    if state.change(it => it.lots.retain(lot => lot.id != id)) { on.close() }
  }

  <FormDialog
    title={if saved is none { "New lot" } else { "Edit lot" }}
    can_remove={saved is not none}
    on.save={save()}
    on.remove={remove()}
    on.close={on.close()}
  >
    <label>
      "Material"
      <select value={edit @material} required autofocus>
        <MaterialOptions materials={state.house.materials}/>
      </select>
    </label>
    <div class="fields">
      <label>
        "Quantity" <input name="quantity" inputmode="numeric" value={edit @quantity} required/>
      </label>
      <Wanted field="quantity" text={quantity_wanted}/>
      <label>"Bought on" <input name="bought" type="date" value={edit @bought} required/></label>
      <Wanted field="bought" text={date_wanted(latest: state.house.start)}/>
    </div>
    if @opened?.arrival_after(state.house.first_day()) is some(day) {
      <p class="muted arrival">
        "It arrives on {wording.date(day)}. If it has come already, remove it and add it again."
      </p>
    }
    <p class="muted">
      "This leaves the money in hand alone. If you've bought something since "
      "{wording.date(state.house.first_day())}, add it with Record progress."
    </p>
  </FormDialog>
}
