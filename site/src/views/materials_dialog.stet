// What to buy for one stage, and on which day.
import fields
import icons { Icon }
import extra/data_table
import widgets/dialog
import widgets/toasts
import ../materials { ShoppingDay }
import ../report { StageReport }
import ../rules/calendar
import ../rules/house { House, Lot }
import ../wording { shillings }
import ./forms { MaterialCell }

data Row {
  id: Int,
  material: Text,
  arrival: Text,
  amount: Text,
  use_by: Text,
  price: Text,
  cost: Text,
}

Row is fields.Fields

const columns = [
  data_table.column("material", "Material", sortable: false),
  data_table.column("amount", "Amount", sortable: false),
  data_table.column("use_by", "Use by", sortable: false),
  data_table.column("price", "Each (KSh)", sortable: false, numeric: true),
  data_table.column("cost", "Cost (KSh)", sortable: false, numeric: true),
]

data SiteRow { id: Int, material: Text, arrival: Text, amount: Text, use_by: Text, bought: Text }
SiteRow is fields.Fields

const site_columns = [
  data_table.column("material", "Material", sortable: false),
  data_table.column("amount", "Amount", sortable: false),
  data_table.column("use_by", "Use by", sortable: false),
  data_table.column("bought", "Bought", sortable: false),
]

action copy_list(message: Text) {
  skip if running

  if await Clipboard.write(message) {
    toasts.show("Copied. Paste it into a message to your hardware shop.", kind: :success)
  } else {
    toasts.show("This browser wouldn't copy the list.", kind: :error)
  }
}

pub view MaterialsDialog(house: House, summary: StageReport, on.close) {
  live shopping_days = materials.shopping_days(house, summary.stage)
  live taken = materials.from_the_site(house, summary.stage)
  live bill = materials.bill(house, summary.stage)

  <dialog.Dialog
    class="wide-dialog"
    aria-label="Materials for stage {summary.number}"
    on.close={on.close()}
  >
    <h2>"Materials for stage {summary.number}"</h2>
    <p class="muted">"{house.name}, {wording.span(summary.stage.from, summary.stage.to)}"</p>
    if @shopping_days.is_empty() {
      <p class="empty">"There's nothing to buy for this stage."</p>
    }
    for shopping_day in @shopping_days {
      <ShoppingTable
        shopping_day={shopping_day}
        is_held_back={shopping_day.day > summary.stage.from}
      />
    }
    if not @taken.is_empty() { <SiteTable house={house} taken={@taken}/> }
    <dl class="totals">
      <div><dt>"Materials"</dt><dd>{shillings(@bill.materials)}</dd></div>
      <div>
        <dt>"Labour and other costs"</dt><dd>{shillings(@bill.labour)}</dd>
      </div>
      if summary.buying_starts is not none {
        <div><dt>"The whole stage"</dt><dd>{shillings(summary.cost)}</dd></div>
        <div class="ahead">
          <dt>"Pay with the orders before {wording.date(summary.stage.from)}"</dt>
          <dd>{shillings(@bill.paid_ahead)}</dd>
        </div>
      }
      <div>
        <dt>"Have in hand on {wording.date(summary.stage.from)}"</dt>
        <dd>{shillings(summary.cost - @bill.paid_ahead)}</dd>
      </div>
    </dl>
    <footer class="buttons">
      <button
        disabled={@shopping_days.is_empty()}
        on.click={copy_list(materials.as_message(house, summary.number, summary.stage))}
      >
        <Icon name={icons.clipboard}/>"Copy as a message"
      </button>
      <button on.click={Window.print()}><Icon name={icons.printer}/>"Print"</button>
      <button class="primary" on.click={on.close()}>"Close"</button>
    </footer>
  </dialog.Dialog>
}

view ShoppingTable(shopping_day: ShoppingDay, is_held_back: Bool) {
  live title = "Buy on {wording.date(shopping_day.day)}"
  live rows = shopping_day.lines.map(line => Row {
    id: Int(line.material.id),
    material: line.material.name,
    arrival: line.arrival().map(day => "Arrives {wording.date(day)}") else "",
    amount: materials.amount(line.material, line.quantity),
    use_by: materials.use_by(line).map(day => wording.date(day)) else "",
    price: line.material.price.with_commas(),
    cost: line.cost().with_commas(),
  })

  live table = data_table.table(@rows, row => "{row.id}", columns, is_paged: false)

  <h3>
    {@title} if is_held_back { <span class="badge warning">"Held back to stay fresh"</span> }
  </h3>
  <data_table.Table table={@table} label={@title}>
    view cell(row, field) {
      if field == "material" {
        <MaterialCell name={row.material} arrival={row.arrival}/>
      } else {
        "{@table.cell_text(row, field)}"
      }
    }
  </data_table.Table>
}

view SiteTable(house: House, taken: List<(Lot, Int)>) {
  live rows = taken.map(((lot, quantity)) => SiteRow {
    id: Int(lot.id),
    material: house.material_of(lot).name,
    arrival: materials.arrival_of(house, lot),
    amount: materials.amount(house.material_of(lot), quantity),
    use_by: house.use_by(lot).map(day => wording.date(day)) else "",
    bought: wording.date(calendar.day_of(lot.bought)),
  })

  live table = data_table.table(@rows, row => "{row.id}", site_columns, is_paged: false)

  <h3>"From the site"</h3>
  <data_table.Table class="from-site" table={@table} label="From the site">
    view cell(row, field) {
      if field == "material" {
        <MaterialCell name={row.material} arrival={row.arrival}/>
      } else {
        "{@table.cell_text(row, field)}"
      }
    }
  </data_table.Table>
}
