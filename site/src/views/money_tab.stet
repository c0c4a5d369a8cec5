// The money in hand, the money that's expected, and the rent.
import fields
import extra/data_table
import ../rules/calendar { Date }
import ../rules/changes
import ../rules/funds
import ../rules/house { House, Income, Repeat, Shillings, shillings_wanted }
import ../state
import ../wording
import ./forms {
  AddButton, EditButton, FormDialog, Intro, NameField, SavedNumber, Wanted, date_wanted,
}

pub view MoneyTab() {
  house = state.house

  <section>
    <Intro title="Money" text="A stage only begins once all of its cost is in hand."/>
    <div class="panel fields">
      <label>
        "In hand on {wording.date(house.first_day())} (KSh)"
        <SavedNumber
          label="In hand on {wording.date(house.first_day())} (KSh)"
          saved={house.savings}
          accept={number => Shillings.of(number)}
          wanted={shillings_wanted}
          on.save={state.change(it => it.savings = value)}
        />
      </label>
      <label>
        "Rent each month (KSh)"
        <SavedNumber
          label="Rent each month (KSh)"
          saved={house.rent}
          accept={number => Shillings.of(number)}
          wanted={shillings_wanted}
          on.save={state.change(it => it.rent = value)}
        />
      </label>
      <label>
        <input
          type="checkbox"
          checked={house.builds_with_rent}
          on.change={state.change(it => it.builds_with_rent = checked)}
        />
        "After the move, build with the rent too"
      </label>
    </div>
  </section>
  <Incomes/>
}

data Row { id: Int, source: Text, repeats: Text, next: Text, amount: Int }
Row is fields.Fields

const columns = [
  data_table.column("source", "Source"),
  data_table.column("repeats", "Comes", sortable: false),
  data_table.column("next", "Next", sortable: false),
  data_table.column("amount", "Amount (KSh)", numeric: true),
  data_table.actions_column("Edit"),
]

fn row_for(house: House, income: Income) -> Row {
  until = if income.until is some(date) {
    " until {wording.date(calendar.day_of(date))}"
  } else {
    ""
  }

  Row {
    id: income.id,
    source: income.name,
    repeats: "{income.repeat.label}{until}",
    next: funds.payments_of(house, income).first().map(it => wording.date(it.day))
      else "No more to come",
    amount: income.amount,
  }
}

view Incomes() {
  var editing: Int? = none
  live table = data_table.table(
    state.house.incomes.map(it => row_for(state.house, it)),
    row => "{row.id}",
    columns,
    is_paged: false,
  )

  <section>
    <Intro
      title="Expected money"
      text="Enter only what can go into the house. Anything dated up to {wording.date(state.house.first_day())} is taken to be part of the money in hand."
    >
      <AddButton label="Add money" on.click={@editing = state.new_id()}/>
    </Intro>
    <data_table.Table
      class="panel"
      table={@table}
      label="Expected money"
      empty="Add what you can put aside each month, or a payout that's coming."
    >
      view cell(row, field) {
        match field {
          "actions" => <EditButton name={row.source} on.click={@editing = row.id}/>
          "amount" => "{row.amount.with_commas()}"
          else => "{@table.cell_text(row, field)}"
        }
      }
    </data_table.Table>
    if @editing is some(id) {
      <IncomeForm
        key={id}
        id={id}
        saved={state.house.incomes.first_where(it => it.id == id)}
        on.close={@editing = none}
      />
    }
  </section>
}

view IncomeForm(id: Int, saved: Income?, on.close) {
  var opened = saved
  var name = saved?.name else ""
  var amount: Shillings? = saved?.amount
  var repeat = saved?.repeat else :monthly
  var first: Date? = saved?.first
  var until: Date? = saved?.until

  fn save() {
    income = Income {
      id,
      name: @name.trim(),
      amount: @amount else return,
      first: @first else return,
      repeat: @repeat,
      until: if @repeat is :once { none } else { @until },
    }

    if state.change(it => changes.put_income(edit it, income, @opened)) { on.close() }
  }

  fn remove() {
    if state.change(it => it.incomes.retain(income => income.id != id)) { on.close() }
  }

  <FormDialog
    title={if saved is none { "New money" } else { "Edit money" }}
    can_remove={saved is not none}
    on.save={save()}
    on.remove={remove()}
    on.close={on.close()}
  >
    <NameField name={edit @name} example="Chama payout"/>
    <div class="fields">
      <label>
        "Amount (KSh)" <input name="amount" inputmode="numeric" value={edit @amount} required/>
      </label>
      <Wanted field="amount" text={shillings_wanted}/>
      <label>
        "How often"
        <select value={edit @repeat}>
          for choice in Repeat.all { <option value={choice.name}>{choice.label}</option> }
        </select>
      </label>
    </div>
    <div class="fields">
      <label>
        if @repeat is :once { "Date" } else { "First date" } <input
          name="first"
          type="date"
          value={edit @first}
          required
        />
      </label>
      <Wanted field="first" text={date_wanted()}/>
      if @repeat is not :once {
        <label>
          "Last date, if any"
          <input name="until" type="date" value={edit @until} min={@first.map(date => "{date}")}/>
        </label>
        <Wanted field="until" text={date_wanted(earliest: @first)}/>
      }
    </div>
  </FormDialog>
}
