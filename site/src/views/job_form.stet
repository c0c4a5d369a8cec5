// The form for one job.
import icons { Icon }
import text_search
import widgets/combobox { MultiSelect }
import ../obstacles
import ../rules/changes
import ../rules/house {
  Days, Job, JobId, MaterialId, Part, Quantity, RoomId, Shillings, Use, days_wanted,
  quantity_wanted, shillings_wanted,
}
import ../rules/shelf_life
import ../state
import ../wording { shillings }
import ./forms { FormDialog, MaterialOptions, NameField, Wanted }

// A row of the job's materials, which may be half filled.
data UseRow { key row: Int, material: Int?, quantity: Quantity? }

fn UseRow.use(self) -> Use? {
  Use { material: MaterialId(try @material), quantity: try @quantity }
}

pub view JobForm(id: JobId, saved: Job?, on.close) {
  var opened = saved
  var name = saved?.name else ""
  var room: Int? = saved?.room.map(it => Int(it))
  var part = saved?.part else :other
  var days: Days? = saved?.days
  var labour: Shillings? = saved?.labour else 0
  var rests_on: List<JobId> = saved?.rests_on else []
  var search = ""
  var is_search_refused = false
  var cover: Int? = saved?.covered_by.map(it => Int(it))
  var can_wait = saved?.can_wait else false
  var uses = rows_of(saved?.uses else [])

  live job = Job {
    id,
    name: @name.trim(),
    days: @days else 1,
    labour: @labour else 0,
    uses: @uses.filter_map(row => row.use()),
    rests_on: @rests_on,
    covered_by: @cover.map(it => JobId(it)),
    room: @room.map(it => RoomId(it)),
    can_wait: @can_wait,
    part: @part,
  }

  fn save() {
    if not @search.is_blank() {
      @is_search_refused = true
      Window.focus("rests-on")
      return
    }

    if state.change(it => changes.put_job(edit it, @job, @opened)) { on.close() }
  }

  <FormDialog
    title={if saved is none { "New job" } else { "Edit job" }}
    can_remove={saved is not none}
    on.save={save()}
    on.remove={if state.change(it => changes.remove_jobs(edit it, [id])) { on.close() }}
    on.close={on.close()}
  >
    <NameField name={edit @name} example="Walls up to the ring beam"/>
    <div class="fields">
      <label>
        "Room"
        <select value={edit @room}>
          <option value="">"Shared by several"</option>
          for choice in state.house.rooms {
            <option value="{Int(choice.id)}">{choice.name}</option>
          }
        </select>
      </label>
      <label>
        "Drawn as"
        <select value={edit @part}>
          for choice in Part.all { <option value={choice.name}>{choice.label}</option> }
        </select>
      </label>
    </div>
    <div class="fields">
      <label>
        "Days, including curing"
        <input name="days" inputmode="numeric" value={edit @days} required/>
      </label>
      <Wanted field="days" text={days_wanted}/>
      <label>
        "Labour and other costs (KSh)"
        <input name="labour" inputmode="numeric" value={edit @labour} required/>
      </label>
      <Wanted field="labour" text={shillings_wanted}/>
    </div>
    <Supports
      id={id}
      chosen={edit @rests_on}
      search={edit @search}
      is_refused={edit @is_search_refused}
    />
    <CoverField job={@job} cover={edit @cover}/>
    <label>
      <input type="checkbox" checked={edit @can_wait}/>
      "We can move in without it, unless a job that we need rests on it"
    </label>
    covered = state.house.jobs.filter(other => other.covered_by == id).map(other => other.name)
    if @can_wait and not covered.is_empty() {
      <small class="muted still-awaited">
        "It covers {wording.list(covered)}, so a room that needs that work still waits for it."
      </small>
    }
    <Uses rows={edit @uses}/>
    <Summary job={@job} pinned_cost={saved?.pin?.cost}/>
  </FormDialog>
}

fn rows_of(uses: [Use]) -> List<UseRow> {
  List.filled_by(uses.size, row => UseRow {
    row,
    material: Int(uses[row].material),
    quantity: uses[row].quantity,
  })
}

fn option_for(job: Job) -> combobox.Option {
  combobox.Option { value: "{Int(job.id)}", label: job.name }
}

// `search` is the text that hasn't been picked, and `is_refused` says that it has stopped a save.
view Supports(id: JobId, edit chosen: List<JobId>, edit search: Text, edit is_refused: Bool) {
  // A job that rests on this one isn't offered, since neither could then begin.
  live possible = state.house.jobs.filter(job => not state.house.with_supports([job.id]).has(id))

  <div class="supports">
    <label for="rests-on">"Rests on"</label>
    // This is above the field, since its list would hide anything below.
    if @is_refused {
      <small id="rests-on-problem" class="field-error" role="alert">
        "Rests on: Pick a job from the list, or clear the text."
      </small>
    }
    <MultiSelect
      id="rests-on"
      aria-invalid={@is_refused}
      aria-describedby={if @is_refused { "rests-on-problem" } else { none }}
      placeholder="Find a job"
      no_options="No such job"
      chosen={@chosen.filter_map(it => state.house.job(it).map(job => option_for(job)))}
      options={@possible.filter(job => text_search.contains(job.name, @search)).map(option_for)}
      on.search={
        @search = value
        if value.is_blank() { @is_refused = false }
      }
      on.change={@chosen = value.filter_map(option => JobId(try option.value.to_int()))}
    />
  </div>
}

view CoverField(job: Job, edit cover: Int?) {
  beneath = state.house.with_supports(job.rests_on)

  <label>
    "Can it be left in the rain?"
    <select value={edit @cover}>
      <option value="">"Yes, it comes to no harm"</option>
      for other in state.house.jobs {
        if other.id == job.covered_by or (other.id != job.id and not beneath.has(other.id)) {
          <option value="{Int(other.id)}">"Not until “{other.name}” is done"</option>
        }
      }
    </select>
  </label>
}

view Uses(edit rows: List<UseRow>) {
  <fieldset class="uses" tabindex="-1">
    <legend>"Materials"</legend>
    if not @rows.is_empty() {
      <small class="muted">"Quantities are whole numbers, so round up any part."</small>
    }
    for i, use in @rows {
      <div class="use">
        <select aria-label="Material {i + 1}" value={edit @rows[i].material} required>
          <MaterialOptions materials={state.house.materials}/>
        </select>
        <input
          name="quantity-{use.row}"
          aria-label="Quantity {i + 1}"
          placeholder="How many"
          inputmode="numeric"
          value={edit @rows[i].quantity}
          required
        />
        <Wanted field="quantity-{use.row}" text={quantity_wanted}/>
        <button
          type="button"
          class="icon ghost"
          aria-label="Take off material {i + 1}"
          on.click={@rows.retain(it => it.row != use.row)}
        >
          <Icon name={icons.x}/>
        </button>
      </div>
    }
    <button
      type="button"
      class="small"
      on.click={@rows.push(UseRow { row: state.new_id(), material: none, quantity: none })}
    >
      <Icon name={icons.plus}/>"Add a material"
    </button>
  </fieldset>
}

view Summary(job: Job, pinned_cost: Int?) {
  if pinned_cost is some(cost) {
    <p class="job-total">"It's pinned as finished, at " <strong>{shillings(cost)}</strong></p>
  } else {
    match shelf_life.wont_keep_if_all_bought(state.house, job) {
      some(:for_the_job(material)) => <p class="alert warning">
        "{material.name} won't keep for {job.days} days. Split this into shorter jobs, or it can't be planned."
      </p>
      some(:with_delivery(material)) => <p class="alert warning">
        "{obstacles.spoils_in_delivery(material, job)} This can only be planned if it takes all of that from the site."
      </p>
      none => {}
    }
    <p class="job-total">
      "With its materials, it costs " <strong>{shillings(state.house.cost(job))}</strong>
    </p>
  }
}
