// Every job, with its cost and its place in the order.
import fields
import extra/data_table
import ../planner/planner { Outlook }
import ../rules/house { House, Job, JobId }
import ../rules/stock { Portion }
import ../state
import ../wording { shillings }
import ./forms { AddButton, EditButton, Intro }
import ./job_form { JobForm }

data Row { id: Int, job: Text, note: Text, rests_on: Text, days: Int, cost: Int, stage: Text }
Row is fields.Fields

const columns = [
  data_table.column("job", "Job", width: 340, also_shows: ["note"]),
  data_table.column("rests_on", "Rests on", sortable: false, width: 280, searchable: false),
  data_table.column("days", "Days", numeric: true, searchable: false),
  data_table.column("cost", "Cost (KSh)", numeric: true, searchable: false),
  data_table.column("stage", "Stage"),
  data_table.actions_column("Edit"),
]

fn place_in_plan(outlook: Outlook, job: Job) -> Text {
  if job.is_done() { return "Done" }
  :planned(plan) = outlook else return "No date"
  index = plan.schedule.stages.find_where(stage => stage.steps.any(step => step.job.id == job.id))
  index.map(it => "Stage {it + 1}") else "No date"
}

fn row_for(house: House, outlook: Outlook, job: Job, taken: [Portion]) -> Row {
  var notes: List<Text> = [
    if job.room is some(id) and house.room(id) is some(room) { room.name } else { "Shared" },
  ]
  if job.covered_by is some(id) and house.job(id) is some(cover) {
    notes.push("vulnerable until {cover.name}")
  }

  saving = stock.worth_taken(house, taken)
  if saving > 0 { notes.push("{shillings(saving)} of its cost is on the site") }
  Row {
    id: Int(job.id),
    job: job.name,
    note: notes.join(" · "),
    rests_on: job.rests_on.filter_map(id => house.job(id)?.name).join(", "),
    days: job.days,
    cost: job.pin?.cost else house.cost(job),
    stage: place_in_plan(outlook, job),
  }
}

pub view JobsTab() {
  var editing: JobId? = none
  live taken = Map.of(state.stages.flat_map(it => it.steps), it => (it.job.id, it.sources.taken))
  live rows = state.house.jobs.map(
    job => row_for(state.house, state.outlook, job, @taken.get(job.id) else [])
  )
  live table = data_table.table(@rows, row => "{row.id}", columns, is_paged: false)

  <section>
    <Intro
      title="Jobs"
      text="Each job is done in one go. Say what it rests on, and the plan works out the order."
    >
      if not @rows.is_empty() {
        <data_table.Search table={@table} label="Search the jobs"/>
      }
      <AddButton label="Add a job" on.click={@editing = JobId(state.new_id())}/>
    </Intro>
    <data_table.Table
      class="panel"
      table={@table}
      label="Jobs"
      empty="Start from the ground: the trenches, the footings, the slab."
    >
      view cell(row, field) {
        match field {
          "job" => <div class="titled">{row.job} <small>{row.note}</small></div>
          "rests_on" if not row.rests_on.is_empty() => <div class="titled">{row.rests_on}</div>
          "cost" => "{row.cost.with_commas()}"
          "stage" => <span
            class="badge"
            class.success={row.stage == "Done"}
            class.warning={row.stage == "No date"}
          >
            {row.stage}
          </span>
          "actions" => <EditButton name={row.job} on.click={@editing = JobId(row.id)}/>
          else => "{@table.cell_text(row, field)}"
        }
      }
    </data_table.Table>
    if @editing is some(id) {
      <JobForm key={id} id={id} saved={state.house.job(id)} on.close={@editing = none}/>
    }
  </section>
}
