// The rainy months, and the unfinished states that can't be left out in them.
import icons { Icon }
import time
import ../rules/changes
import ../rules/house { House, Job, JobId }
import ../rules/open_work
import ../state
import ../wording
import ./forms { AddButton, FormDialog, Intro }

pub view RainsTab() {
  <section>
    <Intro
      title="Rainy months"
      text="Work that rain would harm is planned for the other months wherever it can be. When in doubt, count a month as rainy."
    />
    <div class="months" role="group" aria-label="Rainy months">
      for month in 1..=12 { <MonthButton month={time.Month(month)}/> }
    </div>
  </section>
  <Marks/>
}

view MonthButton(month: time.Month) {
  live is_rainy = state.house.rains.months.has(month)

  <button
    class="plain month"
    aria-label={wording.month(month)}
    aria-pressed={@is_rainy}
    on.click={state.change(it => it.rains.set(month, not @is_rainy))}
  >
    <Icon name={if @is_rainy { icons.cloud_rain } else { icons.sun }}/>
    {wording.short_month(month)}
  </button>
}

view Marks() {
  var is_adding = false
  live marked = state.house.jobs.filter(job => job.covered_by is not none)

  <section>
    <Intro
      title="What can't be left exposed"
      text="Once one of these is begun, no stage stops until the job that covers it is done. A mark also sets the order, since a cover waits for all that it covers. So work that belongs under a roof, such as a ceiling, should rest on the roof instead."
    >
      <AddButton label="Mark a job" on.click={@is_adding = true}/>
    </Intro>
    if @marked.is_empty() {
      <p class="panel empty">
        "Nothing is marked yet. Think of open trenches, bare timber, and walls without a roof."
      </p>
    } else {
      <ul class="panel list" tabindex="-1">
        for job in @marked { <Mark job={job}/> }
      </ul>
    }
    if @is_adding { <MarkForm on.close={@is_adding = false}/> }
  </section>
}

view Mark(job: Job) {
  cover = state.house.job(job.covered_by else return) else return

  <li>
    <Icon name={icons.umbrella}/>
    <div>
      <strong>{job.name}</strong> <small>"until “{cover.name}” is done"</small>
      if not job.is_done()
          and not cover.is_done()
          and not state.house.with_supports([cover.id]).has(job.id) {
        <small class="sets-order">
          "“{cover.name}” won't begin until this is finished. If this belongs under it, unmark this and have it rest on “{cover.name}” instead."
        </small>
      }
    </div>
    if job.is_standing() and not cover.is_done() {
      <label>
        <input
          type="checkbox"
          aria-label="{job.name} has a temporary cover"
          checked={open_work.is_sheltered(job)}
          on.change={state.change(it => open_work.set_sheltered(edit it, [job.id], checked))}
        />
        "Has a temporary cover"
      </label>
    }
    <button
      class="small ghost"
      aria-label="Unmark {job.name}"
      on.click={state.change(it => changes.mark_vulnerable(edit it, job.id, none))}
    >
      "Unmark"
    </button>
  </li>
}

// A job can't be covered by one that it rests on. Any other ring is refused, with its reason, at
// Save.
fn possible_covers(house: House, id: JobId) -> List<Job> {
  beneath = house.with_supports([id])
  house.jobs.filter(job => not beneath.has(job.id))
}

view MarkForm(on.close) {
  var job: Int? = none
  var cover: Int? = none
  live covers = if @job is some(id) { possible_covers(state.house, JobId(id)) } else { [] }

  fn save() {
    (id, cover_id) = (JobId(@job else return), JobId(@cover else return))
    if state.change(it => changes.mark_vulnerable(edit it, id, cover_id)) { on.close() }
  }

  <FormDialog title="Mark a job as vulnerable" on.save={save()} on.close={on.close()}>
    <label>
      "Rain would harm"
      <select value={edit @job} on.change={@cover = none} required>
        <option value="">"Choose a job…"</option>
        for choice in state.house.jobs if choice.covered_by is none {
          <option value="{Int(choice.id)}">{choice.name}</option>
        }
      </select>
    </label>
    <label>
      "Until this is done"
      <select value={edit @cover} required>
        <option value="">"Choose a job…"</option>
        for choice in @covers { <option value="{Int(choice.id)}">{choice.name}</option> }
      </select>
    </label>
  </FormDialog>
}
