// Pins the finished work, and starts the plan afresh from a date and the money in hand then.
import widgets/toasts
import ../progress { Recount }
import ../rules/calendar { Date }
import ../rules/changes { Progress }
import ../rules/house { JobId, Shillings, Use, shillings_wanted }
import ../rules/shopping
import ../state
import ../wording { shillings }
import ./begun_jobs { BegunJobs }
import ./forms { FormDialog, Wanted, date_wanted, leaves_text }
import ./loads { LoadKey, Loads, key_of }
import ./stocktake { LotCounts, NewLot, NewLots }

pub view ProgressForm(just_finished: List<JobId>, on.close) {
  var date: Date? = if state.today() < state.house.start {
    state.house.start
  } else {
    state.today()
  }

  var opened = changes.last_recorded(state.house)
  var done = progress.with_done(state.house, @opened.done, just_finished)
  var begun = @opened.begun
  live unfinished =
    progress.maybe_begun(state.house, state.stages, @date else state.house.start, @done)
  var recounts: List<Recount> = state.house.lots.map(lot => Recount { id: lot.id })
  live piles =
    progress.expected_piles(state.house, state.stages, @date else state.house.start, @done)
  var new_lots = List<NewLot>()
  live loads = shopping.loads_before(
    state.house,
    state.stages,
    calendar.day_of(@date else state.house.start),
    @done,
  )
  var ticked_loads = List<LoadKey>()
  var first_lot_id = state.new_id()
  live load_lots =
    progress.lots_from(@loads.filter(it => @ticked_loads.has(key_of(it))), @first_lot_id)
  live bought = @load_lots.map(lot => Use { material: lot.material, quantity: lot.quantity })
    + @new_lots.filter_map(row => row.use())
  live expected = progress.expected_balance(
    state.house,
    @date else state.house.start,
    @done,
    @piles,
    bought: @bought,
  )
  live unpinned = progress.cost_unpinned(state.house, @done)
  live suggested = progress.savings_for(@expected)

  // While this is empty, the suggested sum is used.
  var counted: Shillings? = none
  var is_typed = false

  fn tick(id: JobId, is_done: Bool) {
    @done = if is_done {
      progress.with_done(state.house, @done, [id])
    } else {
      progress.without_done(state.house, @done, id)
    }

    // A job can't be newly begun while it waits for one that's unticked.
    can_be_begun = @unfinished.filter(it => it.waits_for.is_empty()).map(it => it.job.id)
    @begun.retain(it => @opened.begun.has(it) or can_be_begun.has(it))
  }

  fn save() {
    news = Progress {
      date: @date else return,
      savings: @counted else @suggested,
      done: @done,
      begun: @begun,
      lots: progress.lots_left(state.house, @piles, @recounts)
        + @load_lots
        + @new_lots.filter_map(row => row.lot()),
    }

    if state.change(it => changes.record_progress(edit it, news, @opened)) {
      toasts.show(
        "Replanned from {wording.date(calendar.day_of(news.date))}, with {shillings(news.savings)} in hand."
      )
      on.close()
    }
  }

  <FormDialog
    title="Record progress"
    save_label="Pin and replan"
    on.save={save()}
    on.close={on.close()}
  >
    <div class="fields">
      <label>"Replan from" <input name="date" type="date" value={edit @date} required/></label>
      <Wanted field="date" text={date_wanted()}/>
      <label>
        "Money in hand that day (KSh)"
        <input
          name="counted"
          inputmode="numeric"
          value={edit @counted}
          placeholder={@suggested.with_commas()}
          required={@is_typed}
          on.input={@is_typed = leaves_text(event)}
        />
      </label>
      <Wanted field="counted" text={shillings_wanted}/>
    </div>
    if @expected < 0 {
      <p class="alert warning expected">
        if not @bought.is_empty() {
          if @done.all(id => @opened.done.has(id)) {
            "The new lots"
          } else {
            "The ticked jobs and the new lots"
          }
          " cost {shillings(-@expected)} more than the money expected by that day. "
        } else if @done.is_empty() {
          "Taking off the money expected since that day leaves you {shillings(-@expected)} short. "
        } else {
          "The ticked jobs cost {shillings(-@expected)} more than the money expected by that day. "
        }
        "Check the date and the ticks, or type what you really have. An empty field means nothing in hand."
      </p>
    } else {
      <p class="muted expected">
        "If the money came as expected and the jobs cost what you entered, you have {shillings(@expected)}. "
        "If not, type what you really have."
        if @expected > @suggested { " A plan can only begin with up to {shillings(@suggested)}." }
      </p>
    }
    unticked = @loads.filter(it => not @ticked_loads.has(key_of(it)))
    if not unticked.is_empty() {
      <p class="alert warning still-counted">
        "That sum still counts {shillings(unticked.sum(it => it.cost()))} that the plan had you spend on unfinished jobs. "
        "Tick each load below that you've paid for."
      </p>
    }
    if progress.may_have_saved_rent(state.house, @date else state.house.start, @done) {
      <p class="muted left-out-of-sum">
        "That leaves out any rent that you've saved since moving in."
      </p>
    }
    if @unpinned > 0 {
      <p class="muted left-out-of-sum">
        "That leaves out the {shillings(@unpinned)} that the unticked jobs were pinned at, which you may still have."
      </p>
    }
    if not state.house.jobs.is_empty() {
      <fieldset>
        <legend>"Finished jobs"</legend>
        <div class="checklist">
          for job in state.house.jobs {
            <label>
              <input type="checkbox" checked={@done.has(job.id)} on.change={tick(job.id, checked)}/>
              {job.name}
            </label>
          }
        </div>
        if not @opened.done.is_empty() {
          <small class="muted">"Unticking a job puts nothing back on the site."</small>
        }
      </fieldset>
    }
    if not @unfinished.is_empty() { <BegunJobs offered={@unfinished} begun={edit @begun}/> }
    if not @loads.is_empty() { <Loads loads={@loads} ticked={edit @ticked_loads}/> }
    if not @piles.is_empty() {
      <LotCounts house={state.house} piles={@piles} recounts={edit @recounts}/>
    }
    if not state.house.materials.is_empty() {
      <NewLots house={state.house} latest={@date} rows={edit @new_lots}/>
    }
  </FormDialog>
}
