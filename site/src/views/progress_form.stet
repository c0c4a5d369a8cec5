// Pins the finished work, and starts the plan afresh from a date and the money in hand then.
import widgets/toasts
import ../progress { Culprit, LoadKey, Reckoning, Recount, Review }
import ../rules/calendar { Date }
import ../rules/changes { Progress }
import ../rules/house { JobId, Shillings, shillings_wanted }
import ../rules/shopping { Line }
import ../state
import ../wording { shillings }
import ./begun_jobs { BegunJobs }
import ./forms { FormDialog, Wanted, date_wanted, leaves_text }
import ./loads { Loads }
import ./stocktake { LotCounts, NewLot, NewLots }

pub view ProgressForm(just_finished: List<JobId>, on.close) {
  var date: Date? = if state.today() < state.house.start {
    state.house.start
  } else {
    state.today()
  }

  var opened = changes.last_recorded(state.house)
  var done = progress.with_done(state.house, @opened.done, just_finished)
  var begun = @opened.begun
  var recounts: List<Recount> = state.house.lots.map(lot => Recount { id: lot.id })
  var ticked_loads = List<LoadKey>()
  var new_lots = List<NewLot>()
  var first_lot_id = state.new_id()

  live review = progress.review(state.house, state.stages, @date else state.house.start, @done)
  live reckoning = @review.reckon(
    state.house,
    @ticked_loads,
    @new_lots.filter_map(row => row.use()),
    @first_lot_id,
  )

  // While this is empty, the suggested sum is used.
  var counted: Shillings? = none
  var is_typed = false

  fn tick(id: JobId, is_done: Bool) {
    @done = if is_done {
      progress.with_done(state.house, @done, [id])
    } else {
      progress.without_done(state.house, @done, id)
    }

    // A job can't be newly begun while it waits for one that's unticked.
    can_be_begun = @review.unfinished.filter(it => it.waits_for.is_empty()).map(it => it.job.id)
    @begun.retain(it => @opened.begun.has(it) or can_be_begun.has(it))
  }

  fn save() {
    news = Progress {
      date: @date else return,
      savings: @counted else @reckoning.suggested(),
      done: @done,
      begun: @begun,
      lots: progress.lots_left(state.house, @review.piles, @recounts)
        + @reckoning.load_lots
        + @new_lots.filter_map(row => row.lot()),
    }

    if state.change(it => changes.record_progress(edit it, news, @opened)) {
      toasts.show(
        "Replanned from {wording.date(calendar.day_of(news.date))}, with {shillings(news.savings)} in hand."
      )
      on.close()
    }
  }

  <FormDialog
    title="Record progress"
    save_label="Pin and replan"
    on.save={save()}
    on.close={on.close()}
  >
    <div class="fields">
      <label>"Replan from" <input name="date" type="date" value={edit @date} required/></label>
      <Wanted field="date" text={date_wanted()}/>
      <label>
        "Money in hand that day (KSh)"
        <input
          name="counted"
          inputmode="numeric"
          value={edit @counted}
          placeholder={@reckoning.suggested().with_commas()}
          required={@is_typed}
          on.input={@is_typed = leaves_text(event)}
        />
      </label>
      <Wanted field="counted" text={shillings_wanted}/>
    </div>
    <ExpectedSum reckoning={@reckoning} culprit={@reckoning.culprit(@done, @opened.done)}/>
    <DoubtsAboutSum review={@review} unticked_loads={@reckoning.unticked_loads}/>
    if not state.house.jobs.is_empty() {
      <fieldset>
        <legend>"Finished jobs"</legend>
        <div class="checklist">
          for job in state.house.jobs {
            <label>
              <input type="checkbox" checked={@done.has(job.id)} on.change={tick(job.id, checked)}/>
              {job.name}
            </label>
          }
        </div>
        if not @opened.done.is_empty() {
          <small class="muted">"Unticking a job puts nothing back on the site."</small>
        }
      </fieldset>
    }
    if not @review.unfinished.is_empty() {
      <BegunJobs offered={@review.unfinished} begun={edit @begun}/>
    }
    if not @review.loads.is_empty() {
      <Loads loads={@review.loads} ticked={edit @ticked_loads}/>
    }
    if not @review.piles.is_empty() {
      <LotCounts house={state.house} piles={@review.piles} recounts={edit @recounts}/>
    }
    if not state.house.materials.is_empty() {
      <NewLots house={state.house} latest={@date} rows={edit @new_lots}/>
    }
  </FormDialog>
}

view ExpectedSum(reckoning: Reckoning, culprit: Culprit) {
  (expected, suggested) = (reckoning.expected, reckoning.suggested())

  if expected < 0 {
    <p class="alert warning expected">
      "{why_short(culprit, shillings(-expected))} "
      "Check the date and the ticks, or type what you really have. An empty field means nothing in hand."
    </p>
  } else {
    <p class="muted expected">
      "If the money came as expected and the jobs cost what you entered, you have {shillings(expected)}. "
      "If not, type what you really have."
      if expected > suggested { " A plan can only begin with up to {shillings(suggested)}." }
    </p>
  }
}

fn why_short(culprit: Culprit, amount: Str) -> Text {
  cost_more = "cost {amount} more than the money expected by that day."
  match culprit {
    :earlier_date => "Taking off the money expected since that day leaves you {amount} short."
    :ticked_jobs => "The ticked jobs {cost_more}"
    :new_lots => "The new lots {cost_more}"
    :ticked_jobs_and_new_lots => "The ticked jobs and the new lots {cost_more}"
  }
}

// What may make the sum too high or too low.
view DoubtsAboutSum(review: Review, unticked_loads: List<Line>) {
  if not unticked_loads.is_empty() {
    <p class="alert warning still-counted">
      "That sum still counts {shillings(unticked_loads.sum(it => it.cost()))} that the plan had you spend on unfinished jobs. "
      "Tick each load below that you've paid for."
    </p>
  }
  if review.may_have_saved_rent {
    <p class="muted left-out-of-sum">
      "That leaves out any rent that you've saved since moving in."
    </p>
  }
  if review.cost_unpinned > 0 {
    <p class="muted left-out-of-sum">
      "That leaves out the {shillings(review.cost_unpinned)} that the unticked jobs were pinned at, which you may still have."
    </p>
  }
}
