// What the Plan tab shows when it has no plan, or only a part of one.
import icons { Icon }
import ../materials
import ../navigation { Tab }
import ../obstacles
import ../planner/covers { Danger, Shortfall }
import ../rules/calendar { Day }
import ../rules/changes
import ../rules/house { House, Job }
import ../rules/open_work
import ../state
import ../wording { shillings }

pub view GettingStarted(house: House) {
  <section class="notice panel">
    <h1>"Haba na haba hujaza kibaba."</h1>
    <p class="muted">
      "Little by little fills the measure. Tell the page about your house, and it will divide the work into stages."
    </p>
    obstacle = obstacles.move_obstacle(house)
    if obstacle is :rooms_need_jobs(_, _) { <p class="lead">{obstacle.explain()}</p> }
    <ol class="list">
      <StartStep
        tab={:rooms}
        is_done={not house.rooms.is_empty()}
        text="Add the rooms, and say what you need to move in"
      />
      <StartStep
        tab={:jobs}
        is_done={not house.jobs.is_empty()}
        text="Add the jobs, with their costs and order"
      />
      <StartStep
        tab={:money}
        is_done={house.savings > 0 or not house.incomes.is_empty()}
        text="Enter the money that you have and expect"
      />
      <StartStep
        tab={:rains}
        is_done={house.jobs.any(job => job.covered_by is not none)}
        text="Check the rainy months, and mark what can't get wet"
      />
    </ol>
  </section>
}

view StartStep(tab: Tab, is_done: Bool, text: Str) {
  <li class.done={is_done}>
    <Icon name={if is_done { icons.circle_check } else { icons.circle }}/>
    <div>{text}</div>
    <button on.click={navigation.show(tab)}>"Go to {tab.label}"</button>
  </li>
}

pub view DangerNotice(house: House, danger: Danger) {
  open = open_work.standing_open(house)
  ring = obstacles.ring_in_the_way(house, open_work.covers_needed(house))

  <section class="notice panel urgent" role="alert">
    <Icon name={icons.cloud_rain_wind}/>
    <h1>
      if open.all(job => job.is_done()) { "Finished work" } else { "Work that you've begun" }
      " is standing open to the rain"
    </h1>
    <ul>
      for job in open {
        if job.covered_by is some(id) and house.job(id) is some(cover) {
          <li>"“{job.name}” needs “{cover.name}”."</li>
        }
      }
    </ul>
    match danger {
      :short_of_money(shortfall) => <MissingMoney house={house} shortfall={shortfall}/>
      :late_delivery(rains_on, material) => <p>
        "{coming_rains(house, rains_on)} {material.name} takes {material.delivery_days.with_noun("day", "days")} to deliver, "
        "which is too long to cover it in time."
      </p>
      :late_lot(rains_on, lot) => <p>
        "{coming_rains(house, rains_on)} {materials.lot_name(house, lot)} won't arrive in time to cover it."
      </p>
      :cannot_be_covered => <p>
        if ring is some(reason) {
          "It can't be covered while {reason}"
        } else {
          "Covering it takes a job that lasts longer than its materials keep"
          if house.has_deliveries() { ", counting their delivery" }
          ". Split that into shorter jobs."
        }
      </p>
    }
    <p class="muted">
      "Any plan would leave it exposed, so none is proposed. If you protect it with tarpaulins or the like, the plan can go on."
    </p>
    <div class="row">
      if ring is not none {
        <button class="primary" on.click={navigation.show(:rains)}>"Go to Rains"</button>
      } else if danger is :cannot_be_covered {
        <button class="primary" on.click={navigation.show(:jobs)}>"Go to Jobs"</button>
      } else if danger is :late_delivery(_, _) | :late_lot(_, _) {
        <button class="primary" on.click={navigation.show(:prices)}>"Go to Prices"</button>
      } else {
        <button class="primary" on.click={navigation.show(:money)}>"Go to Money"</button>
      }
      <button
        on.click={state.change(
          it => open_work.set_sheltered(edit it, open.map(job => job.id), true)
        )}
      >
        "We've put a temporary cover on it"
      </button>
    </div>
  </section>
}

fn coming_rains(house: House, rains_on: Day) -> Text {
  if rains_on == house.first_day() { return "The rains are here." }
  "The rains begin on {wording.date(rains_on)}."
}

view MissingMoney(house: House, shortfall: Shortfall) {
  Shortfall { rains_on, cost, missing, needed_on } = shortfall

  <p>
    "{coming_rains(house, rains_on)} Covering it costs {shillings(cost)}, and you're "
    <strong>"{shillings(missing)} short"</strong> "."
    if not house.lots.is_empty() {
      " That allows for what's on the site, unless it would spoil by then."
    }
    if needed_on < rains_on {
      " It has to be found by {wording.date(needed_on)}, for the materials to be there in time."
    }
  </p>
}

pub view LeftOut(house: House, jobs: List<Job>) {
  if not jobs.is_empty() {
    <section aria-labelledby="left-out-title">
      <h2 id="left-out-title">"Not planned yet"</h2>
      <ul class="panel list left-out">
        for job in jobs {
          <li>
            <div>{job.name} <small>{obstacles.why_left_out(house, job, jobs)}</small></div> <span>
              {house.cost(job).with_commas()}
            </span>
          </li>
        }
      </ul>
    </section>
  }
}
