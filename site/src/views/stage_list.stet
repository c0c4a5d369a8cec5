// The stages in order, with the pauses between them.
import icons { Icon }
import ../navigation
import ../pauses { Pause }
import ../report { StageReport }
import ../rules/house { House, Job }
import ../rules/open_work
import ../wording { shillings }
import ./materials_dialog { MaterialsDialog }

pub view StageList(house: House, stages: List<StageReport>) {
  <section aria-labelledby="stages-title">
    <h2 id="stages-title">"The stages"</h2>
    <StandingWork house={house}/>
    if stages.is_empty() and house.jobs.any(job => not job.is_done()) {
      <p class="muted">"No stage can begin yet."</p>
    }
    <ol class="stages">
      for summary in stages {
        <li>
          if summary.pause_before is some(pause) {
            <PauseNote
              pause={pause}
              is_bare={summary.number == 1 and not house.jobs.any(job => job.is_standing())}
            />
          } else if summary.number > 1 {
            <p class="straight-on">"No pause is needed."</p>
          }
          <StageCard house={house} summary={summary}/>
          if summary.ends_with_move {
            <p class="move-note">
              <Icon name={icons.key_round}/>
              "Move in on {wording.date(summary.stage.to)}, and stop renting"
            </p>
          }
        </li>
      }
    </ol>
  </section>
}

view StandingWork(house: House) {
  pinned = house.jobs.filter(job => job.is_done())
  begun = house.jobs.filter(job => job.is_standing() and not job.is_done())

  if not pinned.is_empty() {
    <p class="pinned">
      <Icon name={icons.pin}/>
      <span><strong>"Finished: "</strong> {names_of(pinned)}</span>
    </p>
  }
  if not begun.is_empty() {
    <p class="begun">
      <Icon name={icons.hammer}/>
      <span><strong>"Begun, and planned whole: "</strong> {names_of(begun)}</span>
    </p>
  }
}

fn names_of(jobs: [Job]) -> Text {
  wording.list(jobs.map(job => if open_work.is_sheltered(job) {
    "{job.name} (under a temporary cover)"
  } else {
    job.name
  }))
}

// On a bare plot, there's nothing yet to sit through the rains.
view PauseNote(pause: Pause, is_bare: Bool) {
  <p class="pause" class.wet={pause.rainy_days > 0}>
    <Icon
      name={
        if pause.rainy_days > 0 {
          icons.cloud_rain
        } else if pause.reason is :delivery {
          icons.truck
        } else {
          icons.piggy_bank
        }
      }
    />
    <span>
      "Pause {wording.duration(pause.days)} {pause.reason.label}."
      if not pause.sheltered.is_empty() {
        " Check the temporary cover on {wording.list(pause.sheltered.map(job => job.name))}, "
        "which has to last through {wording.duration(pause.rainy_days)} of rains."
      } else if pause.rainy_days > 0 and not is_bare {
        " The site sits safely through {wording.duration(pause.rainy_days)} of rains."
      }
    </span>
  </p>
}

view StageCard(house: House, summary: StageReport) {
  var shows_materials = false
  stage = summary.stage

  <article
    class="stage"
    id="stage-{summary.number}"
    aria-label="Stage {summary.number}"
    tabindex="-1"
  >
    <header>
      <span class="stage-number" aria-hidden="true">{summary.number}</span>
      <h3>
        <small>"Stage {summary.number}"</small> <span class="dates">
          {wording.span(stage.from, stage.to)}
        </span>
      </h3>
      <p class="price">
        <strong>{shillings(summary.cost)}</strong> <small>
          "leaves {shillings(summary.left_over)}"
        </small>
      </p>
    </header>
    if summary.buying_starts is some(day) {
      <p class="buying"><Icon name={icons.truck}/>"Buying starts on {wording.date(day)}"</p>
    }
    <ul class="steps">
      for step in stage.steps key step.job.id {
        <li>
          <span class="name">
            {step.job.name}
            if step.job.covered_by is some(id) and house.job(id) is some(cover) {
              <Icon
                name={icons.umbrella}
                role="img"
                aria-label="Vulnerable until “{cover.name}” is done"
                data-tip="Vulnerable until “{cover.name}” is done"
              />
            }
          </span>
          <span class="when">{wording.span(step.from, step.to())}</span>
          <span class="cost">{step.cost(house).with_commas()}</span>
        </li>
      }
    </ul>
    if not summary.rained_on.is_empty() {
      <p class="alert warning">
        "Rain may fall on {wording.list(summary.rained_on.map(job => job.name))} during this stage. "
        "Keep tarpaulins ready, and don't stop until it's covered."
      </p>
    }
    <footer>
      if not summary.rooms_finished.is_empty() {
        <p class="finishes">
          <Icon name={icons.door_open}/>
          "Finishes {wording.list(summary.rooms_finished.map(room => room.name))}"
        </p>
      }
      <button
        class="small"
        aria-label="Materials list for stage {summary.number}"
        on.click={@shows_materials = true}
      >
        <Icon name={icons.shopping_basket}/>"Materials list"
      </button>
      <button
        class="small"
        aria-label="Pin stage {summary.number} as finished"
        on.click={navigation.start_pinning(stage.steps.map(step => step.job.id))}
      >
        <Icon name={icons.pin}/>"Pin as finished"
      </button>
    </footer>
  </article>
  if @shows_materials {
    <MaterialsDialog house={house} summary={summary} on.close={@shows_materials = false}/>
  }
}
