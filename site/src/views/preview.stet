// The drawing of the house, with a slider that moves it through the stages.
import icons { Icon }
import ../report { StageReport }
import ../rules/plan { Plan }
import ../scene
import ../wording
import ./drawing { Drawing }

pub view Preview(plan: Plan, stages: List<StageReport>) {
  // Until the slider is moved, the drawing follows the moving day.
  var chosen: Int? = none
  live stages_done =
    min(@chosen else (stages.first_where(it => it.ends_with_move)?.number else 0), stages.size)
  live day = stages.get(@stages_done - 1)?.stage.to else plan.schedule.house.first_day()
  live is_raining = stages.get(@stages_done)?.pause_before is some(pause) and pause.rainy_days > 0
  live label = if @stages_done == 0 { "As it stands" } else { "After stage {@stages_done}" }

  action play() {
    restart if running

    for count in 0..=stages.size {
      @chosen = count
      await sleep(1100ms)
    }
  }

  <figure class="preview">
    <Drawing bays={scene.bays(plan.schedule, @day)} is_raining={@is_raining}/>
    if not stages.is_empty() {
      <figcaption>
        <button
          class="icon"
          aria-label={if play.running { "Stop" } else { "Watch it go up" }}
          on.click={if play.running { play.stop() } else { play() }}
        >
          <Icon name={if play.running { icons.square } else { icons.play }}/>
        </button>
        <input
          type="range"
          aria-label="Stages finished in the drawing"
          aria-valuetext={@label}
          min="0"
          max={stages.size}
          value={@stages_done}
          on.input={
            play.stop()
            @chosen = value
          }
        />
        <p>
          <strong>{@label}</strong> <small>
            {wording.date(@day)} if @is_raining { ", rains ahead" }
          </small>
        </p>
      </figcaption>
    }
  </figure>
}
