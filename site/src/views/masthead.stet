// The top of the page, which is the same on every tab.
import icons { Icon }
import ../navigation
import ../state
import ../wording

pub view Masthead() {
  <header class="masthead">
    <div class="brand">
      <Icon name={icons.brick_wall}/>
      <div><strong>"Haba na Haba"</strong> <small>"House building in stages"</small></div>
    </div>
    <button
      class="icon ghost"
      aria-label="Undo"
      data-tip="Undo"
      disabled={not state.can_undo}
      on.click={state.undo_change()}
    >
      <Icon name={icons.undo_2}/>
    </button>
    <button
      class="icon ghost"
      aria-label="Redo"
      data-tip="Redo"
      disabled={not state.can_redo}
      on.click={state.redo_change()}
    >
      <Icon name={icons.redo_2}/>
    </button>
    <button class="record" aria-label="Record progress" on.click={navigation.start_pinning([])}>
      <Icon name={icons.pin}/><span class="wide-only">"Record progress"</span>
    </button>
  </header>
}

// Keeps the moving day in sight while the family edits, and says what the last change did to it.
pub view MoveStatus() {
  <p class="move-status" role="status">
    if state.outlook is not :planned(_) {
      <strong class="danger">"No safe plan"</strong>
    } else if state.move_day is some(day) {
      <strong>
        if day == state.house.first_day() {
          "Ready to live in"
        } else {
          "Move in {wording.date(day)}"
        }
      </strong>
      if state.earlier_move is some(earlier) and earlier != day and day != state.house.first_day() {
        <span class="badge" class.success={day < earlier} class.warning={day > earlier}>
          "{wording.duration((day - earlier).abs())} {if day < earlier { "sooner" } else { "later" }}"
        </span>
      }
    } else {
      <strong>"No moving day yet"</strong>
    }
  </p>
}
