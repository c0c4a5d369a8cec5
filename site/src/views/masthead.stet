// The top of the page, which is the same on every tab.
import icons { Icon }
import ../navigation
import ../state
import ../wording
import ./house_dialog { HouseDialog }

pub view Masthead() {
  var shows_house = false

  <header class="masthead" id="top">
    <div class="brand">
      <Icon name={icons.brick_wall}/>
      <div><strong>"Haba na Haba"</strong> <small>"House building in stages"</small></div>
    </div>
    <button
      class="icon ghost"
      aria-label="Undo"
      data-tip="Undo"
      disabled={not state.can_undo}
      on.click={state.undo_change()}
    >
      <Icon name={icons.undo_2}/>
    </button>
    <button
      class="icon ghost"
      aria-label="Redo"
      data-tip="Redo"
      disabled={not state.can_redo}
      on.click={state.redo_change()}
    >
      <Icon name={icons.redo_2}/>
    </button>
    <button
      class="icon ghost"
      aria-label="Name, save or open a house"
      data-tip="Name, save or open a house"
      on.click={@shows_house = true}
    >
      <Icon name={icons.folder_open}/>
    </button>
    <button class="record" aria-label="Record progress" on.click={navigation.start_pinning([])}>
      <Icon name={icons.pin}/><span class="wide-only">"Record progress"</span>
    </button>
  </header>
  if @shows_house { <HouseDialog on.close={@shows_house = false}/> }
}

// Keeps the moving day in sight while the family edits, and says what the last change did to it.
pub view MoveStatus() {
  <p class="move-status" role="status">
    if state.outlook is not :planned(_) {
      <strong class="danger">"No safe plan"</strong>
    } else if state.move_day is some(day) {
      <strong>
        if day == state.house.first_day() {
          "Ready to live in"
        } else {
          "Move in {wording.date(day)}"
        }
      </strong>
      if state.earlier_move is some(earlier) and earlier != day and day != state.house.first_day() {
        <span class="badge" class.success={day < earlier} class.warning={day > earlier}>
          "{wording.duration((day - earlier).abs())} {if day < earlier { "sooner" } else { "later" }}"
        </span>
      }
    } else {
      <strong>"No moving day yet"</strong>
    }
  </p>
}
