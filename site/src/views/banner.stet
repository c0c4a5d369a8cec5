// The one thing, if any, that the family should know before it trusts the plan.
import ../example
import ../navigation
import ../state
import ../wording
import ./house_dialog { replace_house }

pub view Banner() {
  if state.is_unreadable {
    <p class="banner" role="alert">
      <span>
        "The house that was saved in this browser couldn't be read, so this is the example. If you saved a copy, open that."
      </span>
    </p>
  } else if state.is_example {
    <p class="banner">
      <span>
        <strong>"This is an example."</strong>
        " Change its rooms, jobs and prices to match your house, or begin with nothing."
      </span>
      <button class="small" on.click={_ = await replace_house(example.empty(state.today()))}>
        "Start our own"
      </button>
    </p>
  } else if state.is_out_of_date {
    <p class="banner">
      <span>
        "This plan was worked out from {wording.date(state.house.first_day())}. What has happened since?"
      </span>
      <button class="small" on.click={navigation.start_pinning([])}>"Replan from today"</button>
    </p>
  }
}
