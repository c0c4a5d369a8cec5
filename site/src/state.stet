// The house, which is saved in the browser, and the plan that follows from it.
import json
import locale
import storage
import tab
import time
import extra/undo
import widgets/toasts
import ./example
import ./planner/planner
import ./rules/calendar { Date, Day }
import ./rules/changes
import ./rules/house { House }
import ./rules/open_work
import ./rules/shopping
import ./rules/stage { Stage }

var opened_on = today()
var history = undo.History<House>.new(max_steps: 100)

// The moving day before the latest change, to show what that change did.
pub var earlier_move: Day? = none

live store = storage.slot(
  "house",
  example.house(@opened_on),
  from_text: read_house,
  on.outside_change: forget(),
)

pub live house = @store.value
pub live outlook = planner.outlook(@house)
pub live stages: List<Stage> = if @outlook is :planned(plan) { plan.schedule.stages } else { [] }
pub live is_blank = @house.rooms.is_empty() or @house.jobs.is_empty()

// After every event in a page test, the house's parts fit together.
tested claim changes.is_sound(@house)

// After every event in a page test, no temporary cover is on record that may have been taken off.
tested claim open_work.has_no_idle_shelter(@house)

// After every event in a page test, the plan is for the house as it now is, and wasn't refused.
tested claim match @outlook {
  :planned(plan) => plan.schedule.house == @house
  :in_danger(_) => not open_work.standing_open(@house).is_empty()
  :refused(_) => false
}

pub live move_day: Day? = if not @is_blank and @outlook is :planned(plan) {
  plan.schedule.move?.day
} else {
  none
}

pub live is_example = @store.found is none
pub live is_unreadable = @store.is_unreadable

// A phone may keep the page open for weeks.
var date_now = today()

task follow_the_date {
  run while tab.visible

  loop {
    @date_now = today()
    await sleep(1h)
  }
}

// A month has gone by, or the first stage, or the buying for any, should already have begun.
pub live is_out_of_date = {
  now = calendar.day_of(@date_now)
  now > @house.first_day() + 30
    or @stages.any(stage => (shopping.first_day_ahead(@house, stage) else stage.from) < now)
}

pub live can_undo = @history.can_undo()
pub live can_redo = @history.can_redo()

pub fn today() -> Date {
  date = locale.local_date(Clock.now()) else time.date(Clock.now())

  // A phone whose battery ran flat may think that it's 1970, and should still open the saved house.
  Date.of(date) else time.Date { year: 2000, month: 1, day: 1 }
}

// A random id won't clash with one that another tab is giving out.
pub fn new_id() -> Int { Random.below(1 << 48) }

pub fn read_house(text: Str) -> House? {
  claim if result is some(found) {
    changes.fits_together(found) and changes.has_real_lots(found)
  }

  claim if result is some(found) { open_work.has_no_idle_shelter(found) }

  var found = try json.try_decode<House>(text)
  open_work.drop_idle_shelters(edit found)
  if changes.is_sound(found) { found } else { none }
}

// A tab that was asleep may not have heard of another's save. So this comes before anything that
// writes over the house, or relies on its being the latest.
pub fn catch_up() { @store.read_again() }

// Makes a change as one step that can be undone. If it's refused, this says why and returns false.
pub fn change(make_change: fn(edit House) fails changes.Refusal) -> ignorable Bool {
  catch_up()
  var next = copy @house
  {
    make_change(edit next)
    open_work.drop_idle_shelters(edit next)
    changes.verify(next)
    changes.verify_rings(@house, next)
  } catch refusal {
    toasts.show(refusal.reason, kind: :error, duration: 10s)
    return false
  }

  save(next)
  true
}

// Puts the example, or a house from `read_house`, in place of this one. It isn't an edit, so a ring
// that the house was saved with comes with it.
pub fn open(next: House) {
  catch_up()
  save(next)
}

fn save(next: House) {
  if next != @house {
    @history.record(@house)
    @earlier_move = @move_day
    @store.set(next)
  }
}

pub fn undo_change() {
  catch_up()
  var version = copy @house
  if @history.undo(edit version) { restore(version) }
}

pub fn redo_change() {
  catch_up()
  var version = copy @house
  if @history.redo(edit version) { restore(version) }
}

fn restore(version: House) {
  @earlier_move = none
  @store.set(version)
}

// Undo would otherwise erase what another tab has done.
fn forget() {
  @history.clear()
  @earlier_move = none
}
