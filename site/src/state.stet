// The house, which is saved in the browser, and the plan that follows from it.
import locale
import storage
import time
import ./example
import ./planner/planner
import ./rules/calendar { Date }

var opened_on = today()

live store = storage.slot("house", example.house(@opened_on))

pub live house = @store.value
pub live outlook = planner.outlook(@house)

pub fn today() -> Date {
  date = locale.local_date(Clock.now()) else time.date(Clock.now())
  Date.of(date) else panic("the device's clock is far from the present")
}
