// Which of the page's tabs is showing, and the one form that any of them can open.
import ./rules/house { JobId }

pub table Tab | label: Str {
  plan        | "Plan"
  rooms       | "Rooms"
  jobs        | "Jobs"
  prices      | "Prices"
  money       | "Money"
  rains       | "Rains"
}

pub var tab = Tab.plan

pub fn show(next: Tab) {
  @tab = next
  Window.scroll_into_view("top")
}

// While the form for recording progress is open, this has the jobs that it starts by ticking.
pub var pinning: List<JobId>? = none

pub fn start_pinning(ids: [JobId]) { @pinning = copy ids }

pub fn stop_pinning() { @pinning = none }
