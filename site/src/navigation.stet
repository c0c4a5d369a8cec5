// Which of the page's tabs is showing.
pub table Tab | label: Str {
  plan        | "Plan"
  rooms       | "Rooms"
  jobs        | "Jobs"
  prices      | "Prices"
  money       | "Money"
  rains | "Rains"
}

pub var tab = Tab.plan

pub fn show(next: Tab) { @tab = next }
