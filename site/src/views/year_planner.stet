// The whole plan on one calendar, with a row for each year.
import icons { Icon }
import time
import ../report { StageReport }
import ../rules/calendar { Day }
import ../rules/plan { Plan }
import ../wording

data Year { number: Int, from: Day, to: Day }

fn year_of(number: Int) -> Year {
  Year {
    number,
    from: calendar.day_of(time.Date { year: number, month: 1, day: 1 }),
    to: calendar.day_of(time.Date { year: number + 1, month: 1, day: 1 }),
  }
}

// How far along the year's row a day comes, in percent. The months are all drawn equally wide.
fn Year.place(self, day: Day) -> F64 {
  if day <= @from { return 0.0 }
  if day >= @to { return 100.0 }
  date = calendar.date_of(day)
  part = F64(date.day - 1) / F64(time.days_in_month(date.year, date.month))
  (F64(date.month - 1) + part) / 12.0 * 100.0
}

pub view YearPlanner(plan: Plan, stages: List<StageReport>) {
  house = plan.schedule.house
  last_year = calendar.date_of(stages.last()?.stage.to else house.first_day()).year

  <section aria-labelledby="calendar-title">
    <h2 id="calendar-title">"Around the rains"</h2>
    <div class="panel">
      <div class="year" aria-hidden="true">
        <span></span>
        <div class="months">
          for month in 1..=12 { <span>{wording.month(month).first_bytes(1)}</span> }
        </div>
      </div>
      for number in house.start.year..=last_year {
        <YearRow year={year_of(number)} plan={plan} stages={stages}/>
      }
      <p class="legend">
        <span><i class="swatch rainy"></i>"Rains"</span>
        <span><i class="swatch before"></i>"While renting"</span>
        <span><i class="swatch after"></i>"After the move"</span>
      </p>
    </div>
  </section>
}

view YearRow(year: Year, plan: Plan, stages: List<StageReport>) {
  move_day = plan.schedule.move?.day

  <div class="year" data-year={year.number}>
    <span>{year.number}</span>
    <div class="months track">
      for month in 1..=12 {
        <span class.rainy={plan.schedule.house.rains.months.has(time.Month(month))}></span>
      }
      for summary in stages if summary.stage.from < year.to and year.from < summary.stage.to {
        (left, right) = (year.place(summary.stage.from), year.place(summary.stage.to))
        name = "Stage {summary.number}, {wording.span(summary.stage.from, summary.stage.to)}"
        <button
          class="plain bar"
          class.after={move_day is some(day) and day <= summary.stage.from}
          style.left="{left.round_to(1)}%"
          style.width="{(right - left).round_to(1)}%"
          aria-label={name}
          data-tip={name}
          on.click={Window.focus("stage-{summary.number}")}
        >
          if right - left > 2.5 { {summary.number} }
        </button>
      }
      if move_day is some(day) and year.from <= day < year.to {
        <div
          class="move"
          style.left="{year.place(day).round_to(1)}%"
          data-tip="Move in on {wording.date(day)}"
        >
          <Icon name={icons.key_round}/>
        </div>
      }
    </div>
  </div>
}
