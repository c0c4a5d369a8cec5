// The plan: when the family can move in, and the stages that get it there.
import ../report
import ../rules/plan { Plan }
import ../state
import ./headline { Figures, Headline }
import ./money_chart { MoneyChart }
import ./year_planner { YearPlanner }
import ./preview { Preview }
import ./stage_list { StageList }

pub view PlanTab() {
  match state.outlook {
    :planned(plan) => <PlanView plan={plan}/>
    else => <p class="alert danger" role="alert">"There's no safe plan."</p>
  }
}

view PlanView(plan: Plan) {
  live stages = report.stages(plan)

  <section class="hero">
    <Headline plan={plan}/>
    <Preview plan={plan} stages={@stages}/>
  </section>
  <Figures plan={plan}/>
  <div class="plan-columns">
    <StageList house={plan.schedule.house} stages={@stages}/>
    if not @stages.is_empty() {
      <aside>
        <YearPlanner plan={plan} stages={@stages}/>
        <MoneyChart balances={report.balances(plan)}/>
      </aside>
    }
  </div>
}
