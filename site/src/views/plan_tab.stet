// The plan: when the family can move in, and the stages that get it there.
import ../report
import ../rules/plan { Plan }
import ../state
import ./banner { Banner }
import ./headline { Figures, Headline }
import ./money_chart { MoneyChart }
import ./year_planner { YearPlanner }
import ./no_plan { DangerNotice, GettingStarted, LeftOut }
import ./preview { Preview }
import ./spoilage { Spoilage }
import ./stage_list { StageList }

pub view PlanTab() {
  <Banner/>
  <Spoilage house={state.house} stages={state.stages}/>
  if state.is_blank {
    <GettingStarted house={state.house}/>
  } else {
    match state.outlook {
      :planned(plan) => <PlanView plan={plan}/>
      :in_danger(danger) => <DangerNotice house={state.house} danger={danger}/>
      :refused(_) => <p class="alert danger" role="alert">
        "The stages that were found broke one of the rules, so they aren't shown. That's a fault in this page."
      </p>
    }
  }
}

view PlanView(plan: Plan) {
  live stages = report.stages(plan)

  <section class="hero">
    <Headline plan={plan}/>
    <Preview plan={plan} stages={@stages}/>
  </section>
  <Figures plan={plan}/>
  <div class="plan-columns">
    <div class="work">
      <StageList house={plan.schedule.house} stages={@stages}/>
      <LeftOut house={plan.schedule.house} jobs={report.left_out(plan)}/>
    </div>
    if not @stages.is_empty() {
      <aside>
        <YearPlanner plan={plan} stages={@stages}/>
        <MoneyChart balances={report.balances(plan)}/>
      </aside>
    }
  </div>
}
