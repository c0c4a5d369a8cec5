// The answer that the family came for, and the figures behind it.
import ../obstacles
import ../report
import ../rules/plan { Plan }
import ../wording { shillings }

pub view Headline(plan: Plan) {
  house = plan.schedule.house

  <div class="headline">
    <p class="eyebrow">{house.name}</p>
    if plan.schedule.move is some(move) {
      stages = plan.schedule.stages.filter(stage => stage.to <= move.day)
      if stages.is_empty() {
        <h1>"Karibu nyumbani. " <em>"You can live here now."</em></h1>
      } else {
        <h1>"Move in on " <em>{wording.long_date(move.day)}</em></h1>
        <p class="lead">
          "That's {wording.duration(move.day - house.first_day())} from {wording.date(house.first_day())}, "
          "after {stages.size.with_noun("stage", "stages")} and {shillings(stages.sum(it => it.cost(house)))}."
        </p>
      }
      <h2>
        if stages.is_empty() { "These rooms are ready" } else { "Finish these rooms first" }
      </h2>
      <ul class="first-rooms">
        for room in house.rooms if move.rooms.has(room.id) { <li>{room.name}</li> }
      </ul>
    } else {
      <h1>"No moving day yet"</h1>
      <p class="lead">{obstacles.move_obstacle(house).explain()}</p>
    }
  </div>
}

pub view Figures(plan: Plan) {
  house = plan.schedule.house

  <dl class="figures">
    <div>
      <dt>"Built so far"</dt>
      <dd>{shillings(report.cost_so_far(house))}</dd>
      <dd>
        "{house.jobs.count(job => job.is_done())} of {house.jobs.size.with_noun("job", "jobs")} pinned"
      </dd>
    </div>
    <div>
      <dt>"Still to build"</dt>
      <dd>{shillings(report.cost_to_finish(plan))}</dd>
      <dd>
        "at today's prices"
        if not plan.schedule.taken().is_empty() { ", less what's taken from the site" }
      </dd>
    </div>
    <div>
      <dt>"Whole house finished"</dt>
      if report.finish_day(plan) is none {
        <dd>"Not in sight"</dd>
        <dd>"{report.left_out(plan).size.with_noun("job has", "jobs have")} no date"</dd>
      } else if plan.schedule.stages.last() is some(last) {
        <dd>{wording.date(last.to - 1)}</dd>
        <dd>"in {plan.schedule.stages.size.with_noun("stage", "stages")}"</dd>
      } else {
        <dd>"Done"</dd>
        <dd>"Hongera!"</dd>
      }
    </div>
    if report.rents_avoided(plan) is some(months) and months * house.rent > 0 {
      <div>
        <dt>"Rent saved"</dt>
        <dd>{shillings(months * house.rent)}</dd>
        <dd>"{months.with_noun("month", "months")} while the rest is built"</dd>
      </div>
    }
  </dl>
}
