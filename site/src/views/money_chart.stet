// The money in hand over time, which builds up as it comes in. It drops as a load is bought ahead
// of its stage, and by the rest of the stage's cost as that begins.
import ../report { Balance }
import ../rules/calendar { Day }
import ../wording

const width = 400
const height = 120

data Scale { from: Day, to: Day, most: Int }

fn Scale.x(self, day: Day) -> Int { (day - @from) * width / max(1, @to - @from) }

fn Scale.y(self, amount: Int) -> Int { height - amount * height / max(1, @most) }

fn outline(scale: Scale, balances: [Balance]) -> Text {
  "M0 {height}{balances.map(it => "H{scale.x(it.day)}V{scale.y(it.amount)}").join("")}V{height}"
}

pub view MoneyChart(balances: List<Balance>) {
  peak = balances.max_by(it => it.amount) else return
  scale = Scale { from: balances[0].day, to: balances[balances.size - 1].day, most: peak.amount }

  <section aria-labelledby="chart-title">
    <h2 id="chart-title">"Money in hand"</h2>
    <figure class="panel">
      <figcaption>
        "It peaks at {wording.shillings(peak.amount)} on {wording.date(peak.day)}. Each drop pays for a stage."
      </figcaption>
      <svg viewBox="-1 -2 {width + 2} {height + 20}" aria-hidden="true">
        <path class="balance" d={outline(scale, balances)}/>
        <path class="axis" d="M0 {height}H{width}"/>
        <text y={height + 15}>{wording.date(scale.from)}</text>
        <text x={width} y={height + 15} text-anchor="end">{wording.date(scale.to - 1)}</text>
      </svg>
    </figure>
  </section>
}
