// A planner for a house that's built a little at a time, as the money comes in.
import icons { Icon }
import site
import widgets/toasts
import widgets/tooltips
import ./views/plan_tab { PlanTab }

const config = site.Config { base: "./" }

view Page() {
  <header class="masthead">
    <div class="brand">
      <Icon name={icons.brick_wall}/>
      <div><strong>"Haba na Haba"</strong><small>"House building in stages"</small></div>
    </div>
  </header>
  <main><PlanTab/></main>
  <tooltips.Tooltips/>
  <toasts.ToastList/>
}
