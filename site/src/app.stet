// A planner for a house that's built a little at a time, as the money comes in.
import site
import widgets/dialog
import widgets/tabs
import widgets/toasts
import widgets/tooltips
import ./navigation { Tab }
import ./views/masthead { Masthead, MoveStatus }
import ./views/money_tab { MoneyTab }
import ./views/plan_tab { PlanTab }
import ./views/rooms_tab { RoomsTab }
import ./views/jobs_tab { JobsTab }
import ./views/prices_tab { PricesTab }
import ./views/rains_tab { RainsTab }
import ./views/progress_form { ProgressForm }

const config = site.Config { base: "./" }

view Page() {
  <Masthead/>
  <main>
    <div class="tab-bar">
      <tabs.Tabs
        id="sections"
        aria-label="Sections"
        items={Tab.all}
        selected={navigation.tab}
        on.select={navigation.show(value)}
      >
        view label(tab) { {tab.label} }
      </tabs.Tabs>
      <MoveStatus/>
    </div>
    <tabs.Panel id="sections" class="tab-body">
      match navigation.tab {
        :plan => <PlanTab/>
        :rooms => <RoomsTab/>
        :jobs => <JobsTab/>
        :prices => <PricesTab/>
        :money => <MoneyTab/>
        :rains => <RainsTab/>
      }
    </tabs.Panel>
  </main>
  if navigation.pinning is some(ids) {
    <ProgressForm key={ids} just_finished={ids} on.close={navigation.stop_pinning()}/>
  }
  <dialog.ConfirmDialog/>
  <tooltips.Tooltips/>
  <toasts.ToastList/>
}
