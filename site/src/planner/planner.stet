// Proposes the stages. Once whatever stands open is covered, it heads for the earliest move that it
// can find, and then finishes the other rooms. Nothing here is trusted: rules/plan.stet has the
// last word.
import ../rules/calendar { Day }
import ../rules/house { House, JobId, RoomId }
import ../rules/plan { Breach, Plan }
import ../rules/schedule { Schedule }
import ./covers { Danger }
import ./dependencies { Bundle, workable }
import ./draft { Draft }
import ./first_rooms { work_for }
import ./lot_fallbacks

pub type Outlook = planned(Plan) | in_danger(Danger) | refused(Breach)

pub fn outlook(house: House) -> Outlook {
  // Otherwise a plan could keep every rule by changing the money, the rains or the jobs.
  claim if result is :planned(found) { found.schedule.house == house }

  schedule = propose(house) catch danger { return :in_danger(danger) }
  :planned(plan.approve(schedule) catch breach { return :refused(breach) })
}

// Jobs that turn out to come too late for their lots are ruled out, and the house is planned again.
fn propose(house: House) -> Schedule {
  without_lots = up_to_move_without_lots(house)
  var ruled_out = List<JobId>()
  loop {
    var draft = up_to_move(house, ruled_out)
    if without_lots is some(to_match) { lot_fallbacks.keep_move_day(edit draft, to_match) }
    finish_the_rest(edit draft)
    too_late = lot_fallbacks.too_late_for_their_lots(draft)
    if too_late.is_empty() { return draft.schedule() }
    ruled_out.append(too_late)
  }
}

fn up_to_move(house: House, ruled_out: [JobId]) -> Draft {
  var draft = Draft(house, ruled_out)
  covers.cover_open_work(edit draft)
  reach_move(edit draft)
  draft
}

// This is none if there are no lots to leave out, or there would be no safe plan without them.
fn up_to_move_without_lots(house: House) -> Draft? {
  if house.lots.is_empty() { return none }
  up_to_move(House { ..house, lots: [] }, []) catch _ { return none }
}

data Route { rooms: List<RoomId>, sequence: List<Bundle>, finish: Day? }

fn reach_move(edit draft: Draft) {
  if draft.is_out_of_money or draft.move is not none { return }
  best = quickest_route(draft) else return
  draft.build(best.sequence)
  if not draft.is_out_of_money { draft.move_into(best.rooms) }
}

fn quickest_route(draft: Draft) -> Route? {
  house = draft.house
  bundles = dependencies.bundles(house, ruled_out: draft.ruled_out)
  routes = first_rooms.candidates(house, bundles).flat_map(rooms => {
    work = work_for(house, rooms)
    sequences_to_try(house, draft.left.filter(it => it.is_in(work))).map(sequence => {
      Route { rooms, sequence, finish: draft.site.finish(draft.bursts(sequence)) }
    })
  })

  // A tie goes to the cheaper rooms, and then to the family's own sequence.
  routes.min_by(route => route.finish else Int.max_value())
}

// Besides the family's sequence, it can pay to catch a dry season by leaving all else for later, or
// to get slow, cheap jobs done while saving for the dear ones.
fn sequences_to_try(house: House, listed: [Bundle]) -> List<List<Bundle>> {
  vulnerable = listed.filter(bundle => bundle.jobs.any(job => job.covered_by is not none))
  [
    workable(copy listed),
    workable(listed.sorted_by(bundle => not vulnerable.any(it => bundle.is_in(it.commitments)))),
    workable(
      listed.sorted_by(it => it.jobs.sum(job => house.cost(job)) / it.jobs.sum(job => job.days))
    ),
  ]
}

// The other rooms are finished one at a time, as the family listed them, before the jobs that can
// wait.
fn finish_the_rest(edit draft: Draft) {
  if draft.is_out_of_money { return }
  work = draft.house.rooms.map(room => work_for(draft.house, [room.id]))
  preferred =
    draft.left.sorted_by(bundle => work.find_where(ids => bundle.is_in(ids)) else work.size)
  draft.build(workable(preferred))
}
