// The planner gives each job what it can from the lots, without looking ahead. These put right the
// two ways in which that can go wrong: a later move, and a job that comes too late for its lot.
import ../rules/calendar { Day }
import ../rules/house { JobId }
import ../rules/shelf_life
import ../rules/stage { Stage }
import ../rules/stock
import ./covers
import ./dependencies
import ./draft { Draft }
import ./timing { Burst }

// A stage that a lot lets begin sooner can take the money for a later stage's order. A lot can also
// lead to other joins, or to another sequence of covers. If that has put off the move, this starts
// again with the stages of the house with no lots. Both drafts go as far as the move.
pub fn keep_move_day(edit draft: Draft, without_lots: Draft) {
  move = without_lots.move else return
  if draft.move is some(own) and own.day <= move.day { return }
  var fallback = Draft(draft.house, draft.ruled_out)
  bookings = bookings_for(fallback, without_lots.stages)
  if not fallback.site.can_keep(bookings) { return }
  add_no_later(edit fallback, bookings)
  fallback.move_into(move.rooms)
  draft = fallback
}

// The work of these stages, with their first days. Open work is still covered in the driest way
// that lets the rest keep their days.
fn bookings_for(draft: Draft, stages: [Stage]) -> List<(Burst, Day)> {
  bookings = stages.map(stage => (Burst.of(draft.house, stage), stage.from))
  for way in covers.ways_to_cover(draft) {
    trial = [(Burst.of(draft.house, way), way.from)] + bookings[1..]
    if way.from <= stages[0].from and draft.site.can_keep(trial) { return trial }
  }

  bookings
}

// A burst only begins before its booked day if the rest can still keep theirs.
fn add_no_later(edit draft: Draft, bookings: [(Burst, Day)]) {
  for index, (burst, booked) in bookings {
    soonest = min(booked, draft.site.start_for(burst) else booked)
    if draft.site.can_keep([(burst, soonest)] + bookings[index + 1..]) {
      draft.add_stage(burst, soonest)
    } else {
      draft.put_off_for_order.push(booked)
      draft.add_stage(burst, booked)
    }
  }
}

// A job that relies on the site may find its lot spoiled or used up by its turn, which only shows
// once it has a date. This gives the first such job. To save a round of planning for each, it also
// gives the later jobs that would be too late even in its place.
pub fn too_late_for_their_lots(draft: Draft) -> List<JobId> {
  house = draft.house
  steps = draft.stages.flat_map(stage => stage.steps)
  at = steps.find_where(step => not shelf_life.keeps_as_planned(house, step)) else return []
  first = steps[at].job.id
  var piles = stock.piles_of(house), from = house.first_day()
  for step in steps[..at] {
    if dependencies.commitments(house, [step.job.id]).has(first) { continue }
    stock.draw(edit piles, step.job.uses, step.to() - 1)
    from = step.to()
  }

  [first]
    + steps[at + 1..]
      .filter(step => not shelf_life.keeps_if_done_from(house, step.job, from, copy piles))
      .map(step => step.job.id)
}
