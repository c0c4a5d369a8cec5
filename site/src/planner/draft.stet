// A schedule in the making, to which stages are added one after another.
import ../rules/calendar { Day }
import ../rules/funds
import ../rules/house { House, JobId, RoomId }
import ../rules/schedule { Move, Schedule }
import ../rules/stage { Stage }
import ../rules/stock
import ./dependencies { Bundle }
import ./first_rooms
import ./timing { Burst, Site }

pub type Draft {
  pub readonly house: House,
  // The jobs that aren't to be planned, since they'd come too late for their lots.
  pub readonly ruled_out: List<JobId>,
  pub readonly site: Site,
  // The work that has no stage yet.
  pub readonly left: List<Bundle>,
  pub readonly stages: List<Stage> = [],
  pub readonly move: Move? = none,
  // The first day of each stage that waits so as to leave the money for a later one's order.
  pub put_off_for_order: List<Day> = [],
  // Some work can never be paid for. The plan stops there, so that no money goes on work that could
  // wait.
  pub is_out_of_money: Bool = false,
}

pub fn Draft.new(house: House, ruled_out: [JobId]) -> Draft {
  site = Site {
    rains: house.rains,
    payments: funds.payments(house, none),
    last_day: funds.last_day(house),
    free_from: house.first_day(),
    piles: stock.piles_of(house),
  }

  left = dependencies.bundles(house, ruled_out: ruled_out)
  var draft = Draft { house, ruled_out: copy ruled_out, site, left }
  ready = first_rooms.ready_rooms(house)
  if house.can_live_in(ready) { draft.move_into(ready) }
  draft
}

pub fn Draft.schedule(take self) -> Schedule {
  Draft { house, stages, move, put_off_for_order, .. } = take self
  Schedule { house, stages, move, put_off_for_order }
}

pub fn Draft.move_into(edit self, rooms: [RoomId]) {
  @move = Move { day: @site.free_from, rooms: copy rooms }
  @site.payments = funds.payments(@house, @site.free_from)
}

pub fn Draft.stage_for(self, burst: Burst, from: Day) -> Stage {
  Stage(from, burst.jobs, on_site: @site.piles)
}

pub fn Draft.add_stage(edit self, burst: Burst, from: Day) {
  @stages.push(@stage_for(burst, from))
  @site.build(burst, from)
  built = Set.of(burst.jobs.map(job => job.id))
  @left.retain(bundle => not bundle.is_in(built))
}

pub fn Draft.bursts(self, sequence: [Bundle]) -> List<Burst> {
  sequence.map(bundle => Burst(@house, bundle.jobs))
}

// Adds as much of this work as can be paid for.
pub fn Draft.build(edit self, sequence: [Bundle]) {
  bursts = @site.gather(@house, @bursts(sequence))
  bookings = @site.book(bursts)
  for index, booking in bookings { @add_stage(bursts[index], booking.from) }
  if bookings.size < bursts.size { @is_out_of_money = true }
}
