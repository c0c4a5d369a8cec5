// All that the family enters about its house.
import graph
import json { Json }
import time
import ./calendar { Date, Day, Rains }

pub type RoomId = distinct Int
pub type JobId = distinct Int
pub type MaterialId = distinct Int
pub type LotId = distinct Int

// These limits are far beyond a family's house. They keep every total exact.
pub type Shillings = Int where 0 <= it <= 100_000_000
pub type Quantity = Int where 1 <= it <= 100_000
pub type Days = Int where 1 <= it <= 730
pub type People = Int where 0 <= it <= 30
pub type DeliveryDays = Int where 0 <= it <= 90

// What a field says when it refuses an entry. It wouldn't show a message that followed the `where`.
pub const shillings_wanted = "Give whole shillings from 0 to 100 million."
pub const quantity_wanted = "Give a whole number from 1 to 100,000."
pub const days_wanted = "Give a whole number from 1 to 730."
pub const people_wanted = "Give a whole number from 0 to 30."
pub const delivery_days_wanted = "Give a whole number from 0 to 90."

pub data Room {
  key id: RoomId,
  name: Text,
  sleeps: People = 0,
  has_kitchen: Bool = false,
  has_toilet: Bool = false,
  // The family won't move in without this room, whatever else is ready.
  is_required: Bool = false,
}

// What the finished rooms have to offer before the family can stop renting.
pub data Needs { beds: People, kitchen: Bool, toilet: Bool }

pub data Material {
  key id: MaterialId,
  name: Text,
  unit: Text,
  price: Shillings,
  shelf_life: Days? = none,
  // A load arrives this many days after it's bought.
  delivery_days: DeliveryDays = 0,
}

// Whether it's still good after being kept for this many days.
pub fn Material.keeps_for(self, days: Int) -> Bool {
  if @shelf_life is some(limit) { days <= limit } else { true }
}

// The last day on which it can be used, if it ever spoils.
pub fn Material.use_by(self, bought: Day) -> Day? {
  claim (result is none) == (@shelf_life is none)

  // The day of buying counts as the first.
  claim if result is some(last) and @shelf_life is some(limit) { last + 1 - bought == limit }

  bought + (try @shelf_life) - 1
}

pub data Use { material: MaterialId, quantity: Quantity }

// Some of a material that's already paid for as the plan begins.
pub data Lot {
  key id: LotId,
  material: MaterialId,
  quantity: Quantity,
  bought: Date,
  // A load from an earlier plan's list keeps its arrival. Any other lot is taken to be on the site.
  arrives: time.Date? = none,
}

// The day that it arrives, if that's still to come on this day.
pub fn Lot.arrival_after(self, day: Day) -> Day? {
  arrival = calendar.day_of(try @arrives)
  if arrival > day { arrival } else { none }
}

// The part of the house that a job builds. Only the drawing uses it.
pub table Part | label: Str {
  foundation   | "Foundation and floor"
  walls        | "Walls"
  roof         | "Roof"
  openings     | "Doors and windows"
  plaster      | "Plaster"
  paint        | "Paint"
  other        | "Something else"
}

// The record of a finished job. Its cost no longer follows the prices. What `is_sheltered` means,
// here and in Begun, is in open_work.stet.
pub data Pin { cost: Int, is_sheltered: Bool = false }

// The record of a job that's begun but not finished. The page can't know how much of it is done, so
// it's still planned whole.
pub data Begun { is_sheltered: Bool = false }

pub data Job {
  key id: JobId,
  name: Text,
  days: Days,
  // What the job costs apart from the materials that it lists.
  labour: Shillings,
  uses: List<Use> = [],
  rests_on: List<JobId> = [],
  // Marks the job as vulnerable: once begun, it can't sit in the rain until this other job is done.
  // That job comes after it, whether or not it rests on it.
  covered_by: JobId? = none,
  // A job with no room is shared by the whole house.
  room: RoomId? = none,
  // The family can move in without it, unless a job that it needs rests on it or is covered by it.
  can_wait: Bool = false,
  part: Part = :other,
  pin: Pin? = none,
  begun: Begun? = none,
}

pub fn Job.is_done(self) -> Bool { @pin is not none }

// Whether any of it stands on the site as the plan begins.
pub fn Job.is_standing(self) -> Bool { @pin is not none or @begun is not none }

pub table Repeat | label: Str           | months: Int? {
  once           | "Once"               | none
  monthly        | "Every month"        | 1
  quarterly      | "Every three months" | 3
  yearly         | "Every year"         | 12
}

pub data Income {
  key id: Int,
  name: Text,
  amount: Shillings,
  first: Date,
  repeat: Repeat,
  until: Date? = none,
}

pub data House {
  name: Text,
  // The plan begins on this date, with `savings` in hand.
  start: Date,
  savings: Shillings = 0,
  incomes: List<Income> = [],
  rent: Shillings = 0,
  // After the move, what went on rent goes into the building.
  builds_with_rent: Bool = true,
  rains: Rains = Rains { months: [] },
  needs: Needs = Needs { beds: 0, kitchen: false, toilet: false },
  rooms: List<Room> = [],
  materials: List<Material> = [],
  jobs: List<Job> = [],
  lots: List<Lot> = [],
}

pub House is Json

pub fn House.first_day(self) -> Day { calendar.day_of(@start) }

pub fn House.job(self, id: JobId) -> read Job? { @jobs.first_where(job => job.id == id) }

pub fn House.room(self, id: RoomId) -> read Room? { @rooms.first_where(room => room.id == id) }

pub fn House.material(self, id: MaterialId) -> read Material? {
  @materials.first_where(material => material.id == id)
}

pub fn House.material_of(self, lot: Lot) -> read Material {
  @material(lot.material) else panic("a lot is always of one of the house's materials")
}

pub fn House.use_by(self, lot: Lot) -> Day? {
  @material(lot.material)?.use_by(calendar.day_of(lot.bought))
}

pub fn House.has_deliveries(self) -> Bool { @materials.any(it => it.delivery_days > 0) }

pub fn House.is_done(self, id: JobId) -> Bool { @jobs.any(job => job.id == id and job.is_done()) }

// What has to be finished before this job begins: all that it rests on, and all that it covers.
pub fn House.prerequisites(self, job: Job) -> List<JobId> {
  job.rests_on + @jobs.filter(it => it.covered_by == job.id).map(it => it.id)
}

// Each group of jobs that wait for each other, so that none of them can begin. A finished job waits
// for nothing.
pub fn House.rings(self) -> List<List<Job>> {
  ids = Set.of(@jobs.filter_map(job => if job.is_done() { none } else { job.id }))
  waits = @jobs.flat_map(job => job.rests_on.map(id => (job.id, id)))
    + @jobs.filter_map(job => (try job.covered_by, job.id))
  graph.strongly_connected_components(
    ids.keys(),
    waits.filter(it => ids.has(it.0) and ids.has(it.1)),
  )
    .filter(group => group.size > 1)
    .map(group => @jobs.filter(job => group.has(job.id)))
}

pub data Supply { material: Material, quantity: Quantity }

pub fn Supply.cost(self) -> Int { @material.price * @quantity }

pub fn House.supplies(self, uses: [Use]) -> List<Supply> {
  // Each use gives its material and its quantity, and there's nothing else.
  claim every use in uses {
    if @materials.first_where(it => it.id == use.material) is some(material) {
      result.has(Supply { material, quantity: use.quantity })
    }
  }

  claim every material: Material {
    result.sum(it => if it.material == material { Int(it.quantity) } else { 0 })
      == quantity_used(self, uses, material)
  }

  claim result.sum(it => it.material.price * it.quantity) == materials_cost(self, uses)

  uses.filter_map(use => Supply { material: try @material(use.material), quantity: use.quantity })
}

// How much of a material is listed, and what they all cost, as the claims put it.
pub spec fn quantity_used(house: House, uses: [Use], material: Material) -> Int {
  uses.sum(use => if house.materials.first_where(it => it.id == use.material) == material {
    Int(use.quantity)
  } else {
    0
  })
}

pub spec fn materials_cost(house: House, uses: [Use]) -> Int {
  uses.sum(
    use => use.quantity * (house.materials.first_where(it => it.id == use.material)?.price else 0)
  )
}

// What a job costs at today's prices, if all of its materials are bought.
pub fn House.cost(self, job: Job) -> Int {
  claim result >= job.labour
  claim result == job.labour + materials_cost(self, job.uses)

  job.labour + @supplies(job.uses).sum(supply => supply.cost())
}

// The page can't know what a room really takes, so it only counts one that the move would wait for
// some job for, pinned or not.
pub fn House.counts(self, room: RoomId) -> Bool {
  claim result == any job in @jobs { holds_up(job, room) }

  @jobs.any(job => job.is_needed_for([room]))
}

pub fn House.can_live_in(self, ids: [RoomId]) -> Bool {
  ids.all(id => @counts(id)) and @would_meet_needs(ids)
}

// Whether these rooms would be enough, if they all counted.
pub fn House.would_meet_needs(self, ids: [RoomId]) -> Bool {
  claim result == meets_needs(self, ids)

  rooms = @rooms.filter(room => ids.has(room.id))
  not rooms.is_empty()
    and @rooms.all(room => not room.is_required or ids.has(room.id))
    and rooms.sum(room => room.sleeps) >= @needs.beds
    and (not @needs.kitchen or rooms.any(room => room.has_kitchen))
    and (not @needs.toilet or rooms.any(room => room.has_toilet))
}

// The same, as the claims put it.
pub spec fn meets_needs(house: House, ids: [RoomId]) -> Bool {
  (any room in house.rooms { ids.has(room.id) })
    and (every room in house.rooms {
      if room.is_required { ids.has(room.id) }
    })
    and house.needs.beds
      <= house.rooms.sum(room => if ids.has(room.id) { Int(room.sleeps) } else { 0 })
    and (if house.needs.kitchen {
      any room in house.rooms { ids.has(room.id) and room.has_kitchen }
    })
    and (if house.needs.toilet {
      any room in house.rooms { ids.has(room.id) and room.has_toilet }
    })
}

// Whether the family has to wait for this job before it lives in these rooms.
pub fn Job.is_needed_for(self, rooms: [RoomId]) -> Bool {
  not @can_wait and if @room is some(room) { rooms.has(room) } else { true }
}

// The jobs that a move into this room waits for, as the claims put it.
pub spec fn holds_up(job: Job, room: RoomId) -> Bool {
  not job.can_wait and (job.room is none or job.room == room)
}

// These jobs and all that they rest on, however indirectly.
pub fn House.with_supports(self, ids: [JobId]) -> Set<JobId> {
  var found = Set<JobId>(), waiting: List<JobId> = copy ids
  while waiting.pop() is some(id) {
    if found.add(id) and @job(id) is some(job) { waiting.extend(job.rests_on) }
  }

  found
}
