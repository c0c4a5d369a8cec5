// The changes that the family makes to its house. Each leaves the parts fitting together, or fails
// with a sentence that says why it can't.
import ../wording
import ./calendar { Date }
import ./house {
  Begun, House, Income, Job, JobId, Lot, Material, MaterialId, Pin, Room, RoomId, Shillings,
  materials_cost,
}

pub data Refusal { reason: Text }

// The rules look things up by id. So an id that was shared or missing could hide a material's price
// or its shelf life, or let one job pass for another.
pub spec fn fits_together(house: House) -> Bool {
  house.jobs.all_distinct(it => it.id)
    and house.rooms.all_distinct(it => it.id)
    and house.materials.all_distinct(it => it.id)
    and every job in house.jobs {
      (every use in job.uses {
        any it in house.materials { it.id == use.material }
      })
        and (every id in job.rests_on {
          any it in house.jobs { it.id == id }
        })
        and (if job.covered_by is some(id) {
          id != job.id and any it in house.jobs { it.id == id }
        })
        and if job.room is some(id) {
          any it in house.rooms { it.id == id }
        }
    }
}

// Each lot is there once, is of a known material, and was bought by the plan's first day.
pub spec fn has_real_lots(house: House) -> Bool {
  house.lots.all_distinct(it => it.id) and every lot in house.lots {
    lot.bought <= house.start and any it in house.materials { it.id == lot.material }
  }
}

// Fails if the house's parts don't fit together. The forms don't offer such a change, but another
// tab may have changed the house under a form, and a file may have been edited by hand.
pub fn verify(house: House) {
  claim if succeeds { fits_together(house) and has_real_lots(house) }

  is_repeated = Set.of(house.jobs.map(it => it.id)).size < house.jobs.size
    or Set.of(house.rooms.map(it => it.id)).size < house.rooms.size
    or Set.of(house.materials.map(it => it.id)).size < house.materials.size
    or Set.of(house.incomes.map(it => it.id)).size < house.incomes.size
    or Set.of(house.lots.map(it => it.id)).size < house.lots.size
  if is_repeated { fail Refusal { reason: "Two things have the same number." } }

  costs = house.jobs.filter_map(job => job.pin?.cost)
  if costs.any(cost => cost < 0) or costs.sum(cost => i128(cost)) > Int.max_value() {
    fail Refusal { reason: "The finished jobs have costs that can't be added up." }
  }

  for job in house.jobs {
    if has_loose_end(house, job) {
      fail Refusal { reason: "“{job.name}” refers to something that's no longer there." }
    }

    beneath = house.with_supports(job.rests_on)
    if job.covered_by == job.id or beneath.has(job.id) {
      fail Refusal { reason: "“{job.name}” can't depend on itself." }
    }

    if job.covered_by is some(cover) and beneath.has(cover) {
      fail Refusal { reason: "“{job.name}” can't be covered by a job that it rests on." }
    }
  }

  for lot in house.lots { verify_lot(house, lot) }
}

fn verify_lot(house: House, lot: Lot) {
  material = house.material(lot.material)
    else fail Refusal { reason: "A lot is of a material that's no longer there." }
  if lot.bought > house.start {
    (bought, start) = (wording.date(calendar.day_of(lot.bought)), wording.date(house.first_day()))
    fail Refusal {
      reason: "{material.name} bought on {bought} can't be on the site for a plan that begins on {start}.",
    }
  }
}

pub fn is_sound(house: House) -> Bool {
  claim if result { fits_together(house) and has_real_lots(house) }

  verify(house) catch _ { return false }
  true
}

// Fails if a change has jobs wait for each other that didn't before. A house that was saved with a
// ring can still be opened and changed.
pub fn verify_rings(before: House, after: House) {
  earlier = before.rings().map(ring => Set.of(ring.map(job => job.id)))
  for ring in after.rings() {
    if not earlier.any(ids => ring.all(job => ids.has(job.id))) {
      fail Refusal {
        reason: "That would make “{ring[0].name}” wait for itself, in a ring of jobs that rest on or cover each other.",
      }
    }
  }
}

fn has_loose_end(house: House, job: Job) -> Bool {
  job.rests_on.any(id => house.job(id) is none)
    or job.uses.any(use => house.material(use.material) is none)
    or (job.covered_by is some(cover) and house.job(cover) is none)
    or (job.room is some(room) and house.room(room) is none)
}

// A form saves all of its fields, so it would undo whatever was changed after it opened.
fn stale_form() -> Refusal {
  Refusal { reason: "Another tab has changed this. Cancel, and open it again to see what's new." }
}

// Replaces the item that has the same id, or else adds this one at the end. `opened` is the item as
// it was when its form opened, or none if it's new.
fn put<T: Copy + Equal, K: Equal>(edit items: List<T>, item: T, opened: T?, id: fn(T) -> K) {
  from item

  // Nothing is written over but what the form showed.
  claim every it in old items { items.has(it) or it == opened }

  if items.find_where(other => id(other) == id(item)) is some(index) {
    if items[index] != opened { fail stale_form() }
    items[index] = item
  } else {
    if opened is not none { fail stale_form() }
    items.push(item)
  }
}

pub fn put_income(edit house: House, income: Income, opened: Income?) {
  put(edit house.incomes, income, opened, it => it.id)
}

pub fn put_room(edit house: House, room: Room, opened: Room?) {
  put(edit house.rooms, room, opened, it => it.id)
}

pub fn put_material(edit house: House, material: Material, opened: Material?) {
  put(edit house.materials, material, opened, it => it.id)
}

pub fn put_lot(edit house: House, lot: Lot, opened: Lot?) {
  // The lot was paid for before, so the money in hand stays as it is.
  claim house == House { ..old house, lots: house.lots }

  put(edit house.lots, lot, opened, it => it.id)
}

// The plan looks no deeper than a finished job, so all that's beneath one has to be finished too.
spec fn pins_are_in_order(house: House) -> Bool {
  every job in house.jobs {
    every id in job.rests_on {
      job.pin is none or any it in house.jobs { it.id == id and it.pin is not none }
    }
  }
}

// Fails if a change leaves finished work resting on a job that isn't. A house that was saved that
// way can still be opened and changed.
fn verify_pins(before: House, after: House) {
  claim if succeeds and pins_are_in_order(before) { pins_are_in_order(after) }
  claim if pins_are_in_order(after) { succeeds }

  for job in after.jobs {
    for id in job.rests_on {
      if job.is_done() and not after.is_done(id) and not is_pinned_over(before, job.id, id) {
        name = after.job(id)?.name else "a job that it rests on"
        fail Refusal { reason: "“{job.name}” is finished, but “{name}” isn't. Pin that first." }
      }
    }
  }
}

fn is_pinned_over(house: House, id: JobId, unfinished: JobId) -> Bool {
  not house.is_done(unfinished)
    and house.jobs.any(job => job.id == id and job.is_done() and job.rests_on.has(unfinished))
}

// Only `record_progress` says what's finished or begun, so a job keeps the record that it has.
pub fn put_job(edit house: House, job: Job, opened: Job?) {
  claim if succeeds and pins_are_in_order(old house) { pins_are_in_order(house) }

  (pin, begun) = (house.job(job.id)?.pin, house.job(job.id)?.begun)
  var jobs = copy house.jobs
  put(edit jobs, Job { ..job, pin, begun }, opened.map(it => Job { ..it, pin, begun }), it => it.id)
  verify_pins(house, House { ..house, jobs })
  house.jobs = jobs
}

pub fn remove_material(edit house: House, id: MaterialId) {
  if house.jobs.first_where(job => job.uses.any(use => use.material == id)) is some(user) {
    fail Refusal { reason: "“{user.name}” still uses it. Take it off that job first." }
  }

  if house.lots.any(lot => lot.material == id) {
    fail Refusal { reason: "There's still some on the site. Remove its lots first." }
  }

  house.materials.retain(material => material.id != id)
}

// Whatever rested on a removed job now rests on what that did, so the order isn't lost.
pub fn remove_jobs(edit house: House, ids: [JobId]) {
  for job in house.jobs {
    if not ids.has(job.id) and job.covered_by is some(cover) and ids.has(cover) {
      fail Refusal {
        reason: "That would leave “{job.name}” with nothing to cover it from the rain. Give it another cover first.",
      }
    }
  }

  for id in ids {
    removed = house.jobs.remove(house.jobs.find_where(job => job.id == id) else continue)
    for edit job in house.jobs {
      if job.rests_on.has(id) {
        job.rests_on =
          Set.of(job.rests_on.filter(other => other != id) + copy removed.rests_on).keys()
      }
    }
  }
}

// A room takes its own jobs with it.
pub fn remove_room(edit house: House, id: RoomId) {
  remove_jobs(edit house, house.jobs.filter(job => job.room == id).map(job => job.id))
  house.rooms.retain(room => room.id != id)
}

// Gives a room unfinished copies of another's jobs, whose ids count up from `first_id`.
pub fn copy_jobs(edit house: House, source: Room, target: Room, first_id: Int) {
  originals = house.jobs.filter(job => job.room == source.id)
  var copies = Map<JobId, JobId>()
  for index, job in originals { copies[job.id] = JobId(first_id + index) }

  house.jobs += originals.map(job => Job {
    ..job,
    id: copies.get(job.id) else job.id,
    name: if job.name.starts_with(source.name) {
      job.name.replace(source.name, target.name)
    } else {
      "{job.name} ({target.name})"
    },
    rests_on: job.rests_on.map(id => copies.get(id) else id),
    covered_by: job.covered_by.map(id => copies.get(id) else id),
    room: target.id,
    pin: none,
    begun: none,
  })

  // A roof that rests on the original walls rests on their copy too.
  for job in originals {
    if job.covered_by is some(cover) and house.with_supports([cover]).has(job.id) {
      build_over(edit house, copies.get(cover) else cover, copies.get(job.id) else job.id)
    }
  }
}

fn build_over(edit house: House, cover: JobId, beneath: JobId) {
  if house.with_supports([cover]).has(beneath) { return }
  edit job = house.jobs.first_where(it => it.id == cover) else panic("a cover is always a job")
  if job.is_done() {
    fail Refusal {
      reason: "“{job.name}” is already finished, so it can't cover the new room. Give that room jobs of its own.",
    }
  }

  job.rests_on.push(beneath)
}

pub fn mark_vulnerable(edit house: House, id: JobId, cover: JobId?) {
  if edit house.jobs.first_where(job => job.id == id) is some(job) { job.covered_by = cover }
}

// Where the building stands on a date.
pub data Progress {
  date: Date,
  savings: Shillings,
  done: List<JobId>,
  begun: List<JobId>,
  lots: List<Lot>,
}

pub fn last_recorded(house: House) -> Progress {
  done = house.jobs.filter(job => job.is_done()).map(job => job.id)
  begun = house.jobs.filter(job => job.begun is not none).map(job => job.id)
  Progress { date: house.start, savings: house.savings, done, begun, lots: house.lots }
}

// `opened` is what had last been recorded when the form opened.
pub fn record_progress(edit house: House, progress: Progress, opened: Progress) {
  spec are_ticks_in_order = every job in old house.jobs {
    every id in job.rests_on { progress.done.has(id) or not progress.done.has(job.id) }
  }

  claim if opened != last_recorded(old house) {
    fails
  } else if fits_together(old house) and are_ticks_in_order {
    succeeds
  }

  claim if fails {
    house == old house
  } else {
    house == House {
      ..old house,
      start: progress.date,
      savings: progress.savings,
      lots: progress.lots,
      jobs: house.jobs,
    }
  }

  claim house.jobs.size == old house.jobs.size
  claim if succeeds and pins_are_in_order(old house) { pins_are_in_order(house) }

  // Just the ticked jobs are pinned, each at the cost that it had when it was first ticked.
  claim fails or every index, job in old house.jobs {
    now = house.jobs[index]
    now == Job { ..job, pin: now.pin, begun: now.begun } and match now.pin {
      none => not progress.done.has(job.id)
      some(pin) => progress.done.has(job.id)
        and if job.pin is some(earlier) {
          pin == earlier
        } else {
          pin.cost == job.labour + materials_cost(old house, job.uses) and not pin.is_sheltered
        }
    }
  }

  // Just the unfinished jobs that are said to be begun are, and none gains or loses a temporary
  // cover.
  claim fails or every index, job in old house.jobs {
    match house.jobs[index].begun {
      none => progress.done.has(job.id) or not progress.begun.has(job.id)
      some(begun) => progress.begun.has(job.id)
        and not progress.done.has(job.id)
        and begun.is_sheltered == (job.begun?.is_sheltered == true)
    }
  }

  if opened != last_recorded(house) { fail stale_form() }
  jobs = house.jobs.map(job => {
    is_begun = progress.begun.has(job.id) and not progress.done.has(job.id)
    Job {
      ..job,
      pin: pin_for(house, job, progress.done),
      begun: if is_begun { job.begun else Begun {} } else { none },
    }
  })

  verify_pins(house, House { ..house, jobs })
  (house.start, house.savings, house.jobs) = (progress.date, progress.savings, jobs)
  house.lots = copy progress.lots
}

pub fn pin_for(house: House, job: Job, done: [JobId]) -> Pin? {
  claim (result is not none) == done.has(job.id)

  // What was recorded for finished work doesn't change with the prices.
  claim if job.pin is not none and done.has(job.id) { result == job.pin }

  if done.has(job.id) { job.pin else Pin { cost: house.cost(job) } } else { none }
}
