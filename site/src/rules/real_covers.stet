// A room waits for the real cover of each marked job that it depends on. "We can move in without
// it" doesn't excuse that cover, and nor does a temporary one.
import ./house { House, Job, JobId, RoomId, holds_up }

pub fn covers_for(house: House, room: RoomId) -> List<JobId> {
  claim every id: JobId { result.has(id) == is_cover_for(house, room, id) }

  work = work_behind(house, room)
  house.jobs.filter(job => work.has(job.id)).filter_map(job => job.covered_by)
}

// The same, as the claims put it.
pub spec fn is_cover_for(house: House, room: RoomId, id: JobId) -> Bool {
  any job in house.jobs { job.covered_by == id and depends_on(house, room, job.id) }
}

// A room depends on the jobs that hold it up, on all that those rest on or are covered by, and so
// on from those. A pin doesn't end the chain.
spec fn depends_on(house: House, room: RoomId, id: JobId) -> Bool {
  any chain: Chain {
    chain.links >= 0 and depends_within(house, room, id, chain.links)
  }
}

spec data Chain { links: Int }

spec fn depends_within(house: House, room: RoomId, id: JobId, links: Int) -> Bool {
  any job in house.jobs {
    (job.id == id and holds_up(job, room))
      or (links > 0 and leads_to(job, id) and depends_within(house, room, job.id, links - 1))
  }
}

spec fn leads_to(job: Job, id: JobId) -> Bool { job.rests_on.has(id) or job.covered_by == id }

fn work_behind(house: House, room: RoomId) -> Set<JobId> {
  claim every id: JobId { result.has(id) == depends_on(house, room, id) }

  var found = Set<JobId>()
  var waiting = house.jobs.filter(job => job.is_needed_for([room])).map(job => job.id)
  while waiting.pop() is some(id) {
    invariant every it: JobId {
      if found.has(it) or waiting.has(it) { depends_on(house, room, it) }
    }

    invariant every job in house.jobs {
      if holds_up(job, room) { found.has(job.id) or waiting.has(job.id) }
    }

    invariant every job in house.jobs {
      every it: JobId {
        if found.has(job.id) and leads_to(job, it) { found.has(it) or waiting.has(it) }
      }
    }

    if found.add(id) {
      next = links_from(house, id)
      prove every it in next { depends_on(house, room, it) } by {
        follows_link(house, room, id, it)
      }

      waiting.extend(next)
    }
  }

  prove every chain: Chain {
    every id: JobId {
      if depends_within(house, room, id, chain.links) { found.has(id) }
    }
  } by {
    has_every_chain(house, room, found, chain.links)
  }

  found
}

fn links_from(house: House, id: JobId) -> List<JobId> {
  claim every it: JobId {
    result.has(it) == any job in house.jobs { job.id == id and leads_to(job, it) }
  }

  jobs = house.jobs.filter(job => job.id == id)
  jobs.flat_map(job => job.rests_on) + jobs.filter_map(job => job.covered_by)
}

// A chain to one job, with one more link, is a chain to the next.
proof fn follows_link(house: House, room: RoomId, from: JobId, to: JobId) {
  require depends_on(house, room, from)
  require any job in house.jobs { job.id == from and leads_to(job, to) }
  claim depends_on(house, room, to)

  prove every chain: Chain {
    if chain.links >= 0 and depends_within(house, room, from, chain.links) {
      depends_on(house, room, to)
    }
  } by {
    is_witness(house, room, to, Chain { links: chain.links + 1 })
  }
}

proof fn is_witness(house: House, room: RoomId, id: JobId, chain: Chain) {
  require chain.links >= 0 and depends_within(house, room, id, chain.links)
  claim depends_on(house, room, id)
}

// No chain leaves a set that has its first job, and that no link leads out of.
proof fn has_every_chain(house: House, room: RoomId, found: Set<JobId>, links: Int) {
  require every job in house.jobs {
    if holds_up(job, room) { found.has(job.id) }
  }

  require every job in house.jobs {
    every it: JobId {
      if found.has(job.id) and leads_to(job, it) { found.has(it) }
    }
  }

  claim every id: JobId {
    if depends_within(house, room, id, links) { found.has(id) }
  }

  if links > 0 { has_every_chain(house, room, found, links - 1) }
}
