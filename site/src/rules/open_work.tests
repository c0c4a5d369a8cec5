import ../testing/samples { cottage, with_pinned }

test "finished walls stand open until they're roofed or sheltered" {
  var house = cottage()
  expect standing_open(house).is_empty()
  house.jobs[1].pin = Pin { cost: 1 }
  expect standing_open(house).map(job => job.name) == ["Walls"]
  house.jobs[1].pin = Pin { cost: 1, is_sheltered: true }
  expect standing_open(house).is_empty()
  house.jobs[1].pin = Pin { cost: 1 }
  house.jobs[2].pin = Pin { cost: 1 }
  expect standing_open(house).is_empty()
}

test "a shelter keeps pinned or begun walls from needing their roof, until it's taken off" {
  var house = with_pinned(cottage(), each(1, 2))
  if not house.jobs[1].is_done() { house.jobs[1].begun = Begun {} }
  bare = copy house
  expect covers_needed(house) == [JobId(3)]
  set_sheltered(edit house, [JobId(2)], true)
  expect covers_needed(house).is_empty()
  set_sheltered(edit house, [JobId(2)], false)
  expect house == bare
}
