import ../rules/house
import ../testing/samples { cottage, job, with_pinned }

fn names(found: [Bundle]) -> List<Text> {
  found.map(bundle => bundle.jobs.map(it => it.name).join(" + "))
}

test "walls go with their roof" {
  expect names(bundles(cottage())) == ["Foundation", "Walls + Roof", "Paint"]
}

test "a job between the walls and the roof goes with them, wherever it's listed" {
  var house = cottage()
  house.jobs.push(job(5, "Ring beam", 5, 1, rests_on: [2]))
  house.jobs[2].rests_on = [JobId(5)]
  expect names(bundles(house)) == ["Foundation", "Walls + Ring beam + Roof", "Paint"]
}

test "pinned work is left out" {
  expect names(bundles(with_pinned(cottage(), 1))) == ["Walls + Roof", "Paint"]
}

test "walls aren't begun if their roof can't be built" {
  var house = cottage()
  house.jobs[2].days = 31
  expect names(bundles(house)) == ["Foundation"]
}

test "a bundle that's preferred still waits for what it rests on" {
  expect names(workable(bundles(cottage()).reversed())) == ["Foundation", "Walls + Roof", "Paint"]
}
