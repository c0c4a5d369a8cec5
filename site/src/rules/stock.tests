import ../testing/samples { bags, cement, cottage, day, stone, stones }

// The cement keeps 30 days, so the older bags are good through 8 January.
fn site() -> List<Pile> {
  piles_of(House { ..cottage(), lots: [bags(20, "2026-12-20"), stones(9), bags(15, "2026-12-10")] })
}

fn of_cement(quantities: [Int]) -> List<Use> {
  quantities.map(quantity => Use { material: cement, quantity })
}

test "the oldest bags are taken first, and only the rest is bought" {
  var piles = site()
  first = draw(edit piles, of_cement([20]), day("2027-01-08"))
  expect first.taken.map(it => (it.lot.quantity, it.quantity)) == [(15, 15), (20, 5)]
  expect first.bought.is_empty()

  second = draw(edit piles, of_cement([20]), day("2027-01-08"))
  expect amount_taken(second.taken, cement) == 15 and second.bought == of_cement([5])
  expect worth(piles) == 9 * 50
}

test "bags that are a day too old are passed over, and stone never is" {
  var piles = site()
  expect draw(edit piles, of_cement([21]), day("2027-01-09")).bought == of_cement([1])
  expect draw(edit piles, [Use { material: stone, quantity: 9 }], day("2099-01-01")).bought == []
  expect piles.map(it => it.left) == [0, 15, 0]
}

test "a material that's listed twice doesn't get the same bags twice" {
  var piles = site()
  expect draw(edit piles, of_cement([30, 30]), day("2027-01-01")).bought == of_cement([25])
}
