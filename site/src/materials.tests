import ./testing/samples { cottage, day }

fn cement_use_by(bought: Str, shelf_life: Int) -> Text? {
  material = house.Material { ..cottage().materials[0], shelf_life }
  use_by(Line { day: day(bought), material, quantity: 1 }).map(last => wording.date(last))
}

test cement_use_by {
  "2027-06-01", 1   => "1 Jun 2027"
  "2027-12-31", 2   => "1 Jan 2028"
  "2028-02-01", 29  => "29 Feb 2028"
  "2027-02-01", 29  => "1 Mar 2027"
  "2027-01-01", 730 => "30 Dec 2028"
}

test "the message has large sums in full, and a material with no unit" {
  var large = cottage()
  large.materials[1] = house.Material { ..large.materials[1], unit: "", price: 100_000_000 }
  large.jobs[1].uses[1].quantity = 100_000
  expect as_message(large, 12, Stage(day("2027-12-31"), large.jobs[1..3])) == """
    Cottage: materials for stage 12

    Buy on 31 Dec 2027
    - Cement: 10 × bag, KSh 10,000
    - Stone: 100,020, KSh 10,002,000,000,000

    Buy on 25 Jan 2028
    - Cement: 3 × bag, KSh 3,000

    """
}
