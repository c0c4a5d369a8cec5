// What each job takes from the lots on the site, and what's left to buy for it.
import ./calendar { Day }
import ./house { House, Job, Lot, MaterialId, Quantity, Shillings, Use }

pub type Count = Int where 0 <= it <= 100_000

pub const count_wanted = "Give a whole number from 0 to 100,000."

// What's left of a lot, with its material's price and its own last good day.
pub data Pile { lot: Lot, left: Count, price: Shillings, use_by: Day? }

pub fn Pile.is_good_on(self, day: Day) -> Bool { day <= (@use_by else day) }

// The lots as the plan begins, oldest first.
pub fn piles_of(house: House) -> List<Pile> {
  claim every pile in result {
    house.lots.has(pile.lot)
      and pile.left == pile.lot.quantity
      and pile.use_by == house.use_by(pile.lot)
  }

  claim every later, pile in result {
    every earlier in 0..later {
      calendar.day_of(result[earlier].lot.bought) <= calendar.day_of(pile.lot.bought)
    }
  }

  house.lots.sorted_by(lot => calendar.day_of(lot.bought)).filter_map(lot => Pile {
    lot,
    left: lot.quantity,
    price: (try house.material(lot.material)).price,
    use_by: house.use_by(lot),
  })
}

// What it would all cost at today's prices.
pub fn worth(piles: [Pile]) -> Int { piles.sum(pile => pile.left * pile.price) }

// Some of one lot.
pub data Portion { lot: Lot, quantity: Quantity }

pub fn share_of(portions: [Portion], lot: Lot) -> Int {
  claim result == given_by(portions, lot)

  portions.sum(it => if it.lot == lot { Int(it.quantity) } else { 0 })
}

// The same, as the claims put it.
pub spec fn given_by(portions: [Portion], lot: Lot) -> Int {
  portions.sum(it => if it.lot == lot { Int(it.quantity) } else { 0 })
}

pub fn worth_taken(house: House, portions: [Portion]) -> Int {
  portions.sum(it => it.quantity * house.material_of(it.lot).price)
}

pub fn amount_taken(portions: [Portion], material: MaterialId) -> Int {
  portions.sum(it => if it.lot.material == material { Int(it.quantity) } else { 0 })
}

pub fn amount_in(uses: [Use], material: MaterialId) -> Int {
  uses.sum(use => if use.material == material { Int(use.quantity) } else { 0 })
}

// Where a job's materials come from.
pub data Sources { taken: List<Portion> = [], bought: List<Use> = [] }

// Takes all that it can from the piles that are still good on a day, in their order.
pub fn draw(edit piles: List<Pile>, uses: [Use], day: Day) -> ignorable Sources {
  claim is_drawn_in_order(old piles, piles, day)

  // Nothing is bought while a pile that would do has any left.
  claim every use in result.bought {
    every pile in piles { is_spent(pile, use.material, day) }
  }

  var sources = Sources {}
  for use in uses {
    wanted = draw_one(edit piles, edit sources.taken, use, day)
    if wanted > 0 { sources.bought.push(Use { ..use, quantity: wanted }) }
  }

  sources
}

// Returns how much is still wanted.
fn draw_one(edit piles: List<Pile>, edit taken: List<Portion>, use: Use, day: Day) -> Count {
  claim is_drawn_in_order(old piles, piles, day)
  claim result == 0 or every pile in piles { is_spent(pile, use.material, day) }

  var wanted: Count = use.quantity
  for at in 0..piles.size {
    invariant wanted == 0 or every it in 0..at { is_spent(piles[it], use.material, day) }

    edit pile = piles[at]
    if pile.lot.material == use.material
        and pile.is_good_on(day)
        and Quantity.of(min(wanted, pile.left)) is some(quantity) {
      taken.push(Portion { lot: pile.lot, quantity })
      pile.left -= quantity
      wanted -= quantity
    }
  }

  wanted
}

// The piles only get smaller, and none is touched while an earlier one that would do has any left.
spec fn is_drawn_in_order(before: [Pile], after: [Pile], day: Day) -> Bool {
  after.size == before.size and every at, pile in after {
    pile == Pile { ..before[at], left: pile.left }
      and (pile.left == before[at].left
        or (pile.left < before[at].left
          and every earlier in 0..at { is_spent(after[earlier], pile.lot.material, day) }))
  }
}

// It has none of this material to give on this day.
spec fn is_spent(pile: Pile, material: MaterialId, day: Day) -> Bool {
  pile.lot.material != material or pile.left == 0 or (pile.use_by is some(last) and last < day)
}

// Takes what these jobs are sure to get however long they wait, and returns what that's worth.
pub fn draw_lasting(edit piles: List<Pile>, jobs: [Job]) -> Int {
  before = worth(piles)
  for job in jobs { draw(edit piles, job.uses, Int.max_value()) }
  before - worth(piles)
}
