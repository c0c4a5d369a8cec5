// What becomes of each lot on the site.
import time
import ./rules/calendar { Day }
import ./rules/house { House, Lot }
import ./rules/stage { Stage, taken_from, taken_in }
import ./rules/stock

// How much of a lot one stage takes.
pub data Share { key number: Int, quantity: Int }

// What happens to the part of a lot that no stage takes. A lot spoils after its last good day.
pub type Fate = used_up | left_over | will_spoil(after: Day) | has_spoiled(after: Day)

pub data LotReport { lot: Lot, shares: List<Share>, rest: Int, fate: Fate }

// `stages` is empty if there's no plan.
pub fn report(house: House, stages: [Stage], lot: Lot) -> LotReport {
  spec shelf_life = house.materials.first_where(it => it.id == lot.material)?.shelf_life
  spec age_at_start = time.epoch_day(house.start) + 1 - time.epoch_day(lot.bought)
  spec is_too_old = shelf_life is some(limit) and age_at_start > limit

  claim result.lot == lot and result.rest == lot.quantity - taken_from(stages, lot)
  claim result.shares.sum(it => it.quantity) + result.rest == lot.quantity
  claim every share in result.shares {
    1 <= share.number <= stages.size and share.quantity == taken_in(stages[share.number - 1], lot)
  }

  claim (result.fate is :has_spoiled(_)) == (result.rest != 0 and is_too_old)
  claim (result.fate is :will_spoil(_))
    == (result.rest != 0
      and not is_too_old
      and shelf_life is some(limit)
      and stages.last() is some(last)
      and last.to - time.epoch_day(lot.bought) > limit)

  claim if result.fate is :will_spoil(day) | :has_spoiled(day) {
    shelf_life == day + 1 - time.epoch_day(lot.bought)
  }

  var shares = List<Share>(), rest: Int = lot.quantity
  for index, stage in stages {
    quantity = stock.share_of(stage.taken(), lot)
    if quantity > 0 { shares.push(Share { number: index + 1, quantity }) }
    rest -= quantity
  }

  fate: Fate = match house.use_by(lot) {
    _ if rest == 0 => :used_up
    some(day) if day < house.first_day() => :has_spoiled(day)
    some(day) if stages.last() is some(last) and day < last.to - 1 => :will_spoil(day)
    else => :left_over
  }

  LotReport { lot, shares, rest, fate }
}
