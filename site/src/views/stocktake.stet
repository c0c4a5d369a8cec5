// The part of Record progress that says what's on the site.
import ../materials
import ../progress { Recount }
import ../rules/house { House }
import ../rules/stock { Pile, count_wanted }
import ./forms { Wanted }

// While a lot's field is empty, what should be left of it is used.
pub view LotCounts(house: House, piles: List<Pile>, edit recounts: List<Recount>) {
  <fieldset class="counts">
    <legend>"Left on the site"</legend>
    <small class="muted">
      "If a count is wrong, type what's really there. That doesn't change the sum above."
    </small>
    for i, recount in @recounts {
      pile = piles.first_where(it => it.lot.id == recount.id) else continue
      name = materials.lot_name(house, pile.lot)
      <div class="count">
        <div class="titled">
          {name}
          <small>"{materials.amount(house.material_of(pile.lot), pile.left)} should be left"</small>
        </div>
        <input
          name="count-{Int(recount.id)}"
          aria-label="What's left of {name}"
          inputmode="numeric"
          value={edit @recounts[i].counted}
          placeholder={pile.left.with_commas()}
        />
        <Wanted field="count-{Int(recount.id)}" text={count_wanted}/>
      </div>
    }
  </fieldset>
}
