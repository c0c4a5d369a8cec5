# Reviews

## 9 January 2027, at 0b828ec

**Tried.** In Chromium: odd entries for days to deliver and prices, a list that prints on two sheets,
replanning after an order, files that were old, cut short or opened twice, undo after replacing a house,
and 290 jobs (under a second). In test tabs: two tabs editing one material, and full storage. Outside
the page: 300,000 generated houses with deliveries, lots and pins, about a tenth of them lived through
day by day, and the example with varied dates, savings and job orders. No plan was refused or broke a
proved rule, and no saved work was lost. Each case below was seen in Chromium.

The cottage is the tests' house (site/src/rules/samples.tests). Dates are in 2027 unless they say otherwise.

### Bugs

**1. The builders wait through dry days for one cover's delivery, and other open work is then rained on.**

- *Input.* Open the example on 5 February. Under Prices, give Mabati 14 days to deliver. In Record
  progress, tick Front wing trusses and Back wing trenches, and type 240,000 in hand.
- *Right answer.* Back wing footings on 5 – 20 Feb, and Front wing roof on 21 – 25 Feb. The footings
  need no delivery, the money is there, and all is covered before the rains on 1 March. Rains promises
  that such work is planned for dry months "wherever it can be", and the ticket only has work begin
  later "where it has to". The page gives just this plan if the back wing's jobs come first in the
  saved house, but a family can't reorder its jobs.
- *What it did.* "Pause 2 weeks for a delivery", then the roof on 19 – 23 Feb and the footings on
  24 Feb – 11 Mar, with "Rain may fall on Back wing trenches". That's 11 days of avoidable rain.
- *The same input on 17 February* gives no plan, and "Any plan would leave it exposed". With the back
  wing's jobs first, the page plans 17 Feb – 9 Mar with no pause, under a rain warning. Whether there's
  a safe plan shouldn't depend on the order in which the jobs were entered.

**2. The sum that's missing for the move isn't always enough.** This is minor, as it takes a very small income.

- *Input.* The cottage from 1 May, with nothing in hand and a salary of KSh 400 a month. The page says
  that it's "KSh 10,400 short". Type 10,400 in hand.
- *Right answer.* A moving day, or a larger sum at first. README.md says that such a sum "is always enough".
- *What it did.* "No moving day yet. It would be more than 25 years away."

### For the owner to decide

README.md names each of these gaps, but they could hurt a family.

1. **A replan forgets an order that the plan itself called for, and the page doesn't say so.** Take the
   cottage with Foundation pinned, stone that takes 7 days, KSh 100,000 and no income. The list buys 620
   stones on 1 Jan, for 31,000. On 2 Jan the page offers "Replan from today", and says "If the money came
   as expected and the jobs cost what you entered, you have KSh 100,000". The family has 69,000. Accept
   that, and the list buys 620 stones again, and the page asks for another replan on 3 Jan. A family that
   obeys begins its walls 31,000 short of their roof. Pinning stage 1 of the ticket's fifth case likewise
   lists Paint's stones again. Only README.md says to enter an order as a lot, and the form asks for
   what's "still on the site". Should Record progress name the loads that should have been bought?
2. **An order that's entered as a lot can hide a danger.** Take the cottage from 1 Mar with Walls pinned,
   KSh 40,000, and stone that takes 45 days. There's rightly no safe plan. Enter the 20 stones that were
   ordered that day as a lot, and the page has the roof on 1 – 10 Mar and the move on 11 March, with no
   warning. The stones come on 15 April, in the rains.
3. **More money can put off the move, and an earlier move can be missed by months.** Give the example
   stone that takes 7 days and windows that take 21. From 1 Jan, KSh 315,000 in hand moves in on 12 Nov,
   and 320,000 on 23 Nov. From 14 Aug, with mabati that takes 14 days, Approvals pinned and 440,000, the
   move is on 21 Jun 2028. The same jobs in another order, with the latrine sooner, give 7 Apr 2028.
4. **The one case where a lot puts off the move can cost a season.** Take its test in
   site/src/planner/with_deliveries.tests, from 18 Feb and with the money on 2 Mar. One bag of cement on
   the site puts off the move from 1 April to 1 July. Generated houses never hit this.
5. **A roof that's already pinned counts as covering new walls.** With the cottage's Roof resting on
   Foundation and both pinned, Walls is planned for 1 – 25 Apr, in the rains, with no warning. That's
   right under a real roof, and wrong if the mark names another wing's.
6. **A tarpaulin gets no reminder if its real cover has no date.** Take the cottage with Walls pinned
   under a temporary cover, and no money. Plan lists them as finished "under a temporary cover", but never
   says to check it, since no pause is shown after the last stage.
