# Reviews

## 9 January 2027, at 0b828ec

**Tried.** In Chromium: odd entries for days to deliver and prices, a list that prints on two sheets,
replanning after an order, files that were old, cut short or opened twice, undo after replacing a house,
and 290 jobs (under a second). In test tabs: two tabs editing one material, and full storage. Outside
the page: 300,000 generated houses with deliveries, lots and pins, about a tenth of them lived through
day by day, and the example with varied dates, savings and job orders. No plan was refused or broke a
proved rule, and no saved work was lost. Each case below was seen in Chromium.

The cottage is the tests' house (site/src/rules/samples.tests). Dates are in 2027 unless they say otherwise.

### Bugs

**1. The builders wait through dry days for one cover's delivery, and other open work is then rained on.**

- *Input.* Open the example on 5 February. Under Prices, give Mabati 14 days to deliver. In Record
  progress, tick Front wing trusses and Back wing trenches, and type 240,000 in hand.
- *Right answer.* Back wing footings on 5 – 20 Feb, and Front wing roof on 21 – 25 Feb. The footings
  need no delivery, the money is there, and all is covered before the rains on 1 March. Rains promises
  that such work is planned for dry months "wherever it can be", and the ticket only has work begin
  later "where it has to". The page gives just this plan if the back wing's jobs come first in the
  saved house, but a family can't reorder its jobs.
- *What it did.* "Pause 2 weeks for a delivery", then the roof on 19 – 23 Feb and the footings on
  24 Feb – 11 Mar, with "Rain may fall on Back wing trenches". That's 11 days of avoidable rain.
- *The same input on 17 February* gives no plan, and "Any plan would leave it exposed". With the back
  wing's jobs first, the page plans 17 Feb – 9 Mar with no pause, under a rain warning. Whether there's
  a safe plan shouldn't depend on the order in which the jobs were entered.

**2. The sum that's missing for the move isn't always enough.** This is minor, as it takes a very small income.

- *Input.* The cottage from 1 May, with nothing in hand and a salary of KSh 400 a month. The page says
  that it's "KSh 10,400 short". Type 10,400 in hand.
- *Right answer.* A moving day, or a larger sum at first. README.md says that such a sum "is always enough".
- *What it did.* "No moving day yet. It would be more than 25 years away."

### For the owner to decide

README.md names each of these gaps, but they could hurt a family.

1. **A replan forgets an order that the plan itself called for, and the page doesn't say so.** Take the
   cottage with Foundation pinned, stone that takes 7 days, KSh 100,000 and no income. The list buys 620
   stones on 1 Jan, for 31,000. On 2 Jan the page offers "Replan from today", and says "If the money came
   as expected and the jobs cost what you entered, you have KSh 100,000". The family has 69,000. Accept
   that, and the list buys 620 stones again, and the page asks for another replan on 3 Jan. A family that
   obeys begins its walls 31,000 short of their roof. Pinning stage 1 of the ticket's fifth case likewise
   lists Paint's stones again. Only README.md says to enter an order as a lot, and the form asks for
   what's "still on the site". Should Record progress name the loads that should have been bought?
2. **An order that's entered as a lot can hide a danger.** Take the cottage from 1 Mar with Walls pinned,
   KSh 40,000, and stone that takes 45 days. There's rightly no safe plan. Enter the 20 stones that were
   ordered that day as a lot, and the page has the roof on 1 – 10 Mar and the move on 11 March, with no
   warning. The stones come on 15 April, in the rains.
3. **More money can put off the move, and an earlier move can be missed by months.** Give the example
   stone that takes 7 days and windows that take 21. From 1 Jan, KSh 315,000 in hand moves in on 12 Nov,
   and 320,000 on 23 Nov. From 14 Aug, with mabati that takes 14 days, Approvals pinned and 440,000, the
   move is on 21 Jun 2028. The same jobs in another order, with the latrine sooner, give 7 Apr 2028.
4. **The one case where a lot puts off the move can cost a season.** Take its test in
   site/src/planner/with_deliveries.tests, from 18 Feb and with the money on 2 Mar. One bag of cement on
   the site puts off the move from 1 April to 1 July. Generated houses never hit this.
5. **A roof that's already pinned counts as covering new walls.** With the cottage's Roof resting on
   Foundation and both pinned, Walls is planned for 1 – 25 Apr, in the rains, with no warning. That's
   right under a real roof, and wrong if the mark names another wing's.
6. **A tarpaulin gets no reminder if its real cover has no date.** Take the cottage with Walls pinned
   under a temporary cover, and no money. Plan lists them as finished "under a temporary cover", but never
   says to check it, since no pause is shown after the last stage.

## 9 January 2027, a second look, at b3231cb

**Tried.** This review left deliveries to the one above. In Chromium: the job, room and income forms by
keyboard and mouse, half-typed and impossible dates, six browser languages, a leap day in Nairobi's time
zone, blocked storage, a damaged save, a phone's width, and the printed sheets themselves, from dark mode
too. Outside the page: about 45,000 replans partway through variants of the example, some with lots,
each with the sum and counts that Record progress suggests. None lost its plan or put off the move. Then
about 40,000 changes that should do no harm, such as needing less or paying less.

Each case below was seen in Chromium, and has no delivery times or lots. Dates are in 2027 unless they
say otherwise.

### Bugs

**1. A job's name that's typed into "Rests on" is dropped at Save, without a word.**

- *Input.* Open the example on 9 January. Add a job, "Termite treatment", of 2 days and KSh 8,000. Edit
  Front wing floor slab, type "Termite treatment" in full into Rests on, and press Save.
- *Right answer.* The slab rests on the treatment, or the form stays open and says that no job was
  picked. SPEC.md says that "no job precedes the work it rests on", and the form showed that it does.
- *What it did.* The form closed with no message, and the entry was gone. The slab is on 11 Feb – 3 Mar,
  and the treatment under it on 17 – 18 Feb 2028. Picking the name from the list gives the right order.
- *Tabbing on to the next field* leaves the name in Rests on, where it looks like any filled field, and
  it's lost just the same. Mistyping the name and pressing Enter also saves the job without it.

**2. Where no dry season is long enough, the builders wait for a start that's both later and wetter.**

- *Input.* Open the example on 1 May. Mark August as rainy, and give Front wing walls 35 days. In Record
  progress, tick Front wing floor slab, and type 500,000 in hand.
- *Right answer.* Walls on 28 May, with the roof finished on 31 July. The walls are open for 4 rainy days,
  the trusses for none, and the move is on 29 September. Rains promises that such work is planned for dry
  months "wherever it can be". The page gives just this plan for the same input on 28 May.
- *What it did.* "Pause 4 weeks for drier weather", then walls on 1 June and the roof on 31 Jul – 4 Aug.
  The walls still get 4 rainy days, the trusses now get 4 too, and the move is on 30 October.

### For the owner to decide

1. **A replan forgets half-built walls, and says that the site is safe.** Open the example on 4 Jan, tick
   Front wing floor slab, and type 500,000. The walls are planned for 4 – 27 Jan. On 18 Jan the page
   offers "Replan from today", and the walls can't be ticked yet. Accept, and they move to 1 June, the
   builders are sent to the latrine, and "The site sits safely through 3 months of rains". The sum that it
   suggests is still 500,000. Only README.md says to split a job that's half done, yet the page asks for
   this replan in every stage, from its second day. Should Record progress ask what has been begun?
2. **The plan waits a year to save one day of rain.** Give bug 2's input on 1 June, and the move is on
   30 October. On 2 June, the walls are put off to 1 June 2028, and the move to 13 September 2028. They're
   then open for 4 rainy days in place of 5, under the same warning, for ten more months of rent at
   KSh 12,000. README.md only says that the builders work through the rain. Should that wait have a limit?
3. **One shared job makes a room that nothing builds count.** In the example on 9 Jan, add a Guest room
   that sleeps 4. It's rightly marked "Needs a job". Now add a "Water tank" of 2 days and KSh 10,000, with
   the form's other fields left alone. The mark goes, and the move comes "4 weeks sooner", on 23 Jan 2028,
   into the kitchen, the latrine and the guest room. No real bedroom is finished by then.
4. **Needing less, or paying less, can put off the move by months.** This is gap 3 above, but with no
   deliveries. Take the example on 1 May, with 820,000 in hand and 5 people to sleep. Unticking "We need
   somewhere to cook" takes the move from 29 Apr to 30 Jul 2028, right under "The less you need on the
   first night, the sooner it comes". On 9 May, with 70,000, 5 people and 90,000 a month from salaries,
   cement at 750 in place of 850 takes it from 7 May to 2 Sep 2028. The first plan would still do in both.
5. **A copied room's walls can come after the beam that sits on them.** Take Bedroom walls, covered by a
   shared Roof, with a shared Ring beam resting between them. Add a Guest room with the same jobs as
   Bedroom. The beam is planned for 19 – 28 Jan, and Guest room walls for 29 Jan – 7 Feb. README.md says
   that other jobs don't wait for the copies, but the page doesn't.
6. **Money that comes early is counted twice.** Take the example on 1 June, with Front wing floor slab
   ticked. Its chama has paid out four days early, so the family types the 190,000 that it really has. The
   plan adds the 120,000 again on 5 June, and begins a stage of 297,900 that day. Record progress doesn't
   say which payments it still expects.

Two smaller things. At a phone's width, the example's list for stage 2 opens scrolled past its title and
its "Buy on" date. And a browser that's set to German, French or South African English has "250,000"
refused, though that's how the page writes it.
