# Haba na Haba: house building in stages

*Haba na haba hujaza kibaba*: little by little fills the measure.

This page is for a Kenyan family that builds its house as the money comes in. It divides the work
into stages that can be paid for, each ending where the site can sit through the rains, and picks the
rooms to finish first so that the family can stop renting. It has no server. The house is kept in
the browser, and **clearing the browser's data loses it**. **Save a copy** keeps it in a file.

It's written in Stet, whose pages are experimental. This one has only been tried in Chromium.

    stet run --watch    # serves it at http://127.0.0.1:8080, with Node 22.15 or later
    stet prove          # proves the claims
    stet test           # runs the tests, some of which need Chromium
    stet release        # writes the site to site/dist

## Using it

It opens on an example, whose prices and quantities are only illustrative. Change that, or press
**Start our own**.

1. **Rooms:** add the rooms, and say what you need before you can move in.
2. **Jobs:** give each its days, labour and materials, and say what it rests on.
3. **Prices:** keep the prices up to date, give perishables a shelf life, say how long each material
   takes to deliver, and enter what's already on the site.
4. **Money:** enter what's in hand, what's expected, and the rent.
5. **Rains:** choose the rainy months, and mark each job that can't sit in the rain until another
   covers it.
6. **Plan:** read the stages, and copy or print each one's materials list. When work is finished,
   **Record progress** pins it and replans from the money that you really have. If the ticked jobs
   cost more than the money expected by that day, it says by how much. An empty field then means
   KSh 0. The sum that it suggests leaves out rent saved since the move and the cost of an unticked
   job, and says so, since too high a guess would begin a stage without its money.

Every change replans at once, shows what it did to the moving day, and can be undone. A number or
a date that's refused gets a sentence that says what its field takes. A form isn't saved if another tab
has changed what it's for since it opened, or while **Rests on** holds text that hasn't been picked from
its list.

**A room counts only if the move would wait for at least one job for it,** pinned or not. That's a
job of its own or a shared job, not marked "We can move in without it". A room that doesn't count
gives no beds, kitchen or toilet, is never called ready, and is marked "Needs a job". If the family
can't move without it, there's no moving day and no saved rent, and the plan names the rooms that
would help. "Whole house finished" keeps its date. To enter a room that already stands, give it a job
and pin that. **The page trusts that the jobs entered are all that a room takes,** so one small job is
enough to make a room count.

**A mark also sets the order.** No planned cover begins until every job that it covers is finished or
pinned. So work that belongs under a roof, such as a ceiling, should rest on the roof instead. A cover
that's already pinned still covers later work.

**Jobs can't be made to wait for each other in a ring,** through any mix of marks and resting. Such an
edit is refused, with a sentence that names one of them. A pinned job waits for nothing, so unpinning
one can be refused too. A house that was saved with a ring still opens and can be changed. The jobs in
the ring, and the work that depends on them, go under "Not planned yet" with that reason.

**A room also waits for the real cover of every marked job that it needs,** or that those jobs rest on
however indirectly, pinned or not. Such a cover is then needed in its turn. Neither "We can move in
without it" nor a temporary cover excuses it. Until it's finished, the room isn't ready, and it gives
no move and no saved rent. Open work that a room doesn't need, as in another wing, doesn't hold it up.

**The page can't know how long a tarpaulin lasts.** A temporary cover keeps the rain off, as far as the
plan knows, until the real cover is pinned, even for years, and that cover isn't hurried. So each rainy
pause that relies on one names that work, and says to check its cover.

**A start that keeps all open work dry is waited for,** if there's one within a year of the money.
**Where none is dry, a day of rain on one open job is worth 30 days of waiting.** Of the starts that are
paid for, the plan takes the best by that measure, and the earliest on a tie. Work that's already open
doesn't wait. A stage may still be joined to the next, as under "Where the brief was silent", if that
lets in no more rain.

### Work that's under way

**Record progress can say that a marked job is begun,** once all that it waits for is ticked. It asks by
name about each unticked one that the old plan had begun before the day replanned from, but ticks nothing
itself. A job stays begun until it's pinned or that's taken back, whatever else is changed.

**Begun work stands open, just as pinned work does.** It's covered first, or there's no safe plan, and it
can be given a temporary cover. That cover comes off when the builders go back to the job, so it's
timed like new work, and goes on to its real cover. Pinning the job forgets its temporary cover.

**The page can't know how much is done, so a begun job is planned whole,** at its full days and price.
To plan only what's left, split the job and pin the part that's finished.

### Materials on the site

**A lot** is a material, a whole quantity and the day it was bought, which can't be after the plan's
first day. Its "Use by" follows the material's current shelf life, counting the day of buying as the
first. Entering one under Prices leaves the money in hand alone. A material can't be removed while it
has a lot.

**In date order, each planned job takes all that it can** from the lots that stay good through its last
day, oldest first, and only the rest is bought. Waiting can spoil a lot, so a stage is priced for the
dates that it really gets. No stage is put off to join another if more of any lot would then spoil. No
work goes into the rains to save a lot, and the move is never later than it would be with no lots,
but for two cases under Deliveries.

**The page shows** what each stage takes in its list, though not in the copied message, and beside each
lot. Plan warns of what has spoiled by the plan's first day, or will before its last. "Still to buy",
"Still to build" and the chart leave out what the plan takes. Jobs with no date keep their full price.

**A sum that's said to be missing** is always enough, and is exact if no lot has a shelf life. The sum
for a cover counts the lots that would last if it began as the rains do. The sum for the move counts a
perishable lot no further than the jobs that already have dates take it.

**Record progress** shows what should be left of each lot, for the family to correct, and an emptied
lot goes. The newly ticked jobs take what the plan gave them. Then they take the rest of what they list,
oldest first, from the lots that are still good on the day replanned from. The suggested sum doesn't
charge for any of that, and correcting a count doesn't change it. Lots bought since can be added there.
They come off the sum at today's price, and the ticked jobs take nothing from them. A job is pinned at
its full price, and unticking it puts nothing back on the site.

### Deliveries

**A material takes from 0 to 90 days to deliver.** A load is paid for on the day that it's bought, and
arrives that many days later. It keeps its usual day if that gets it there by the first day of the first
job that it's for, and is otherwise bought just early enough. That may be before its stage, even during
an earlier one, but it stays on its own stage's list and in its cost. The stage's card then says when
buying starts. What's taken from the site needs no delivery.

**The money for an early load has to be there on the day that it's bought,** without taking any that an
earlier stage needs. The rest of the stage's cost has to be there on its first day, and its list gives
both sums. Nothing is bought before the plan's first day. Work begins later where it has to, and a pause
that's only for a delivery says so. A wait that the rains make longer is put down to the weather.

**Shelf life runs from the day of buying, so the days of delivery use some of it.** If an early load
wouldn't last for a later job, that job gets a load of its own, by the same rule. A job that no load
could last for is planned only if, on the dates that it gets, it takes all of that material from the
site. Otherwise it goes under "Not planned yet" with that reason.

**A delivery doesn't excuse leaving work open in the rains.** If its cover can't be delivered for
in time, there's no safe plan, and the page names the material. If the cover's money is needed before
the rains begin, as for an order, the page gives that day.

**Where open work needs several covers, they're taken in the driest safe order that's found,** and the
earliest on a tie. A cover goes with the work that it needs. If any load takes time, the planner tries the
family's own order, and every order of up to four covers. With more than four, it adds only the order in
which each one's last load can arrive, so a drier or a safe order may be missed. The sum that's said to
be missing is the least that any of those orders needs. They're all done in one stage, with no pause
between them. A drier order that only a lot allows isn't taken if the move would then be later than with
no lots.

**A lot can let a stage begin sooner, and take the money for a later stage's order.** If that would put
off the move, the stages up to the move are those of the house with no lots, and one that has to wait
for such an order says so. In one case a lot that's on the site can still put off the move: it supplies
a perishable's first job, so the early load is bought later and lasts for more jobs, whose money is then
needed with it.

**Record progress names each load that the old plan had bought** for unticked jobs before the day
replanned from, with its day and cost. One tick makes it a lot, bought on that day, and takes it off the
suggested sum. Nothing is ticked for the family. A load that's left unticked is still counted as money in
hand, as the form says, and the new plan buys it again.

**Such a lot keeps its arrival,** whatever becomes of its material's days to deliver, and Prices shows that
until the plan's first day reaches it. It's taken oldest first like any other, by whichever job comes
first, and that job waits for it. So it can put off the move if its material has since become quicker to
get, or leave no safe plan. A newly ticked job takes from it before it arrives only what the plan gave it.

**A lot that's entered by hand is taken to be there.** If it's really an order, the plan may begin a job
before it comes. If a ticked load comes early, remove its lot and enter it by hand.

## The rules that it keeps

The planner only proposes. Each proposal is checked before it's shown (site/src/rules/plan.stet).

### Proved

A proposal passes that check if, and only if, it keeps these rules. So every plan that's shown keeps
them. **That doesn't make it the earliest or the driest plan, or prove that "no safe plan" is right.**

- **Money.** On no day has more been spent than has come in. A load that's bought before its stage
  counts on the day that its list gives, and all the rest of a stage's cost on its first day. What has
  come in is the money in hand, each income on its own dates, and any rent that goes into the building,
  from the 1st of the month after the move. A planned job costs its labour and what's bought for it, at
  the entered prices.
- **Order.** No planned job begins until each job that it rests on, and each job that it covers, is
  finished or pinned. One job is done at a time, no job is done twice, and pinned work isn't planned
  again.
- **Dates.** No stage or move comes before the plan's first day, and no stage begins over 25 years
  (of 365 days) after it. No job begins before what's bought for it could have been delivered, or before
  a lot that it takes from arrives.
- **Rain.** Every stage ends with nothing vulnerable left open. On a rainy day when nobody is
  working, nothing vulnerable is open, and that includes the wait before the first stage and all the
  time after the last. Pinned or begun work is open from the plan's first day. Pinned work that the
  family says has a temporary cover counts as covered, as does such begun work until the builders go
  back to it, and work whose cover is already pinned. Rain may still fall on open work during a stage.
- **Shelf life.** No planned job lasts longer than its materials keep, counting the days of delivery
  for those that are bought.
- **Lots.** What a job takes and buys is exactly what it lists. All that's taken is from the house's
  own lots, and none gives more than it holds. No job is given material that's bought after it begins,
  or that spoils before its last day.
- **The move.** The chosen rooms meet the family's needs. The move waits for at least one job for
  each of them. By the moving day all such jobs are finished, and so is every real cover that those
  rooms wait for.

These are proved of what goes into a plan, and of what's worked out from it:

- **The house.** The planner's plan is for the house that it was given, unchanged. A house that's
  read from a file or from storage has no two jobs, rooms or materials with the same id, and no job
  that names a missing one. Nor has it a temporary cover on work that isn't waiting for a real one,
  or a lot that shares an id, is of a missing material or is dated after the plan's first day.
- **Changes.** Recording progress pins just the ticked jobs, each at its cost when it was first ticked.
  It leaves begun just the other jobs that are said to be, and changes nothing else but the date, the
  money in hand and the lots. Neither that nor saving a job leaves pinned work resting on unfinished
  work, unless the house already had some. Saving a room, a job, a material, an income or a lot writes
  over nothing but the version that its form says it opened with, and saving a lot changes nothing but
  the lots.
- **Oldest first.** Of the lots that a job is offered, it empties the older good ones before it touches
  a newer one or buys any. That it's offered all that's left and will last for it is only tested.
- **What becomes of a lot.** "From the site", and each stage's share beside a lot, are just what that
  stage takes. The rest is said to spoil if, and only if, it won't keep until the plan's last day. The
  date that's given is its last good day.
- **The materials list.** All that's bought for a job has arrived by the day it begins, and is within
  its shelf life up to the job's last day. Nothing is bought before the plan's first day, or before its
  money has come. A load is only bought before its stage so as to arrive on the very day that a job
  there needs it, and a card's "Buying starts" is the first such day. The list has just those amounts,
  under just those days, earliest first, and an arrival is the days to deliver after its day.
- **Loads already bought.** The loads that are found for Record progress are just what the plan's lists
  buy before that day for unticked jobs. Making a ticked one a lot, with its arrival, is only tested.
- **The sums.** The list plus the labour is the stage's cost, which is what the money rule counts.
  What a stage "leaves" is what has come in by its first day less what has been spent, and is never below
  nothing.
- **"Use by"** is the last day of the shelf life, counting the day of buying as the first. It's never
  before the last day of a job that the line is bought for.
- **The copied message** is the materials list, line for line, with each amount, cost and arrival. How
  a date is spelled in it is only tested.
- **The rain warning.** A stage warns of a job if, and only if, rain falls on it while it's open
  during that stage. From the plan's first day on, rain falls on open work at no other time.
- **What a pause says.** It names a job if, and only if, rain falls in that pause while the job has just
  a temporary cover. It only blames the weather or a delivery alone if the next stage's money is already
  there, and only blames a delivery if that stage buys something ahead or waits for a lot. The rest of
  its reason is only tested. So is that each wait before a stage is shown as a pause, with the right
  length. No pause is shown after the last stage.
- **Ready rooms.** A room is only worked out to be ready, for Rooms or for the drawing, if the move
  would wait for some job for it, and all such jobs and the real covers that it waits for are
  finished by that day.

**The proofs trust what was entered:** that pinned work is done, that no other is under way unless it's
said to be begun, that each lot is really on the site or comes on its day, and that the money in hand is
really there.

The proofs stop short of what's drawn on the screen. They rest on Stet's own calendar, and don't show
that the planner always gives an answer.

### Only tested

- That the planner's proposals pass the check, and leave out no job that can be done and paid for. The
  check runs on every replan, so a bad proposal would give a notice, and no plan. Plans for generated
  houses are also lived through a day at a time, by a test that works out its own pay days and keeps
  its own cash, lots and materials.
- That the page gives the planner the house as it now is, that each change leaves the house's parts
  fitting together, and that a temporary cover is forgotten once its work has a real one. These are
  checked after every event in every page test. On the page, each change is checked for fit before
  it's saved, which includes the dates of its lots.
- That an edit is refused if it makes a new ring, that a house with an old one opens, and that just
  the jobs which a ring holds up are put down to it.
- That what rested on a removed job comes to rest on what that did, and that a cover rests on a copied
  job if it rests on the original.
- That vulnerable work gets the first dry start that's paid for, or else the best for rain and waiting.
- That the sums which are said to be missing for open work and for the move are enough, and exact if no
  lot can spoil. REVIEWS.md has a case of a sum that's too low.
- That lots never put off the move, but for the two cases above, or bring work into the rains, and that
  no join lets more spoil.
- That a load keeps its usual day whenever that's in time, and is split only where it would spoil. That
  a stage waits no longer for its loads than it has to, which is tried with no rains or lots.
- That several covers are at least as dry as in the order that their loads can arrive, and have a plan if
  that order is safe.
- That a house with no delivery times keeps its stages, dates, sums and lists.
- What Record progress says should be left of each lot, and that an emptied lot goes.
- Which jobs Record progress offers as begun, and that no other change ends a job's being begun.
- That no form, undo or redo loses what another tab has saved, and that the sum which Record progress
  suggests counts no money twice, and is what a family that followed its plan has once it ticks each load.
- That a stage only "finishes" a room that's built and covered, and that adding a room that doesn't
  count, and that the family can move in without, changes no stage, sum or date.
- That the move is early. The planner tries the six cheapest sets of rooms that it finds, both at
  full price and allowing for lots that can't spoil, each in three orders. An earlier day may exist,
  as where a stage could wait so that a later one's load is ordered first.
- The page's other figures, such as "Still to buy", "Still to build", "Rent saved", the chart and the
  sum in Record progress.
- That a form either saves what's typed in each field that it shows, or stays open and says why. Money
  that's changed to come once has no last date, so that field goes.
- All that the page draws, and its forms, saving and undo.

REVIEWS.md is a record of its day. Where it differs from the rules here, these hold, and the owner accepts
its other findings as limits.

## Where the brief was silent

- If pinned or begun work stands open and can't be covered before the rains, there's no safe plan, so
  none is proposed. The page says how much money is missing, or names the ring that's in the way, and
  lets the family record a temporary cover.
- If no dry season is long enough, or open work needs covering at once, the builders work through
  the rain without a pause, and the stage carries a warning.
- One job is done at a time, in calendar days.
- A job that lasts longer than its materials keep isn't planned, nor is work that depends on it.
- The page asks for a replan after 30 days, or once the first day of a stage or of its buying has gone by.
- A payment dated on or before the plan's first day is taken to be part of the money in hand, and so
  is any rent saved by then.
- Rent can go into the building from the 1st of the month after the move. "Rent saved" counts the
  months from the move to the end of this plan.
- Work that can wait comes after the move, unless no rooms could ever meet the family's needs. The
  plan stops at the first stage that the money never reaches, and none begins over 25 years ahead.
- Prices are today's, with no inflation. A pinned job keeps the cost that it was priced at.
- Jobs shows each job's full price, with a note of how much of that the plan takes from the site.
- A lot holds up to 100,000, as a job's quantities do. Lots that were bought on the same day are taken
  in the order that they were entered. Jobs aren't reordered to save a lot, and a spoiled lot stays,
  with its warning, until it's removed or counted as 0.
- A stage under three weeks long may wait up to 120 days in all to join later ones, and a longer one
  up to 14, if that delays neither the move nor the end, and lets no more spoil.
- Pinned work can't be made to rest on an unfinished job. In a house that was saved that way, the
  plan doesn't wait for what's beneath the pin, but a room still waits for its real covers.
- When a room is given another's jobs, a cover that rests on one of them comes to rest on its copy
  too. If that cover is already finished, the copy is refused. Any other unfinished cover waits
  for the copies that it covers, and other jobs don't wait for them.

## The code

In site/src, rules/ has the house and the proved rules, planner/ has the search, and views/ has the
page. state.stet saves the house, and the other files beside it work out what the views show.

It uses Stet's look, tables, sortable list, undo, tabs, dialogs, toasts, tooltips, MultiSelect, file
button, notices and icons. It leaves out the menus, since naming, saving and opening a house needed a
field and a file button, and so a dialog. The drawing, the calendar and the chart are by hand, as Stet
has no part for them.
