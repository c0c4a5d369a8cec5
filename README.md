# Haba na Haba: house building in stages

*Haba na haba hujaza kibaba* means "little by little fills the measure".

This page is for a Kenyan family that builds its house as the money comes in. The family enters its
rooms, its money, the rainy months and its **jobs**, which are pieces of work such as a floor or a
roof. The page groups the jobs into **stages**, which are bursts of work that can be paid for, and
that each end where the site can sit through the rains. It picks the rooms to finish first, so that
the family can move in and stop renting, and it gives a materials list for each stage.

There is no server. The house is kept in the browser, so **clearing the browser's data loses it**.
To keep it in a file, press the folder button and then **Save a copy**.

## Running it

You need Stet, and Node 22.15 or later. Some of the tests also need Chromium.

    stet run --watch    # This serves the page at http://127.0.0.1:8080.
    stet test           # This runs the tests.
    stet prove          # This proves the rules that are called proved below.
    stet release        # This writes the site to site/dist.

## A first plan

On a first visit, the page shows an example house whose prices are only illustrative. These steps
replace it with a very small one, and they give the same sums on any day.

1. Press **Start our own**. On a later visit, press the folder button and **Start an empty house**.
2. Under **Rooms**, press **Add a room**. Name it Bedsitter, say that it can sleep 2, and save it.
3. Under **Jobs**, press **Add a job**. Name it Floor, and give it 10 days and 5000 for labour.
   Press **Add a material**, choose Cement, give 10 as the quantity, and save the job.
4. Open **Plan**. It says that you are KSh 13,500 short.
5. Under **Money**, type 20000 as the money in hand, and go back to **Plan**. There is now one
   stage, which begins today, costs KSh 13,500 and leaves KSh 6,500. You move in 10 days from today.
6. Press **Materials list**. It has you buy 10 bags of cement today for KSh 8,500. You can print the
   list, or copy it as a message for the hardware shop.

## The words that the page uses

- A job **rests on** the jobs that have to come before it. It belongs to one room, or is **shared**.
- A job is **marked** if rain would harm it until another job, its **cover**, is finished. Walls are
  covered by a roof. Marked work is **open** from its start until then, unless it has a **temporary
  cover**, such as a tarpaulin.
- A job is **pinned** once the family has recorded it as finished. A marked job can also be recorded
  as **begun**, which means that it is half built.
- The **first day** is the day that the plan starts from, and **the move** is the day that the
  family moves in. A **pause** is a wait between stages, or before the first.
- A material's **shelf life** is how many days it keeps, counting the day of buying as the first.
- A **load** is some of one material that a list has you buy on one day. It is paid for that day,
  and arrives 0 to 90 days later. An **early load** is bought before its stage begins.
- A **lot** is some of one material that is already paid for, such as stone that's piled on the
  site.
- Jobs are in a **ring** if they wait for each other, so that none of them can start.

## Planning your own house

1. Under **Rooms**, add the rooms, and say what you need before you can move in.
2. Under **Jobs**, give each job its days, labour and materials, and say what it rests on.
3. Under **Prices**, give each material's price, shelf life and days to deliver, and enter your
   lots.
4. Under **Money**, enter what is in hand, what is expected, and the rent.
5. Under **Rains**, choose the rainy months and mark the jobs. A cover comes after what it covers,
   so work that belongs under a roof, such as a ceiling, should rest on the roof instead.
6. As the work goes on, press **Record progress**. Tick the finished jobs and give the money that
   you really have, and the page plans again from the day that you choose.

Every change gives a new plan at once, shows what it did to the move, and can be undone.

## The rules

A rule that is **proved** holds for every house. One that is **only tested** has been tried on
chosen or generated houses. A search proposes each plan, and a proved check accepts it if, and only
if, its stages and its move keep the proved rules below. It is only tested that the search's
proposals pass. One that failed would give a notice and no plan.

The proofs trust what was entered, and Stet's own calendar. They don't show that the search always
gives an answer, that its plan is the earliest or the driest, or that it's right to find no safe
plan. All that the page draws is only tested.

### Order and dates

These rules are proved.

- A plan is for the house that the search was given, unchanged.
- No job starts until all that it rests on, and all that it covers, is finished or pinned.
- One job is done at a time. None is done twice, and pinned work isn't planned again.
- No stage or move comes before the first day, and no stage begins over 25 years of 365 days after
  it.

These rules are only tested.

- The plan stops at the first stage that the money never reaches. It leaves out no other job that
  can be done, and each job without a date goes under "Not planned yet" with the reason.
- Work that can wait comes after the move, unless no rooms could ever meet the family's needs.
- A stage under three weeks long may wait up to 120 days in all to join later ones, and a longer one
  up to 14. A join never delays the move or the end, lets in more rain, or lets more of a lot spoil.

### Money

These rules are proved.

- On no day has more been spent than has come in. An early load counts on the day that it's bought,
  and the rest of a stage's cost counts on the day that the stage begins.
- What comes in is the money in hand, each income on its own dates, and, if the family chooses, the
  rent from the 1st of the month after the move. A payment that's dated up to the first day is taken
  to be in hand already.
- A stage costs its labour and its materials list, at the entered prices. What it "leaves" is what
  has come in by the day that it begins, less what has been spent.

These rules are only tested.

- A sum that's said to be missing, for a cover or for the move, is enough, except as the limits
  below say. It is exact if no lot can spoil. For a cover, it counts the lots that would last if the
  work began as the rains do. For the move, it counts a lot that spoils only as far as jobs with
  dates take it.
- "Still to buy", "Still to build" and the chart leave out what the plan takes from lots. Jobs shows
  full prices, with a note of what is taken. "Rent saved" counts the months from the move to the
  plan's end.

### Rain

These rules are proved.

- Every stage ends with nothing open, and nothing is open on a rainy day when nobody is working.
  That includes the wait before the first stage, and all the time after the last.
- Pinned or begun work is open from the first day. A temporary cover protects pinned work until its
  real cover is built, and begun work until the builders go back to it.
- Rain may fall on open work during a stage. The stage warns of just the jobs that it falls on.
- A pause names just the jobs that only a temporary cover keeps out of its rain.

These rules are only tested.

- Marked work waits for a dry start, if there is one within a year of its money. Where none is dry,
  a day of rain on one open job is worth 30 days of waiting. The plan takes the best paid-for start
  by that measure, and the earliest on a tie. No work goes into the rains to save a lot.
- Work that is already open doesn't wait for dry weather. Its covers are all built in the first
  stage, in the driest safe sequence that is found, and the earliest on a tie.
- If that stage can't begin by the time the rains do, there is no safe plan. The page names the
  least money that any sequence lacks, and the day if it's needed before the rains, or else what is
  in the way. The family can then record a temporary cover, which is forgotten once the real one is
  pinned.

### Materials

These rules are proved.

- What a job takes from lots and what is bought for it add up to just what it lists. No lot gives
  more than it holds.
- All of it has arrived when the job starts, and keeps until the job's last day. Days of delivery
  use up shelf life, and nothing is bought before the first day.
- Of the lots that a job is offered, it empties the older good ones before it touches a newer one or
  buys.
- An early load arrives on the very day that a job needs it, and stays on its own stage's list. The
  stage's "Buying starts" is the day of its first early load.
- The list has just the stage's loads, earliest first, with the right arrival and "Use by". The
  copied message is that list, line for line, although how it spells a date is only tested.
- "From the site", and each stage's share beside a lot, are just what that stage takes. The rest of
  a lot is said to spoil if, and only if, it won't keep until the plan's last day, and its last good
  day is given.

These rules are only tested.

- Each job in turn is offered all that is left and will last for it, so a stage is priced for the
  dates that it really gets. Lots of one day go as they were entered, and jobs aren't reordered to
  save a lot.
- A load is bought as its stage begins, or just early enough for its first job, and serves each
  later job that it lasts for. The next job gets a fresh load. With no rains or lots, no stage could
  begin sooner.
- A job that is too long for a material isn't planned, nor is work that depends on it. If the
  material would keep but for its delivery, the job is planned only if it takes all of that from
  lots.
- Lots don't put off the move, except as the limits below say. If they would, the stages up to the
  move are those of the house with no lots, even if that gives up a drier sequence of covers. A
  stage that then waits, to leave the money for a later one's load, says so.

### The move

These rules are proved.

- The rooms that are chosen meet the family's needs, and are ready by the move.
- A room counts only if the move would wait for some job for it, pinned or not. That's a job of its
  own or a shared one, which isn't ticked "We can move in without it".
- A room is ready only if it counts and all such jobs are finished. It also waits for the real cover
  of every marked job that those depend on, however indirectly. Neither that tick nor a temporary
  cover excuses such a cover. Open work that the room doesn't depend on, as in another wing, doesn't
  hold it up.

These rules are only tested.

- The move is early. The search tries the six cheapest sets of rooms that it finds, both at full
  price and allowing for lots that can't spoil, and it tries each set in three sequences.
- A stage only "finishes" a room that is ready. A room that doesn't count is labelled "Needs a job",
  and changes no stage, sum or date unless the family can't move without it. Then there is no move,
  and the plan names the rooms that would help. To enter a room that already stands, give it a job
  and pin that.

### Pauses

It is proved that a pause blames only the weather or a delivery just when its stage's money is
already there and isn't being left for a later load. It is also proved that a pause blames a
delivery only if its stage has an early load or waits for a lot. The rest of its reason is only
tested, as is that each wait is shown with the right length. A wait that the rains make longer is
put down to the weather.

### Recording progress

These rules are proved.

- Just the ticked jobs are pinned, each at its full price when it was first ticked. Just the other
  jobs that are said to be begun are left begun, and pinning one forgets its temporary cover.
  Nothing else changes but the first day, the money in hand and the lots.
- Neither this nor saving a job leaves pinned work resting on unfinished work, unless the house
  already had some.
- The loads that are found for the form are just those that the old plan bought for unticked jobs
  before the new first day.

These rules are only tested.

- The page asks for progress after 30 days, or once the day to begin a stage or its buying has gone
  by.
- A marked job can be said to be begun once all that it waits for is ticked, and the form asks about
  each one that the old plan had started. It stays begun until it's pinned or that is taken back.
- The form suggests the money in hand, and counts none of it twice. It says that this leaves out
  rent saved since the move and the cost of a job that's unpinned. If the sum is below nothing, the
  form says by how much, and an empty field means KSh 0.
- A load that the family ticks becomes a lot, and comes off that sum. An unticked one stays in the
  sum and is bought again. Other new lots come off at today's price, and the ticked jobs take
  nothing from them.
- A ticked load keeps its day of arrival. It's taken like any other lot, and the job that takes it
  waits.
- The form shows what should be left of each lot. Newly ticked jobs take what the plan gave them,
  and then the rest of what they list from the oldest lots that have arrived and are still good. The
  sum doesn't charge for that, and correcting a count doesn't change it. An emptied lot goes, and
  unticking a job puts nothing back.

### Editing and saving

These rules are proved.

- A house that is read from a file or from the browser has no two jobs, rooms, materials or lots
  with one id, and no job or lot that names a missing thing. No lot is dated after the first day,
  and no temporary cover is on work that isn't waiting for a real one.
- Saving a room, job, material, income or lot writes over nothing but the version that its form says
  it opened with. Saving a lot changes nothing but the lots, so it leaves the money in hand alone.

These rules are only tested.

- Every edit leaves the house fitting together in the same way, and the plan is for the house as it
  now is. No form, undo or redo loses what another tab has saved.
- A form saves what is typed in each field that it shows, or stays open and says why, as when
  **Rests on** holds text that wasn't picked. Money that is changed to come once loses its last
  date.
- An edit is refused if it makes a new ring, which unpinning can do too. A house that was saved with
  a ring still opens and can be changed. So can one with pinned work on an unfinished job, and its
  plan doesn't wait for what is beneath the pin.
- What rested on a removed job comes to rest on what that did. A material can't be removed while a
  job or a lot has it. A spoiled lot stays, with its warning, until it's removed or counted as 0.
- When a room is given copies of another's jobs, a cover that rests on an original rests on its copy
  too. The copying is refused if that cover is pinned.

## Limits

**The search can miss a better plan.**

- More money, lower prices or fewer needs can put off the move by months.
- A lot can put off the move in two cases, and that can cost a season. It may supply a job whose
  early load is then bought later and serves more jobs, so that their money is needed sooner. Or it
  may still be on its way when its material has become quicker to get, which can even leave no safe
  plan. If such a lot comes early, remove it and enter it by hand.
- If any load takes time, the search tries every sequence of up to four covers. With more, it tries
  only the family's sequence and the one in which their loads can arrive, so it may miss a drier or
  a safe one.
- Near the 25-year limit, the sum that is said to be missing for the move may not be enough. With
  that sum in hand, the page can still say that the move is more than 25 years away.

**The page knows only what it is told.**

- Money that comes early is counted twice, once in hand and once on its date, unless its income is
  changed.
- Prices are today's, with no inflation, and days are calendar days. A lot holds up to 100,000.
- The jobs that are entered are taken to be all that a room needs. So one small shared job makes
  every room count, even one that nothing builds.
- A begun job is planned whole, at its full days and price. To plan only what is left, split the job
  and pin the finished part.
- A lot that is entered by hand is taken to be on the site. If it's really still to come, a job may
  be planned before it arrives, and a danger from the rains may be hidden.
- A temporary cover is trusted even for years, and its real cover isn't hurried. Only pauses say to
  check it, and none is shown after the last stage, so there may be no reminder if the real cover
  has no date.
- A cover that is already pinned counts as covering later work, even if it is another wing's roof.
- Removing a marked job loses the order that its mark set.
- Only covers wait for a room's copied jobs, so copied walls can come after a shared beam that sits
  on them.

**The page has only been tried in Chromium,** and Stet's pages are experimental.

- Some browser languages, such as German, French and South African English, have "250,000" refused.
  Type 250000 instead.
- On a phone, a long materials list opens scrolled past its title.

## The code

The code is in site/src.

- rules/ has the house and the proved rules. plan.stet is the check on each proposal, open_work.stet
  says what is open, and shelf_life.stet says what keeps.
- planner/ has the search. planner.stet heads for the move, covers.stet covers open work, and
  lot_fallbacks.stet stops lots from making a plan worse.
- views/ has the page. state.stet saves the house, and the files beside it work out what the views
  show.
- testing/ has all that the tests share. Its diary lives through a plan a day at a time. The diary,
  the models and the spec functions repeat the rules on purpose, so don't merge them with the code
  that they check.

The page uses Stet's look, tables, sortable list, undo, tabs, dialogs, toasts, tooltips,
MultiSelect, file button, notices and icons. It leaves out the menus, since naming, saving and
opening a house needed a field and a file button, and so a dialog. The drawing, the calendar and the
chart are made by hand, as Stet has no part for them.
