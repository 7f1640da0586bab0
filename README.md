# Shoes Waiting to Be Unpacked

This is a returns dock console for a shoe store whose sold-out sizes are sitting in its own returns
pile. Simulated parcels arrive in mixed cages, under labels that are sometimes wrong. The console
opens first the parcels that are likely to fill a shortage before a markdown, and steers four
workers among opening, cleaning and pairing stray shoes. The dock's supervisor, who is "she" below,
can override it. She then compares her sales and refund delays with a dock that works oldest-first.

It's a web page with no server, written in Stet. Stet's pages are experimental, and this one has
only been tried in Chromium.

## Play a season

Start the page from this folder, which needs Node 22.15 or later, and open http://127.0.0.1:8080.

    stet run --watch

1. The page opens on season 1, at day 1, 08:00. If you've played before, press the "Season" button
   and start season 1. Press a cage's name to see how its value was worked out, or a size on the
   shelf to find it in the cages.
2. Under "Workers", press Dev's **Lend 1h**. That's an override, which lends Dev to packing.
3. Press **Play**. At 08:15 Dev finishes a parcel, and the row reads "At packing, back in 1h".
4. Press **Finish season**. The page turns to Compare, whose table includes these rows.

| Measure | Your dock | Console alone | Oldest first |
|-|-|-|-|
| Sales recovered | $24,904 | $25,174 | $21,859 |
| Average refund wait | 1d 6h 17m | 1d 6h 5m | 1d 6h 1m |
| Late refunds | 0 | 0 | 0 |
| Time lent | 1h | 0m | 0m |

So the loan cost $270, and your dock still recovered $3,045 more than oldest-first. "Console alone"
appears once anything is overridden. Press **Play it again** to try the other overrides. You can
pick cages and drag them into order, hold cages back, post workers to a station, set a margin of
time to keep spare for refunds, or turn off "Protect refunds", which is "the switch" below.

Over seasons 1 to 30, with no overrides, the console recovers $911,304 against oldest-first's
$798,990, and neither has a late refund. **That lead of 14% depends on moving between cages being
free.** If the console had to empty each cage that it started, the lead would be 7.6%. The store's
numbers are made up, so this says nothing of a real dock.

## What is proved, and what is only tested

    stet prove           # proves the claims
    stet test --scripts  # runs the tests, apart from the one in slow/
    stet release         # writes the site to site/dist

The proofs cover the simulation in site/src/rules, for any cages and shoes, on all three docks. They
include the three rules of [the brief](SPEC.md), which head the first three sections on rules below.
No rule rests on a check at run time, but the proofs don't rule out a crash.

**A rule below is proved if it's in a list headed "Proved", and is otherwise only tested.** Even for
a proved rule, it's only tested what the page draws and saves, how a season is made up, and that
each override reaches her dock just as she gave it, and reaches no other.

The tests play whole seasons, and small crowded docks, for a supervisor who overrides at random.
They compare the deadlines, shortages, dollar values, queue, loans and each worker's next task with
a plain version of the rules. Page tests read back each panel, and cover saving, scrolling, slow
presses and the focus. The scripts in test/ and slow/ drive Chromium themselves.

## The rules

### The season

- A season is ten working days of eight hours, and its number decides its parcels and orders. Every
  length of time is working time, so eight hours read "1d".
- The clock moves in steps of five minutes. An override counts from the next step, even for a worker
  who's idle. Opening takes 15 minutes, cleaning 20 and pairing 10.
- Each order is met from the shelf or missed. There's no restocking, and new stock sells first, so a
  sale counts as recovered only if it would otherwise have been missed.
- A refund is paid when its parcel has been opened, whatever was inside. An unpaid refund counts in
  the figures for as long as it has waited.

### A pair goes on sale only after inspection finds a matching left and right

Proved:
- Inspection makes a pair exactly when it's given a left and a right of one style and size, with
  neither ruined. Nothing else can make one, and the shelf takes only such a pair.
- A pair goes on sale exactly when a job ends with both of its shoes clean. Only a cleaning job
  makes a shoe clean. No sound shoe is lost, made up or shelved twice, and new stock never grows.
- The pairing bench is offered every pair that the strays could make. The rack marks one left and
  one right for each.

### Cages with overdue refunds come before any profitable choice

Proved:
- A cage is overdue after three working days on the dock, and its arrival time never changes.
- While a cage is overdue, each free worker opens a parcel from the oldest cage, and nobody is at
  packing. That holds whatever she overrides, until the season is over.
- A job stays in hand until it's done, which is within 20 minutes.

### One shortage is never credited to several cages when the first would fill it

Proved:
- A size's shortage is two days of forecast orders, rounded, less what's on the shelf or in workers'
  hands. Orders after the season don't count.
- A shortage goes first to pairs at the cleaning bench and then at the pairing bench, since those
  have been seen, and then to each cage in the queue's order. Each takes as much as it can of what's
  left.
- A parcel is "Not short" exactly when the dock isn't short of its size. If its size is short but it
  gets no credit, it names just the benches and cages that took that shortage.

Only tested:
- The forecast is the true rate of demand.
- A credited parcel is worth the sale that it would rescue, plus any markdown that it would beat,
  since the markdown is what makes it urgent. That's cut by how often its source's labels have been
  wrong, which the console learns as it goes. So a cage's value is a priority, and can be more than
  its shoes will sell for.

### The queue, and who does what

Proved:
- The queue lists each cage once. Overdue cages come first, then rushed ones, her picks, those
  ranked by value and those held back. With the switch off, her picks come before the rushed ones.
- Her picks are in her order, and overdue, rushed and held cages are oldest first. Picking, holding,
  releasing or moving one cage leaves her other picks and holds as they were.
- When jobs are handed out, nobody on the dock is left idle if their post allows any of the waiting
  work. Each worker begins the job that was chosen for them.

Only tested:
- Cages are ranked by their value for each parcel, and those with no shortage to fill are oldest
  first. The queue is ranked afresh for each parcel, so a cage is left half empty once another would
  pay more.
- Unless a refund is pressing, a posted worker stays at their post, and the others open her picks.
  With no pick either, a bench gets a worker once 16 pairs wait for cleaning or 4 for pairing, even
  if none is short. Otherwise a worker takes the job that pays most for its time.
- So unless a pick or a refund is pressing, nobody opens a parcel of a size that isn't needed while
  one that is needed waits in a cage that isn't held.

### Rushing refunds

Cages from one truck share a deadline. Suppose that every worker finished the job in hand, and then
only opened parcels, oldest cage first, whatever she has overridden. A deadline's **spare time** is
how long before it the last of its waiting parcels would be finished, and a parcel that would be
finished after it is **at risk**. A deadline is **tight** if its spare time is less than her margin
plus 20 minutes, the longest job. An overdue deadline is tight too.

Proved:
- **A deadline that shows time to spare is met, so long as the switch stays on.** That holds
  whatever else she overrides, even if she only turns the switch on at that minute, and for
  oldest-first too.
- Each deadline with parcels waiting is listed once, earliest first, with their number. Its spare
  time and its parcels at risk come from how many the four workers could finish by each minute.
- In that sum, a worker at packing starts when they're due back, and a loan that hasn't begun
  doesn't count. An idle worker starts now while jobs are being handed out, and otherwise, as on the
  page, at the next step.
- A cage is rushed exactly when it's due at or before a tight deadline, unless it's overdue, or the
  switch is off and she has picked or held it.
- While the switch is on and a deadline is tight, each free worker opens the oldest cage, wherever
  they're posted. That's worked out afresh for each of them.
- There's a warning exactly when the switch is off, a deadline is tight and the season isn't over.
  It names the last tight deadline.

Only tested:
- **Only cages on the dock count, so a flood can arrive already at risk.** In season 16, with every
  worker posted to cleaning, one does, and 12 refunds are late though the switch is on.
- The margin is 0 to 8 hours, and starts at 0. The switch starts on, and stays on until she turns it
  off, which is an override. While it's off, her posts beat the rush too.
- A rush keeps her picks, holds and posts, and a rushed pick returns to its place once it ends.
- The deadlines' figures match handing out the parcels one by one, and the recorded refund waits and
  the count of late refunds are right.
- "Refund outlook" has a row for each deadline until the season is over. Deadlines after the season
  count too, as Day 11 and so on. A tight row says "Tight". A full bar is a day, or the longest
  spare time if that's more.
- The warning is a notice on both screens. Its "Protect them" turns the switch on, and leaves the
  clock as it is. Play and Next day pause after a step that brings a warning where there was none,
  and Finish season never does.

### Lending workers

"Lend 1h" sends a worker to packing, and any number can be lent at once. Refunds come before a loan,
since it could otherwise break the rules above.

Proved:
- When the dock decides on a lent worker who's free, they leave for an hour, whatever their post or
  her picks. But they stay if a cage is overdue, or if the switch is on and either a deadline is
  tight or their hour away would put a parcel at risk.
- When it decides on one who's away, it brings them back exactly if a cage is overdue, or the switch
  is on and a parcel is at risk. A deadline that's merely tight brings nobody back.
- No step sends away a worker who wasn't lent, or keeps one past the time that they're due back,
  which is within an hour. Nobody is both away and in a job.
- "Call back" cancels a loan that hasn't begun, and otherwise makes the worker due at the next step.
- "Time lent" starts at 0, and each step adds five minutes for each worker who was away for it.
  Nothing else changes it. Oldest-first lends nobody.

Only tested:
- The dock makes that decision at every step, for each lent worker with no job, from Ana to Dev,
  before any job is handed out. So it's only tested that a lent worker really leaves, and that
  workers are brought back one by one for as long as a parcel is at risk.
- A lent worker first finishes the job in hand, reading "Packing next". One who can't be spared
  works on as usual until they're free and can be, and a line under the workers says who's kept.
- **A loan waits for a rush however long that lasts, which can be more than a working day.** In
  season 75, lend Dev on day 8 at 08:00, and Dev leaves on day 9 at 13:55.
- A worker is free in the step that they come back, with their post as she last set it. Any rest of
  the hour is dropped, and they can then be lent again for a fresh one.

### How oldest-first is run

It shares out its workers as the console does, so the comparison shows what opening by value itself
gains and costs. It's only tested that both are given the same work to choose from.

Proved:
- It's given no shortages, prices or overrides, not even her margin. It takes the first parcel or
  pair at each station, and a free worker does the first of these that applies:
  1. Open a parcel from the oldest cage, if any of its own deadlines is tight at a margin of 0.
  2. Clean, if 16 or more pairs wait for cleaning.
  3. Pair, if 4 or more wait for pairing.
  4. Open a parcel from the oldest cage.
  5. Clean.
  6. Pair.
- With no size short and nothing overridden, and given the same cages, benches and deadlines, the
  console chooses the same job for the same reason.

### What the page shows

Proved:
- Each heading has just its own cages, in the queue's order and with their numbers. A cage is under
  "No shortage to fill" exactly when it's ranked by value and has no credit.
- Only that heading and "Rushed for refunds" fold. A folded list shows just its first five cages,
  those with the size that she's finding, and those that it's told to keep.

Only tested:
- A folded list keeps the cage that has the keyboard's focus, until the focus leaves it. It also
  keeps a cage that she picked, held or released by the keyboard, which takes the focus with it.
  That one stays until she next picks, holds or releases one, or presses that list's button.
- Each of the two lists is folded until she asks for more. Her choices last for the season, aren't
  saved, and change only what's shown. Hidden cages count in the queue's totals. A list's button
  counts only the hidden ones, and is absent if folding would hide none.
- The headings are in the queue's order, with "No shortage to fill" just before "Held back". Each
  cage's row gives its source, and the trust in it. The rack has a named shelf for each style.
- The window has to be at least 360 pixels wide. From there up, a worker's card shows all its words,
  and the tables on Compare fit.

### Saving, and several windows

The browser keeps one season, and every window shows it. A "move" is an override or the start of a
season, and **another window's clock never undoes one.** For that, each move is numbered, and the
latest has a copy of its own.

Proved:
- A save from before the latest move never stands against that copy, however far its clock has run.
  A save by an earlier version of the page isn't covered, since it counts as a move of its own.
- What a window shows gives way only to a later move, or to one with the same number that's been
  played at least as far. What's saved stands unless the copy or the window is ahead of it.

Only tested:
- Every move gets its number and its copy, which no clock writes, and every window goes by them.
- A window pauses when another one plays or makes a move. If its clock had run past that move, it
  goes back to the move's minute.
- Browsers have no lock on this storage, so **of two moves made in two windows at nearly the same
  moment, one can be lost.** That moment lasts until the other window has heard, which takes longer
  on a busy machine.
- What's saved is her moves, so a season from an earlier version plays back under today's rules. One
  from before the switch opens with it on, and its margins count as hours to keep spare.

### What stays still under her hand

All of these are only tested.
- A change in the queue never moves the panels beside it, unless the page becomes too short to stay
  where it is. Where the panels are stacked, the queue has a fixed height, however few its cages.
- A press does what was under her hand when it began, by mouse, finger or space bar. While she holds
  down the switch, its words or any button outside a dialog, her window's clock waits, and the
  window doesn't show what another has played. Sliding off before she lets go cancels the press.
  Sliding across the switch and its words doesn't, so those words can't be selected.
- An override that she makes by a press counts once, from the minute that her window showed during
  that press, unless another window overrides something meanwhile. Her own clock then runs on.
- The clock doesn't wait while she chooses a post, moves the margin, or drags a pick by its row.
  Each of those counts from the minute that her window shows as it changes.
- The focus stays on the same button of the same cage, whatever heading the clock moves it to, and
  nothing scrolls after it. If the button goes, or is disabled because the cage is overdue, no other
  cage's button gets the focus.
- On a wide screen, the page doesn't scroll after a cage that she picks, holds or releases by the
  keyboard, so the focus can go out of sight with the cage until she presses Tab. Where the panels
  are stacked, the queue's own list scrolls to the cage, and so may the page, while "Workers" is in
  the screen's lower half or below it.

## The code

site/src/rules has the simulation and its claims, with no vars or views.
- Start at shoes.stet, queue.stet and steering.stet, which keep the brief's three rules. dock.stet
  runs them a step at a time, and its parts in dock/ finish jobs, lend workers, hand out jobs, and
  work out the plan and the spare time. The claims on `step`, `assign` and `plan_from` state the
  rules of a whole dock. trial.stet plays the three docks side by side.
- stocktake.stet and punctuality.stet define words for those claims, and proofs/ has the lemmas.
  plain.tests is the plain version of the rules, and has to change whenever they do. It and the spec
  functions repeat the code on purpose, so that one slip can't change both.

site/src has the page. session.stet holds the season that a window shows. It uses playback.stet for
the clock, saving.stet for storage, and folding.stet for the queue's folds. press.stet knows when a
press is under way, and focus.stet keeps the focus with its cage. views/ has a file for each panel.
The tests' shared helpers are in views/pages.tests and rules/samples.tests.

The page uses Stet's look, data_table, sortable, dialog, tabs, tooltips, shortcuts, icons and
avatar. The queue is a list and not a data_table, since its order is the console's answer and
mustn't be re-sorted, and its picks are dragged. It leaves out panes, since the columns stack on a
narrow screen, and toasts, since at speed they would come several times a second. The refund notice
isn't a toast either, since it has to stay for just as long as a deadline is tight. Stet has no part
for charts, so those are drawn by hand.
