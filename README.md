# Shoes Waiting to Be Unpacked

A returns dock console for a shoe store whose sold-out sizes are sitting in its own returns pile.
Simulated parcels arrive in mixed cages, under labels that are sometimes wrong. The console opens
first the parcels that are likely to fill a shortage before a markdown, and steers four workers
among opening, cleaning and pairing strays. A second dock works through the same season
oldest-first.

It's a web page with no server, written in Stet. Stet's pages are experimental, and this one has
only been tried in Chromium. It needs a window at least 360 pixels wide. From there up, a worker's
card shows all its words, and the tables on Compare fit.

    stet run --watch    # serves it at http://127.0.0.1:8080, and needs Node 22.15 or later
    stet test --scripts # runs the tests, apart from the one in slow/
    stet prove          # proves the claims
    stet release        # writes the site to site/dist

## How it compares

These are totals for seasons 1 to 30, with no overrides.

| | Console | Oldest-first |
|-|-|-|
| Sales recovered | $911,304 | $798,990 |
| Late refunds | 0 | 0 |

**That lead of 14% depends on moving between cages being free.** The console takes the short sizes
from every cage, and leaves the rest for later. If it had to empty each cage that it started, the
lead would be 7.6%. The store's numbers are made up, so this says nothing of a real dock.

## Using it

- **Play**, or skip ahead. A season is ten working days of eight hours.
- **Read a cage** by its colors, or press its name to see how its value was worked out. Press a size
  on the shelf to find it in the cages.
- **Override** the console: pick cages and drag them into order, hold cages back, post workers to a
  station, choose how much time to keep spare for refunds, or stop protecting them.
- **Lend** a worker to packing for an hour, and see on Compare what it cost.
- **Watch the refund outlook** for the time that each deadline has to spare.
- **Compare** recovered sales and refund delays with oldest-first. Once you override anything, a
  third dock shows what the console would have done alone.

A season's number decides its parcels and orders, so you can play one again and try to do better.
The browser keeps one season, and every window shows it. A window pauses when another one moves.
An override wins over another window's running clock. It's saved once, at the minute that her window
showed, and the other window goes back to that minute. Starting a season wins in the same way.
Browsers have no lock on this storage, so **of two overrides made in two windows at nearly the same
moment, one can be lost.** That moment lasts until the other window has heard, which takes longer on
a busy machine, and starting a season counts as an override here.

What's saved is her moves, so a season from an earlier version plays back under today's rules. It
opens with "Protect refunds" on, and its margins count as hours to keep spare.

## The rules that it keeps

The proofs cover the simulation in site/src/rules, for any cages and shoes, on all three docks. No
rule rests on a check at run time, but the proofs don't rule out a crash. These are only tested, for
every rule below:
- what the page draws and saves, and how a season is made up;
- that each override reaches the supervisor's dock just as she gave it, and reaches no other dock.

Below, "the switch" is "Protect refunds", and a step is five minutes on the clock. A refund deadline
is "tight" when it has less time to spare than her margin plus 20 minutes.

**A pair goes on sale only after inspection finds a matching left and right.**
- Proved: inspection makes a pair exactly when it's given a left and a right of one style and size,
  with neither ruined. Nothing else can make one, and the shelf takes only such a pair.
- Proved: a pair goes on sale exactly when a job ends with both of its shoes clean. Only a cleaning
  job makes a shoe clean. No sound shoe is lost, made up or shelved twice, and new stock never
  grows.
- Proved: the pairing bench is offered every pair that the strays could make. The rack marks one
  left and one right for each.
- Only tested: how long each job takes, and that each order is either met from the shelf or missed.

**Cages with overdue refunds come before any profitable choice.**
- Proved: while a cage is overdue, each free worker opens a parcel from the oldest cage, and nobody
  is at packing. That holds whatever she overrides, until the season is over.
- Proved: a job in hand ends within 20 minutes, and a cage's arrival time never changes.
- Proved: when jobs are handed out, nobody on the dock is left idle if their post allows any of the
  waiting work. Each worker begins the job that was chosen for them.
- Proved: the queue lists each cage once. Overdue cages come first, then rushed ones, her picks,
  those ranked by value and those held back. With the switch off, picks come before rushed cages.
- Proved: her picks are in her order, and overdue, rushed and held cages are oldest first. Picking,
  holding, releasing or moving one cage leaves her other picks and holds as they were.
- Only tested: the order by value, and the refund waits that are recorded. So is the console's
  choice of job when nothing is overdue or rushed, but a size is short or she has overridden it.

**A deadline that shows time to spare is met, so long as the switch stays on.**
- Proved: every parcel with that deadline is opened in time, whatever else she overrides. That holds
  even if she only turns the switch on at that minute, and for oldest-first too. It doesn't cover a
  truck that arrives with too little time, so refunds can still be late with the switch on.
- Proved: each deadline with parcels waiting is listed once, earliest first, with their number. Its
  spare time and its parcels at risk come from how many the four workers could finish by each
  minute. A worker at packing counts from when they're due back.
- Proved: a cage is rushed exactly when it's due at or before a tight deadline, unless it's overdue,
  or the switch is off and she has picked or held it.
- Proved: while the switch is on and a deadline is tight, each free worker opens the oldest cage,
  wherever they're posted.
- Proved: there's a warning exactly when the switch is off, a deadline is tight and the season isn't
  over. It names the last tight deadline.
- Only tested: that the switch moves at the minute that she sees, and stays on until she turns it
  off. So are the count of late refunds, when the clock pauses, and that the figures match handing
  out the parcels one by one.

**A worker who's away does no work on the dock, and "Time lent" counts only their minutes away.**
- Proved: nobody is both away and in a job, and a job stays in hand until it's done.
- Proved: time lent starts at 0, and each step adds five minutes for each worker who was away for
  it. Nothing else changes it. Oldest-first lends nobody.
- Proved: no step sends away a worker who wasn't lent, or keeps one past the time that they're due
  back. A loan lasts an hour at most, and calling a worker back makes them due at the next step.
- Proved: each decision on whether a lent worker leaves, waits or comes back early follows "How
  workers are lent", below.
- Only tested: that this decision is made at every step, for each lent worker with no job, from Ana
  to Dev. So it's only tested that a lent worker really leaves, and comes back for a parcel at risk.
- Only tested: that a season with nobody lent has the figures that it had before there were loans.

**One shortage is never credited to several cages when the first would fill it.**
- Proved: a size's shortage is two days of forecast orders, rounded, less what's on the shelf or in
  workers' hands. Orders after the season don't count.
- Proved: a shortage goes first to pairs at the cleaning bench, then to the pairing bench, and then
  to each cage in the queue's order. Each takes as much as it can of what's left, so nothing is
  credited twice.
- Proved: a parcel is "Not short" exactly when the dock isn't short of its size. If its size is
  short but it gets no credit, it names just the benches and cages that took that shortage.
- Only tested: what a pair or a cage is worth in dollars, the trust in each source, and the takings.

**With no size short and nothing overridden, the console and oldest-first choose the same job.**
- Proved: given the same cages, benches and deadlines, they then choose the same job for the same
  reason.
- Proved: oldest-first follows the list in "How oldest-first is run", below, and takes the first
  parcel or pair at each station. It's given no shortages, prices or overrides.
- Only tested: that the margin starts at 0 and the switch on, and that both are given the same work
  to choose from.

**Folding the queue changes only what's shown.**
- Proved: a cage is under "No shortage to fill" exactly when it's ranked by value and has no credit.
  Each heading has just its own cages, in the queue's order and with their numbers.
- Proved: only that heading and "Rushed for refunds" fold. A folded list shows just its first five
  cages, those with the size that she's finding, the one that she moved by the keyboard, and the one
  that has the focus.
- Only tested: which cages those last two are, the order of the headings, that folding isn't saved,
  and that the cages with no shortage to fill are oldest first.

**Another window's clock never undoes an override.**
- Proved: a save from before her latest override or new season never stands against the copy that
  was kept of that, however far its clock has run. A save by an earlier version of the page isn't
  covered, since it counts as a move of its own.
- Proved: what a window shows gives way only to a later move, or to one with the same number that's
  been played at least as far. What's saved stands unless the copy or the window is ahead of it.
- Only tested: that each move is numbered and copied, that no clock writes the copy, and that every
  window goes by this choice and pauses.

**A press does what was under her hand when it began, at the minute that her window showed, and the
queue never moves the other panels away from it.**
- Only tested, like all of "What stays still under her hand", below.

The tests play whole seasons, and small crowded docks, for a supervisor who picks, reorders, holds
and releases cages, posts, lends and calls back workers, and changes the margin and the switch at
random. They compare the deadlines, the shortages, the dollar values, the queue, the loans and each
worker's next task with a plain version in plain.tests, which has to change whenever those rules do.
They also check that, unless a pick or a refund is pressing, nobody opens a parcel of a size that
isn't needed while one that is needed waits in a cage that isn't held. Page tests read back the
figures, the queue, the outlook, the notice, the shelf, the workers, the rack and the charts, and
cover saving, scrolling, slow presses and the focus. Two scripts drive Chromium themselves:
test/widths.mjs looks for cut-off words at each width, and slow/two_windows.mjs races two windows.

## How refunds are rushed

- Cages from one truck share a deadline. Suppose that every worker finished the job in hand, and
  then only opened parcels, oldest cage first, whatever she has overridden. A deadline's **spare
  time** is how long before it the last of its waiting parcels would be finished. A parcel that
  would be finished after it is **at risk**.
- A worker with no job starts now while jobs are being handed out, and otherwise at the next step.
  So the page, which is drawn between steps, counts an idle worker from the next one. A worker who's
  at packing starts when they're due back. A loan that hasn't begun doesn't count.
- **Only cages on the dock count, so a flood can arrive already at risk.** In season 16, with every
  worker posted to cleaning, one does, and 12 refunds are late though they're protected.
- A deadline is **tight** if its spare time is less than her margin plus 20 minutes, the longest
  job. The margin is 0 to 8 hours, and starts at 0. This is worked out afresh for each free worker.
- Every cage due at or before a tight deadline is rushed, oldest first, unless it's already overdue.
- **"Protect refunds"** starts on, and changing it is an override. While it's on, rushed cages come
  straight after overdue ones, even if picked or held, and posted workers leave their posts for
  them. Her picks, holds and posts are kept, and a rushed pick returns to its place among the others
  once the rush ends. While it's off, they beat the rush.
- "Refund outlook" has a row for each deadline with parcels waiting, until the season is over.
  Deadlines after the season count too, as Day 11 and so on. A tight row says "Tight". A full bar is
  a day, or the longest spare time if that's more.
- While the switch is off, a notice on both screens names the last tight deadline. Play and Next day
  pause after a step that leaves a deadline tight when none was before it, and Finish season never
  does. An overdue deadline is tight too. "Protect them" turns the switch on, and leaves the clock
  as it is.

## How workers are lent

- **"Lend 1h"** is an override. The worker finishes the job in hand, reading "Packing next", and
  then leaves instead of taking another, whatever their post or her picks. An idle worker goes at
  the next step. Any number can be lent at once.
- The hour counts from when they leave, in working time. They're free again in the step that it
  ends, with their post as she last set it.
- **"Call back"** cancels a loan that hasn't begun. Otherwise they're back at the next step, and the
  rest of the hour is dropped. They can be lent again once they're back, for a fresh hour.
- "Time lent", on Compare, adds up the minutes that her workers have been away so far. Like every
  other length of time here, eight hours of it reads "1d". The other docks lend nobody.

**Refunds come before a loan.** Otherwise a loan could break two of the rules above: that overdue
cages come first, and that a protected deadline is rushed by every free worker and met.
- While a cage is overdue, nobody leaves and anyone away comes back, with the switch on or off.
- While the switch is on, a worker doesn't leave if a deadline is tight, or if their hour away would
  put a parcel at risk. They work on as usual, and leave when they're next free and can be spared. A
  line under the workers says who's being kept.
- **A loan waits for a rush however long that lasts, which can be more than a working day.** In
  season 75, lend Dev on day 8 at 08:00, and Dev leaves on day 9 at 13:55.
- While the switch is on, workers are brought back one by one for as long as a parcel is at risk.
  That can happen when she turns the switch on, or a flood arrives. A deadline that's merely tight
  brings nobody back.
- Workers are taken in the order of their rows, before any job is handed out. One who's brought
  back is free in that same step, and the rest of the hour is dropped.

## How oldest-first is run

It shares out its workers as the console does, so the comparison shows what opening by value itself
gains and costs. With no size short and nothing overridden, the two choose the same job. A free
worker takes the first of these that applies:

1. Open a parcel from the oldest cage, if any of its own deadlines is tight at a margin of 0.
2. Clean, if 16 or more pairs wait for cleaning.
3. Pair, if 4 or more wait for pairing.
4. Open a parcel from the oldest cage.
5. Clean.
6. Pair.

It takes the first parcel or pair at each station, and never looks at shortages or prices. None of
her overrides reaches it, not even her margin.

## What the queue and the rack show

- The cages of "By value" that are credited with nothing are under "No shortage to fill", before
  "Held back". It shows its first five until she asks for more. "Rushed for refunds" folds in the
  same way, but separately, and no other section folds. Her choices last for the season, and aren't
  saved.
- A folded list also shows every cage with the size that she's finding, and a cage that she has
  picked, held or released by the keyboard, which keeps the focus. That cage stays until she next
  picks, holds or releases one, or presses that list's button. The button counts only the cages that
  are hidden, and is absent if folding would hide none.
- A folded list also shows the cage that has the keyboard's focus, until the focus leaves it.
- Folding changes only what's shown. Each cage keeps its number, and hidden ones are counted.
- Each cage's row gives its source, and the trust in it.
- The rack has a named shelf for each style. One left and one right are marked for each pair that
  can be made now.

## What stays still under her hand

- A change in the queue never moves the panels beside it, unless the page becomes too short to stay
  where it is. Where the panels are stacked, the queue has a fixed height, however few its cages.
- A press does what was under her hand when it began, by mouse, finger or space bar. While she holds
  down the switch, its words or any button outside a dialog, her window's clock waits, and the
  window doesn't show what another has played. Sliding off before she lets go cancels the press.
  Sliding across the switch and its words doesn't, so those words can't be selected.
- An override that she makes by a press counts once, from the minute that her window showed during
  that press, unless another window overrides something meanwhile. Her own clock then runs on. If
  another window has the clock, both go back to that minute and pause.
- The clock doesn't wait while she chooses a post, moves the margin, or drags a pick by its row.
  Each of those counts from the minute that her window shows as it changes.
- The focus stays on the same button of the same cage, whatever heading the clock moves it to, and
  nothing scrolls after it. If the button goes, or is disabled because the cage is overdue, no other
  cage's button gets the focus.
- On a wide screen, the page doesn't scroll after a cage that she picks, holds or releases by the
  keyboard, so the focus can go out of sight with the cage until she presses Tab. Where the panels
  are stacked, the queue's own list scrolls to the cage, and so may the page, while "Workers" is in
  the screen's lower half or below it.

## Where the brief was silent

- A refund is paid when its parcel has been opened, whatever was inside. It's overdue after three
  working days on the dock. An unpaid refund counts in the figures for as long as it has waited.
- The supervisor can't override an overdue refund. A worker does finish the job in hand first, which
  takes at most 20 minutes.
- An override counts from the next five-minute step, even for a worker who's idle.
- After overdue cages come rushed ones, her picks, the rest by value for each parcel, and then those
  that she held back. With the switch off, her picks come before the rushed ones. The queue is
  ranked afresh for each parcel, so a cage is left half empty once another would pay more.
- Moving between cages is free. The lead in sales depends on this, as above.
- A size is short by two days of forecast orders, less what's on the shelf or in a worker's hands.
  Pairs at the benches are credited before any cage, since they've been seen.
- A credited parcel is worth the sale that it would rescue, plus any markdown that it would beat,
  since the markdown is what makes it urgent. That's cut by how often its source's labels have been
  wrong, which the console learns as it goes. So a cage's value is a priority, and can be more than
  its shoes will sell for.
- A bench gets a worker for pairs that aren't short once 16 wait for cleaning or 4 for pairing,
  unless a pick or a refund is pressing.
- There's no restocking, and new stock sells first. So a sale counts as recovered only if it would
  otherwise have been missed.
- The store's numbers are made up, and the console knows the true rate of demand.

## The code

- site/src/rules has the simulation and its claims, with no vars or views. Start at shoes.stet,
  queue.stet and steering.stet, which keep the three rules. dock.stet runs them, and the claims on
  its `step`, `assign` and `plan` state them of a whole dock. stocktake.stet counts shoes for those.
  deadlines.stet works out the spare time, and punctuality.stet says when a deadline will be met.
  loans.stet keeps who's lent, and the dock's `settle_loan` decides whether they can be spared.
  sections.stet puts the queue under its headings, and folds it. saves.stet chooses among what
  several windows have saved.
- site/src/session.stet has the page's state, and site/src/views has a file for each panel.
  press.stet knows when a press is under way, and focus.stet keeps the focus with its cage.

The page uses Stet's look, data_table, sortable, dialog, tabs, tooltips, shortcuts, icons and
avatar. The queue is a list and not a data_table, since its order is the console's answer and
mustn't be re-sorted, and its picks are dragged. It leaves out panes, since the columns stack on a
narrow screen, and toasts, since at speed they would come several times a second. The refund notice
isn't a toast either, since it has to stay for just as long as a deadline is tight. Stet has no part
for charts, so those are drawn by hand.
