# Reviews

## 2027-01-09, at 5d55d12

I found one bug, in saving from two windows, and none in the dock's rules.

**What I tried**
- The rules, built into a program of my own. In all 9,999 seasons with no overrides, no refund is
  late and the console never earns less than oldest-first. In 1,500 seasons of random overrides, I
  checked overdue cages, promised deadlines, loans, time lent, credits and the order by value. I
  also lent one worker at each hour of seasons 1 to 100.
- The built page, in Chromium: the ticket's eight cases, dragging picks while the clock empties
  them, shortcuts in dialogs and fields, odd season numbers, a save cut short, full storage, two
  windows, a phone's width, and a dock with 838 late refunds, which reloads in under a second.
- I didn't try a screen reader or another browser, or check the README's lead of 7.6%.

### Bug: an override is often lost while another window plays at 16×

- **Input:** open season 1 in two windows, side by side. In the first, choose 16× and press Play.
  About a second later, press Dev's "Lend 1h" in the second.
- **Right answer:** the loan is saved and shows in both, and the first window pauses. README.md
  says that a tab pauses when another moves, and allows a lost move only if the two come "within a
  few milliseconds". The ticket says that the press is saved.
- **What it did:** in 23 of 80 tries, the loan vanished from both windows and from the save, with no
  message, and the first window played on. In 21 of those, the first window's save came more than
  10 ms after the loan's, and at worst 78 ms after. At 1×, 1 of 40 was lost. That was headless
  Chromium on four cores, so the rate will differ elsewhere. Two other runs at 16× lost 3 of 30 and
  19 of 60.

### For the owner to decide

README.md describes both of these, so I don't count them as bugs.

1. **Should a loan wait for a rush?** The ticket says that a lent worker leaves after the job in
   hand. With "Protect refunds" on, as it starts, they can be kept for more than a working day. In
   season 1, lend Dev on day 8 at 15:00, and Dev leaves on day 9 at 13:35. In season 75, lend Dev on
   day 8 at 08:00, and Dev leaves on day 9 at 13:55. Of 8,000 single loans with nothing else
   overridden, 1,026 hadn't begun after 20 minutes. The page says that the worker is being kept, but
   not for how long, and the loan still goes ahead that much later.
2. **Should "Protect refunds" allow for the flood on day 6?** The timeline announces it, but only
   cages on the dock count. In season 16 with the switch on, post everyone to cleaning, and 12
   refunds are late. Or lend all four again whenever they're back, up to day 6 at 08:00, and 11 are.
   The console alone has none. The warning notice never shows, since the switch is on.

## 2027-01-09, at 61e1e85

I looked where the review above didn't, and found one more bug, in how the page scrolls. The code
hasn't changed since that review, so its bug and its two questions are still open.

**What I tried**
- The built page, in headless Chromium: scrolling and pressing while the clock runs, double clicks,
  reordering picks by finger and by keyboard, and going Back after another tab had started a season.
- About 1,500 random moves, with the page compared after every 12 with a freshly loaded one, on both
  screens. They always agreed, and each cage's sheet that I opened added up to its row.
- Five states of the dock at 18 widths, from 320 to 1,920 pixels. All fit at 360. At 320 and 540 a
  worker's card loses up to 9 pixels of text, and at 480 and 961 "Sales and refunds" scrolls
  sideways.
- Whether the warning comes in time. In seasons 1 to 100, with the switch off, I put off refunds in
  five ways by posts, holds, picks or loans, and protected them at the first warning. In all 500, no
  refund was late up to the deadline that it named.
- The README's lead of 7.6% is right. A scratch copy that finishes a started cage before any other
  by value earns $859,357 in seasons 1 to 30, against $798,990.
- I didn't try a screen reader, a real phone or another browser.

### Bug: the page scrolls by itself, so a press can lend the wrong worker

- **Input:** in a window of 1440 × 900, open season 1 at day 1, 08:00. Scroll down 900 pixels, so
  that the whole shelf shows. Press Play at 1×, and touch nothing.
- **Right answer:** the page stays where she put it. The spec has her watch the dock and override
  it as it runs, and the panels beside the queue have no reason to move.
- **What it did:** the page jumped 13 times in 22 seconds, by 60 to 180 pixels each, both up and
  down. By 11:40 only the shelf's heading was left on the screen. Seasons 1 to 10 all did this, with
  9 to 15 jumps, and so did days 2, 4, 7 and 9 of season 1, scrolled down 600 pixels.
- **It gives the wrong override.** Scroll down 400 pixels instead, rest the pointer on Chi's
  "Lend 1h", and press P. At 08:15 the page jumps by one worker's lane, and a click there lends Ben,
  which is saved. Scrolled down 360, it jumps at 09:00, and the click lends Dev.
- **It happens while paused too.** Scrolled down 900, press Sandal 40 on the shelf, and then press
  the same spot to stop finding it. The page has moved 36 pixels, so that finds Espadrille 40.
- **And on a phone,** at 360 × 740, while a little of the queue shows above "Workers". Scrolled down
  1,150 pixels, the page jumps six times by 09:25, and all four workers end up below the screen.
  With the queue out of sight, it stayed still.

### For the owner to decide

1. **Should the queue hold still while she presses in it?** If a cage changes place during a click
   on its Pick button, nothing is picked and nothing says so. With clicks of 100 ms on the third
   cage, early on day 1 and with the page not scrolled, that lost 1 of 30 at 1×, and 12 of 30 at 4×.
   README.md says that the queue is ranked afresh for each parcel, and she can pause first, so I
   don't count it as a bug.
