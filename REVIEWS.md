# Reviews

## 2027-01-09, at 5d55d12

I found one bug, in saving from two windows, and none in the dock's rules.

**What I tried**
- The rules, built into a program of my own. In all 9,999 seasons with no overrides, no refund is
  late and the console never earns less than oldest-first. In 1,500 seasons of random overrides, I
  checked overdue cages, promised deadlines, loans, time lent, credits and the order by value. I
  also lent one worker at each hour of seasons 1 to 100.
- The built page, in Chromium: the ticket's eight cases, dragging picks while the clock empties
  them, shortcuts in dialogs and fields, odd season numbers, a save cut short, full storage, two
  windows, a phone's width, and a dock with 838 late refunds, which reloads in under a second.
- I didn't try a screen reader or another browser, or check the README's lead of 7.6%.

### Bug: an override is often lost while another window plays at 16×

- **Input:** open season 1 in two windows, side by side. In the first, choose 16× and press Play.
  About a second later, press Dev's "Lend 1h" in the second.
- **Right answer:** the loan is saved and shows in both, and the first window pauses. README.md
  says that a tab pauses when another moves, and allows a lost move only if the two come "within a
  few milliseconds". The ticket says that the press is saved.
- **What it did:** in 23 of 80 tries, the loan vanished from both windows and from the save, with no
  message, and the first window played on. In 21 of those, the first window's save came more than
  10 ms after the loan's, and at worst 78 ms after. At 1×, 1 of 40 was lost. That was headless
  Chromium on four cores, so the rate will differ elsewhere. Two other runs at 16× lost 3 of 30 and
  19 of 60.

### For the owner to decide

README.md describes both of these, so I don't count them as bugs.

1. **Should a loan wait for a rush?** The ticket says that a lent worker leaves after the job in
   hand. With "Protect refunds" on, as it starts, they can be kept for more than a working day. In
   season 1, lend Dev on day 8 at 15:00, and Dev leaves on day 9 at 13:35. In season 75, lend Dev on
   day 8 at 08:00, and Dev leaves on day 9 at 13:55. Of 8,000 single loans with nothing else
   overridden, 1,026 hadn't begun after 20 minutes. The page says that the worker is being kept, but
   not for how long, and the loan still goes ahead that much later.
2. **Should "Protect refunds" allow for the flood on day 6?** The timeline announces it, but only
   cages on the dock count. In season 16 with the switch on, post everyone to cleaning, and 12
   refunds are late. Or lend all four again whenever they're back, up to day 6 at 08:00, and 11 are.
   The console alone has none. The warning notice never shows, since the switch is on.
