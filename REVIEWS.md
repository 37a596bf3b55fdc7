# Reviews

## 2027-01-09, at d12d60c

Two small bugs. The rules in SPEC.md held in everything that was tried.

### What was tried

- The built page in Chromium, with real mouse, key and touch events. About 10,000 random steps at
  five widths from 360 to 1280 pixels, checking after each that the totals, the sheet and the tables
  agree, that no firing is over a protected observation, and that no tags or plot names overlap.
- By script: double clicks where one button replaces another, a held Enter, keys behind dialogs, 72
  firings, a full storage, two browser tabs, and the mark of help across missions and carryings. With
  everything protected and a wheel failed, the planner opened in a quarter of a second.
- The rules alone: each wheel failing at every minute of each mission, where no proposal of the
  console's own was too early, and at every third minute for the Planner row. Also 10,000 random
  shifts, where each of the planner's offers gave its figures, and no offer to unprotect opened only
  gaps that were too early.

### Bugs, worst first

**1. Looking at a finished shift again can erase a newer try from the logbook.**

- Input: with an empty logbook, accept every proposal in First watch to 12:00, and leave that browser
  tab at the debrief. In a second tab, fly First watch five more times: accept every proposal with A,
  B, C and then D failed at 00:00, and then skip every proposal. The logbook has Try 2 to Try 6. Back
  in the first tab, click Landing sites, and then First watch.
- Right answer: still Try 2 to Try 6. Nothing was flown, and README.md says that the last five
  different results are kept.
- What it did: "Try 2, no A from 00:00" (190.9 g) is gone, also after a reload. The oldest shift
  (161.2 g) is back, as a Try 7 that nobody flew.

**2. The no-gap warning says to move or cancel a firing when neither can help.**

- Input: in Landing sites, press Accept, run to 00:29, and fail wheel D. The limit is at 00:50, and
  Tranquility is protected from 00:30 to 00:50.
- Right answer: only the offer to unprotect Tranquility. The firing at 00:52 isn't what blocks the
  gap, and there's no start before the limit to move it to.
- What it did: it also says "Your firing at 00:52 comes too late. Move it earlier, or cancel it."
  The earliest that it moves to is 00:50, where the console says the same of 00:50. Canceling it
  leaves "No gap before the limit", with the same limit.

### For the owner to decide

- **Keep my firings drops the firing that won The long stare.** Unprotect Rising plume and accept
  every proposal, which beats the console on 222.7 g. Keep my firings leaves out 04:20, since Rising
  plume is protected again, and a limit is back at 04:40. README.md and a notice say so, but the
  trainee has to unprotect it and put the firing back on each try. Should the unprotection be carried
  too?
- **A trainee who accepts every proposal can lose to "Accepting every proposal".** In First watch,
  press Accept three times at 00:00, fail wheel C, and accept the rest. It's "The console did better",
  248.4 g against 195.9 g. The console's side accepts a proposal only when it's due, so it never has
  the three firings that were planned for four wheels. The debrief doesn't say so. Should it?

## 2027-01-09, second review, at be8d13a

One more small bug. The code hasn't changed since the review above, so its two bugs still stand. The
rules in SPEC.md held in everything that was tried.

### What was tried

- The figures against a second simulation, written in Python from the rules' code. Over 4,400 random
  steps and 53 shifts in Chromium, mostly with the clock running at Fast, the dials, the fuel spent
  and your row of the comparison always matched it. A separate search of every plan on four wheels
  found the same firings and figures as the Planner row, in all three missions.
- Gestures that are given up or interrupted: a press that slides off its button, Cancel held as its
  firing begins, keys and a second finger during a drag, and a swipe along the row of firings.
- Other settings: blocked storage, German and Arabic, large text, forced colors, a phone on its side,
  and the shortcuts with Caps Lock or Ctrl. Also sorting both tables, and whether a name leaves the
  plot or covers an axis, in 30 shifts.
- The rules alone, in 3,000 random shifts with firings and protections of the trainee's own. None of
  60,000 offers to unprotect led to a proposal that was too early.

### Bug

**Sliding off a firing's cancel button adds another firing.**

- Input: in First watch, press Accept three times, for 01:42, 04:58 and 08:43. In a window 1280
  pixels wide, press the mouse on the × of 01:42, move 20 pixels right, and let go over the row. From
  the button's right edge, a slip of 5 pixels also does it.
- Right answer: nothing changes, and Your plan stays at 161.2 g and 18 kept. Letting go away from a
  button is how one backs out of pressing it, and README.md says that it takes a click in the row to
  add a firing.
- What it did: it kept 01:42 and added a firing at 02:34, over Clavius, with no notice. Your plan is
  174.8 g and 17 kept. If that firing isn't canceled, the shift ends as "The console did better".

### For the owner to decide

- **A tap in the row can add a firing hours away, out of sight.** In The long stare at 360 pixels
  wide, press Accept twice, scroll the timeline, and tap the row at 05:30. That time is protected, so
  the firing goes to the nearest room, at 07:24, which is off the screen. No notice shows, and a
  second tap adds 07:34. Should a notice say where it went, or should such a tap be refused?
- **The console talks a trainee out of the plan that they've just adopted.** In The long stare, press
  Plan the rest and Adopt, for 15 kept and 1 protected lost. That plan lets a safe mode begin at 04:20
  on purpose. The clock then holds at a proposal for 02:40, with "This heads it off" and "Spoils: No
  pictures". Accepting it only puts safe mode off to 06:10, and ends on 14 kept and 2 protected lost.
  Skipping gives the plan's figures, but nothing says to skip. Should the planner or the console?

## Since those reviews

The three bugs are fixed, and the owner has answered the four questions. README.md has the rules.
