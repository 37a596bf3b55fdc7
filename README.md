# Unloading the Spinning Wheels

This page trains a flight dynamicist at a lunar orbiter's console. Sunlight winds up the four wheels
that point the craft, and slowing them takes a thruster firing, which burns fuel, spoils pictures
and nudges the orbit. You fly a twelve-hour shift, decide when to fire, and try to beat the
console's cautious advice. That can be done in each of the three missions.

## Fly a first shift

Run `stet run --watch`, and open http://127.0.0.1:8080. The page needs no server of its own. It's
written in Stet, whose pages are experimental, and has only been tried in Chromium.

1. The page opens on First watch. Wheel A will reach its limit at 02:35, so the console proposes a
   firing for 01:42–01:52, which costs 48.6 g.
2. Press **Next decision**. The clock jumps to 01:42, and holds for your answer.
3. Press **Accept**, and then **Next decision**. At 04:58 you've spent 48.6 g and kept 8 pictures.
4. Press **Accept** again. The next proposal is for 08:43–08:53, and costs 55.7 g.
5. Press **Earlier** twice. The proposal jumps over a protected observation to 08:00–08:10, where it
   costs only 43.7 g.
6. Press **Accept**, and then **Next decision**. At 12:00 the debrief says "You beat the console".
   You kept 18 pictures on 149.2 g, and accepting every proposal keeps 18 on 161.2 g.

Then press **Fly it again**, and try **Run** to watch the minutes pass, **Fail it** under a wheel,
or **Plan the rest**. **How it works** lists the keys.

## The rules

### The craft

- The places are real, and the schedules and numbers are made up. The craft turns about one axis,
  and sunlight pushes it steadily outside the Moon's shadow. Turning only redistributes momentum
  among the wheels and the body. The projection is exact until you change something.
- A firing lasts 10 minutes, and its five-minute burn leaves only the last minute's sunlight, though
  a turn can still keep the wheels spinning. It costs 15 g, and more for the momentum that it
  removes, depending on how the craft is facing. Its nudge is drawn, but doesn't move the schedule.
- When a wheel reaches its limit of 6,000 rpm, the craft goes into safe mode, unless it's already
  unloading or it's 12:00. It then unloads by itself at twice the fuel, and does no science for 45
  minutes. A firing that's due to start meanwhile is called off, but keeps its place in the plan.
- A failed wheel runs down. Only one can fail, since two can't point the craft.
- Each observation is counted once, when it ends. Its picture is lost if a firing or safe mode
  touches any minute of it, and is otherwise kept.

### Your plan

- There's room for a firing where its ten minutes fit in the rest of the shift, clear of other
  firings and of protected observations. So only safe mode can spoil a picture that stays protected.
- Click an observation to protect or unprotect it, until it ends. It can't be protected while a
  firing overlaps it.
- Until a firing begins, you can cancel it, or move it by dragging or with the arrow keys.
- **Fire** adds a firing at the first room, however far off, with a notice if that isn't now.
- A click that's both pressed and let go on the timeline's bare bottom row adds a firing at the
  nearest room. If the firing's middle would be more than 20 minutes from the click, nothing is
  added, and a notice says where the nearest room is.
- A change does only what was asked, and never rewrites a minute that has been flown.
- A firing's tag hangs a line lower than the next one's if they start less than 70 minutes apart.
  After seven lines the tags begin again at the top, so none hides another.

### The console

The console looks one limit ahead. A *gap* is a start with room that comes before that limit, and
after any earlier unloading. The console proposes the gap that it reckons cheapest, and the proposal
stays put as the clock runs toward it. The clock holds there until you answer.

- **Accept** plans the firing just as it was previewed. No safe mode begins until it's over.
- **Earlier** and **Later** move the proposal to another gap, as do dragging and the arrow keys.
- **Skip** passes over all the gaps that there are before the next protected observation, so one
  that opens later is still proposed. You can move the next proposal back into a skipped gap, and
  **Propose it again** brings them all back once you've skipped the last.
- What you've skipped or moved is forgotten when a change to the plan moves the coming limit.

A firing doesn't always put the limit off, so each proposal says what it will do.

| The console says | It means |
|-|-|
| This heads it off | No wheel is at 6,000 rpm during the firing, or from then through the limit's minute. |
| This heads off safe mode, but wheel B touches its limit at 01:43 | A wheel is at 6,000 rpm in that minute, but no safe mode begins by the limit's minute. Only this kind begins "Without this firing". |
| This is too early to head it off | Safe mode still begins by the limit's minute, though some other gap would put it off. |
| No gap is late enough to head it off | Every gap that's left is too early. |

With no safe mode ahead, the console still names a wheel that will touch its limit. With no gap, it
warns "No gap before the limit", and stops the clock once. It then offers each observation that
would open a gap if it were unprotected, or several together if no one of them would. That gap may
be too early to help.

The warning names a firing only if it's due in the ten minutes from the limit. The firing "comes too
late" if canceling it would open a gap. Otherwise it's "in the way" if there's no offer, and
canceling it would bring one up. Whenever there's no offer and no firing in the way, the warning
ends with "There's no time left to fit another firing in.", even after "comes too late".

### The planner

**Plan the rest** pauses the clock, and shows the best plan for what's left of the shift, with the
whole shift's figures beside those of your present plan. While it's open, no key runs the clock or
answers a proposal. The planner keeps what has been flown or has begun, the failed wheel and the
present protections. It chooses afresh every firing that could still be canceled, whatever you've
skipped. The best plan has the fewest safe modes, then the fewest Protected lost, the fewest Lost,
the least fuel, the fewest firings, and last the earliest first firing, second firing and so on.

- If a safe mode is still to begin, the planner lists it, and offers each observation that would
  save a safe mode if it alone were unprotected, best first. An offer's figures are for the whole
  shift. Choosing one unprotects it, even if you then press **Close**, and shows the new plan.
- **Adopt** puts the planner's firings in place of all that could be canceled, as one change.
- An adopted plan may let a safe mode begin on purpose. While the firings, protections and failed
  wheel are as **Adopt** last left them, each proposal says that the plan skips it, and **Skip** is
  highlighted. The clock still holds, and **Accept** still works. Undoing a change brings the
  sentence back, even if you cancel a firing and add it again. A new shift has no adopted plan.
- Opening the planner marks the shift as helped. The verdict is the same, but the debrief says so,
  and the try is named "with help".

### The verdict

**Protected lost** counts the lost pictures that were protected when the mission was handed over,
whatever you protect or unprotect later. The sheet of pictures marks them. At 12:00 the debrief
weighs your fuel, pictures kept and Protected lost against **Always accept**.

| The debrief says | When you're |
|-|-|
| You beat the console | no worse on all three, and better on one |
| The console did better | no better on all three, and worse on one |
| Level with the console | equal on all three |
| A different trade | better on one, and worse on another |

The debrief gives each side's protected losses. If you had more than the console, and no safe mode,
its hint names yours.

The comparison's other plans fly the mission as it was handed over, and lose the same wheel at the
same minute. **Always accept** takes each proposal only when it's due, so you can lose to it by
accepting ahead and then failing a wheel. **Planner** appears at 12:00. It unprotects everything at
00:00, flies its best plan, and plans again after a failure.

### The next shift

- A shift is recorded as a try when it reaches 12:00, and nothing else changes the logbook. The
  browser keeps each mission's last five different results. A helped result differs from an unhelped
  one, and tries from before there was a planner are unhelped. A try from before Protected lost was
  counted shows "–" there, and differs from every new one.
- **Fly it again** and **Start over** begin the mission afresh: paused at 00:00, with four working
  wheels and the schedule as it was handed over. They clear the mark of help.
- **Keep my firings** is in the debrief if any firing was flown. It also begins the mission afresh,
  but keeps the mark of help, and plans the flown firings at the same minutes. Safe modes and the
  firings that they called off aren't carried over. A firing over an observation that's protected
  again is left out. One notice says how many were carried, even if that's none, and another gives
  the times of any that were left out.
- A shift in progress survives a change of mission, but isn't saved. So the page asks before you
  reload or start over, unless all that you did was open the planner.

## What's proved, and what's only tested

The proofs hold for any mission and plan, and nearly all are about the simulation. **That each
control calls the right rule, and that the page shows the right words and figures, is only tested.**
Overflow, indexes and a few preconditions aren't proved, and are checked as the page runs.

| Subject | This is proved | This is only tested |
|-|-|-|
| Momentum | Wheels and body add up to a total that only sunlight and burns change. Short of a limit, the body holds just its turn, to within 5 rpm's worth along each axis. | The geometry, the turns' shape, when the Sun shines, and that a wheel reaches its limit only when it must. |
| The flight | Just the planned firings are flown, in full, unless called off. Safe mode begins just at a limit, and lasts its time. Only burns use fuel, and each unloads the craft for at least 15 g. A failed wheel only runs down. | The exact fuel, nudges and speeds. |
| Protection | No firing, proposed or planned, overlaps a protected observation. | That the three missions mark what they hand over as protected. |
| Pictures | Kept, Lost and Protected lost are the counts that the rules give. | |
| Changes | Each does just what was asked, is refused just when it should be, spares the past, and forgets your answers just when the limit moves. | |
| A click | It takes the nearest room, and is refused just when that's out of reach. | Reading the pointer, and **Fire**. |
| Proposals | Each is the cheapest gap that you haven't skipped, until you move it. Accepting flies the preview, skipping follows its rule, and each of the four findings is true. | How the cost is reckoned, and that proposals accepted in turn, with nothing moved or unprotected, are never too early. |
| Warnings | The next limit or touch is found, and "No gap" comes just when there's none. The offers and the naming of a late firing follow their rules, and canceling that firing leaves the limit where it is. | |
| The clock | It stops before 12:00 just for a proposal that's due or a new "No gap" warning. A proposal stays put meanwhile. | That **Run** stays paused after the warning. |
| The planner | It changes only firings that could be canceled, all that it chooses are flown, and no other choice ranks higher. It ranks by the Protected lost, Lost and fuel that are scored. | That the search always ends with a plan, its offers, and how the Planner row is set up. |
| Adopting | The adopted plan is flown if it's left alone, and only adopting changes what's remembered. A shift counts as following it just as the rule says, and then has its limit. | That the dialog's figures are that plan's. |
| The verdict | It follows the table, so nobody beats the console after losing more protected pictures. | Flying the other plans, and the hint. |
| Keep my firings | Just the flown firings that have room are carried, to a fresh shift at 00:00. No mission's mark of help changes. | That the schedule is the one handed over, and that the mark reaches the debrief and the logbook. |
| The logbook | The compiler checks that only the step that runs the clock stores anything. | That a shift is recorded just once, and which tries are kept. |
| Layout | Tags in one line are at least 70 minutes apart. The room for each name on the plot is clear of the other names and their dots, though not of earlier tries. | That the words fit that room. |
| Missions | | Keeping a shift while another is open, and asking before one is lost. |

The tests also compare the wheels' speeds with a plain floating-point model, and the planner with
flying every possible plan on schedules with few gaps. The planner's speed was measured by hand. It
opens in 0.2 to 0.7 seconds, and its row takes up to half a second at 12:00.

## For the next programmer

`stet test` runs the tests, some of which need Chromium. `stet prove` proves the claims, and
`stet release` writes the site to site/dist.

- site/src/rules has the simulation and its claims, with no vars or views, and its longer lemmas are
  in proofs. Start at craft.stet, and go on to plan, flight, unloading, advice, shift and sitting.
  For the planner, read course, forecast, rank and planner.
- session.stet and results.stet, in site/src, hold the page's state, and site/src/views draws it.
- The page tests are in site/src, with a file for each subject. They share the steps in steps.tests,
  and read tables through tables.tests.

The page uses Stet's look, data_table, icons, tabs, dialog, toasts, tooltips and shortcuts. These
parts might have fitted, and were left:

- extra/sortable puts rows in order, and widgets/range_slider has two thumbs. A firing has one
  handle on a time axis, which has to jump over protected observations.
- extra/zoomable pans by dragging, which would fight with those handles. On a narrow screen the
  timeline scrolls sideways instead.
- extra/panes isn't needed, since the panels rearrange themselves to fit the window.
- extra/undo would bring back plans for minutes that have since been flown.
