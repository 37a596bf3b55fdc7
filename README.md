# Unloading the Spinning Wheels

A lunar orbiter's console, in a web page with no server. Sunlight winds up the four wheels that
point the craft, and slowing them takes a thruster firing, which burns fuel, spoils pictures and
nudges the orbit. You fly a twelve-hour shift and decide when to fire.

It's written in Stet, whose pages are experimental. It has only been tried in Chromium.

    stet run --watch    # serves it at http://127.0.0.1:8080
    stet test           # runs the tests, some of which need Chromium
    stet prove          # proves the claims
    stet release        # writes the site to site/dist

## How to use it

- Pick one of the three missions and press **Run**, or **Next decision** to jump ahead.
- The timeline projects each wheel's speed, and the console proposes a firing before the next
  limit. **Accept** it, **Skip** its gap, or move it by dragging, the arrow keys, or **Earlier** and
  **Later**. The clock holds at a proposal until you answer.
- Click in the timeline's bottom row to add a firing of your own. It has to be both pressed and let
  go on the bare row. The firing goes to the nearest room. If its middle would then be more than 20
  minutes from the minute clicked, nothing is added, and a notice says where the nearest room is.
- **Fire** adds a firing at the first room, however far off, with a notice if that isn't now. Any
  firing can be moved or canceled until it begins.
- A firing's tag hangs from the foot of its band. One that starts less than 70 minutes before the
  next hangs a line lower than that one's. After seven lines they begin again at the top, so however
  many there are, no tag hides another.
- Click an observation to protect or unprotect it. When there's no gap, that's how to make one.
- **Fail it**, under a wheel, lets that wheel run down and leaves the work to the other three.
- **Plan the rest** shows the best plan for what's left of the shift, which you can adopt.
- Below the timeline are your pictures, and your fuel against always accepting, never firing and
  your earlier tries. The console is cautious, and each mission has a plan that beats it.
- At 12:00, **Fly it again** starts over with an empty plan, and **Keep my firings** with the
  firings that you've just flown.

## How a shift is judged

**Protected lost** is how many of the lost pictures were protected when the mission was handed over,
whether a firing or safe mode took them. What you protect or unprotect during the shift never
changes which ones count. The sheet of pictures marks each such loss.

The verdict weighs fuel, pictures kept and protected lost against accepting every proposal:

| The debrief says | When you're |
|-|-|
| You beat the console | no worse on all three, and better on one |
| The console did better | no better on all three, and worse on one |
| Level with the console | equal on all three |
| A different trade | better on one, and worse on another |

It gives each side's protected losses, if it has any. If you lost more of them than the console, and
had no safe mode, its hint names all of yours.

The console's side, **Always accept**, takes each proposal only when it's due. So if you accept
ahead and then fail a wheel, you can lose to it, since it never had the firings that you planned for
four wheels.

## Keeping your firings

**Keep my firings** is in the debrief if any firing was flown. It starts the mission over at 00:00,
paused, with four working wheels and the schedule as it was handed over. The firings that were flown
are already planned at the same minutes, as if you'd added them, and a notice says how many. A safe
mode isn't carried over, and nor is a firing that one called off.

No unprotection is carried over, and no firing may overlap a protected observation. So a firing that
was flown over one that's protected again is left out, and a second notice gives its time. To have
it back, unprotect the observation and add it. If that's so of every firing, the button is still
there, and says "0 firings carried over".

## The planner

The console looks one limit ahead, and the planner looks at all that's left of the shift. It keeps
what has been flown, any unloading that has begun, the failed wheel and the present protections. It
chooses afresh every firing that could still be canceled, at any minute where you could put one, and
skips don't bind it. It picks the plan that ranks first, over the whole shift, by:

1. fewest safe modes,
2. fewest Protected lost,
3. fewest Lost,
4. least fuel,
5. fewest firings,
6. the earliest first firing, then the earliest second, and so on.

**Plan the rest** works until 12:00. It pauses the clock, and shows the firings that it chose, each
safe mode that's still to begin, and the whole shift's figures beside those of your present plan.
**Adopt** puts those firings in place of all that could still be canceled, as one change, and
**Close** leaves them alone. While the plan is shown, no key runs the clock or answers a proposal.

An adopted plan may let a safe mode begin on purpose, and the console still proposes a firing before
it. While the firings, protections and failed wheel are as **Adopt** last left them, each proposal
adds "The plan that you adopted skips this, and lets safe mode begin at 04:20.", and **Skip** is the
highlighted button. The clock still holds, and **Accept** still works. Undoing a change brings the
sentence back. A new shift has no adopted plan, even after **Keep my firings**.

If a safe mode is still to begin, the planner offers each observation that, unprotected alone, gives
a plan with fewer safe modes, in rank order. Choosing one unprotects it, and shows the new plan
without adopting it.

Opening the planner marks the shift as helped. **Keep my firings** passes that mark on to the new
shift, and **Fly it again** and **Start over** clear it. The verdict is the same, but the debrief
says so, and the try is named "with help". A helped result is never a repeat of an unhelped one, and
tries that were stored before there was a planner are unhelped.

At 12:00 the comparison gains a **Planner** row and dot, and the debrief gives its result and its
firing times. It unprotects every observation at 00:00, and flies the first-ranked plan. If you
failed a wheel, it loses that wheel at that minute, and plans again.

## What accepting a proposal promises

Until you change the plan again, it's proved that:

- The firing is flown at the time shown, for all of its ten minutes, and its burn rids the craft of
  all its momentum but the last minute's sunlight. A turn can still keep the wheels spinning.
- Nothing before it changes, and no safe mode begins from now through its last minute.
- What's flown is exactly the preview, from which the fuel, the nudge and the next limit were read.

It doesn't promise that the wheels stay under 6,000 rpm, or that the limit is put off. The proposal
says which of these it is, and it's proved that what it says is true of the preview:

| The console says | It means |
|-|-|
| This heads it off | No wheel is at 6,000 rpm in any minute of the firing, or from then through the limit's minute. |
| This heads off safe mode, but wheel B touches its limit at 01:43 | A wheel is at 6,000 rpm in that minute, but no safe mode begins by the limit's minute. A late firing can do this. This kind alone begins "Without this firing", since it gives two times. |
| This is too early to head it off | Safe mode still begins by the limit's minute. A proposal that's moved onto nearly empty wheels can do this. A firing in some other gap would put the limit off. |
| No gap is late enough to head it off | That's so of this gap, and of every other that's left. |

Choosing the words and the wheel's name is only tested. It's also only tested that the console's own
proposals are never too early, if you accept them in turn and move or unprotect nothing.

## The rules, and how each is checked

The proofs hold for any mission and plan. All but those on the mark of help and the logbook are
about the simulation, in site/src/rules. It's only tested that each control calls the right rule,
and that the page shows the right answer. It isn't proved that a step never ends in an error:
overflow, indexes and a few preconditions are checked as the page runs.

**Turning only redistributes momentum among the wheels and the body.** It's proved that a turn
leaves the total unchanged, that the wheels and the body always add up to it exactly, and that only
sunlight changes it outside a five-minute burn. It's also proved that, unless a wheel is at its
limit, the body holds just what its turn needs, to within 5 rpm's worth along each axis. The wheels'
geometry, the sines and cosines, the shape of a turn and when the Sun shines are only tested. So is
that a wheel goes to its limit only when it has to.

**A proposed firing never overlaps a protected observation.** That's proved wherever the proposal is
moved, and for accepted firings and your own as well. It's also proved that a picture is never lost
to a firing while it stays protected. You can still lose one by unprotecting it, or to safe mode.

**When no gap comes before a wheel's limit, the console says so.** A gap is a minute at which a
firing could start: from now on, before the limit, and after any earlier unloading. The whole firing
has to fit in the shift, clear of protected observations and other firings.

It's proved that a wheel at its limit brings on safe mode, unless the craft is already unloading.
It's proved that the console warns of the next such limit before 12:00, and says "No gap" exactly
when no gap comes before it. With no such limit ahead, the console still names a wheel that will
touch 6,000 rpm during an unloading or at 12:00, and finding that minute is proved.

It's also proved that each offer to unprotect opens a gap, that every observation that would open
one alone is offered, and that several are offered together only when none would. The gap that's
opened may be too early to help. The console is proved to pick the gap that it reckons cheapest, and
how it reckons that is only tested.

**The console tells you to move or cancel a firing only when that helps to make a gap.** The no-gap
warning can only name a firing that's due in the ten minutes from its limit. It says that the firing
"comes too late" if canceling it would open a gap. Otherwise it says that it's "in the way" if
there's no offer to unprotect, and canceling it would bring one up. It's proved that each is chosen
exactly then, and that canceling that firing leaves the limit where it is. The words are only
tested.

**Each observation is counted once, as kept or lost.** It's proved that the kept, the lost and those
to come add up to the whole schedule, that none is still to come at the end, and that a picture is
kept exactly when no firing or safe mode touches any minute of it. The running totals and the final
score are proved to be those counts.

**Protected lost counts exactly the lost pictures that were handed over protected.** It's proved
that a score counts each observation that's marked as handed over protected and isn't kept, once,
and no other, and that each is among its Lost. It's also proved that protecting or unprotecting
changes neither that mark nor which pictures count. That the three missions carry the right marks is
only tested.

**Nobody beats the console after losing more protected pictures than it does.** It's proved that the
verdict is the one in the table above, and that a flight with more protected losses than another is
never judged better than it, or level with it. Flying the console's side, and the debrief's words
and hint, are only tested.

**The plan is what's flown.** It's proved that each planned firing is flown for its whole ten
minutes unless it's due to start in safe mode, and that no other is. Safe mode begins only at a
limit, and lasts 45 minutes or to the end of the shift. Each burn costs at least its warm-up and
leaves only its last minute's sunlight, no fuel goes at any other time, and a failed wheel only runs
down. The exact fuel and the nudges are only tested.

**The clock waits for you.** It's proved that the clock never passes a proposal that's due, and that
a proposal stays put as the clock runs toward it. A skip passes over just the gaps that there are
before the next protected observation, so one that opens later is still proposed. It's also proved
that the clock stops when a new "No gap" warning comes up, and that nothing but that or a proposal
stops it before 12:00. That **Run** stays paused after the warning is only tested.

**A change does what was asked, and no more.** It's proved that adding, moving or canceling a firing
leaves the other firings, every protection and the failed wheel alone, and likewise for protecting
an observation or failing a wheel. What you've skipped, and where you've moved the proposal, are
forgotten just when such a change moves the coming limit. It's proved just when each is refused,
that a refusal changes nothing, and that no change rewrites a minute that has been flown.

**A click adds a firing near it, or none.** It's proved that the start chosen for a click is the
nearest that has room, and that it's refused exactly when that firing's middle is more than 20
minutes away. Reading the minute from the pointer, ignoring a press that slides on or off a tag, the
**Fire** button and the notices are only tested.

**No choice of firings ranks above the planner's.** It's proved that no plan with the same past,
protections and failed wheel does better by the six rules, as read off the flight that it would
really make, and that every firing that the planner chooses is flown. It's proved to rank by the
same Protected lost, Lost and fuel as a shift is scored by. That the search always ends with a plan
is only tested. So are the offers, and how the Planner row is set up before and after a failure. The
plan is also tested against flying every possible plan, on schedules with few gaps.

**The planner spares what's protected, and what has been flown.** It's proved that its plan differs
from yours only in firings that could still be canceled, that none of them overlaps an observation
that's protected, and that adopting it rewrites no minute that has been flown. The Planner row at
12:00 unprotects everything first, so it may fire over a picture that you kept protected.

**An adopted plan that's left alone comes to the figures that were shown.** It's proved that
adopting makes that plan's flight the shift's, and that running the clock or skipping a proposal
doesn't change the plan. That the dialog's figures are that flight's score is only tested.

**A proposal says that the adopted plan skips it exactly while the shift's plan is the adopted
one.** It's proved that adopting a plan remembers it, that no other change to a shift alters what's
remembered, and that a new shift remembers none. It's proved that a shift counts as adopted exactly
when it has that plan's firings, in any order, its protections and its failure, and that the coming
limit is then that plan's next safe mode. The sentence and the highlight are only tested.

**A carried firing is one that was flown, at the minute at which it was flown.** It's proved that
each was planned and flown in full at that minute, and that every flown firing is carried unless it
overlaps an observation that's protected in the new shift. It's also proved that the new shift is at
00:00, with no failed wheel, and nothing skipped or moved. It's only tested that its schedule is the
one that was handed over. So are when the button shows, and what the notices say.

**A shift that begins from a helped one's firings is never recorded as unhelped.** It's proved that
keeping your firings changes no mission's mark of help. That the mark then lasts until 12:00, and
reaches the debrief and the logbook, is only tested.

**Each finished shift is recorded once, and nothing else changes the logbook.** The compiler checks
that the page stores nothing except in the step that runs the clock. That only **Run** and **Next
decision** take that step, and that it records a shift just as it reaches 12:00 and never again, is
only tested.

**No tag hides another.** It's proved that two tags in the same line are for firings at least 70
minutes apart. That a tag is no wider than that, and stays clear of the Fire button, is only tested.

**The names on the plot never overlap.** There are three, and four at 12:00. It's proved that the
room set aside for each is clear of the others, and of all their dots. That the words fit in that
room is only tested. The numbered dots of earlier tries aren't kept clear.

Also only tested: the wheels' speeds against a plain floating-point model, with four wheels and with
three, the comparison with other plans, which tries are kept, setting and clearing the mark of help,
keeping a shift while another mission is open, and asking before one is left. The planner's speed
was measured by hand: it opens in 0.2 to 0.7 seconds, and its row takes up to half a second at
12:00.

## What was decided where the brief is silent

- The places are real, and the schedules and numbers are made up. The craft turns about one axis,
  sunlight's push is steady outside the Moon's shadow, and the projection is exact until you change
  something. A nudge is reported and drawn, but doesn't move the schedule.
- A firing lasts 10 minutes and empties the wheels. It costs 15 g, and more for the momentum that
  it removes, depending on how the craft is facing.
- At 6,000 rpm the craft goes into safe mode, unless it's already firing or in safe mode. It unloads
  by itself at twice the fuel, does no science for 45 minutes, and calls off any firing that's due
  to start meanwhile. A firing that's called off keeps its ten minutes.
- A start that's too early to help is still a gap, since the console says that it's too early.
- **Skip** also passes over earlier gaps. You can still move the next proposal into one, or choose
  **Propose it again**.
- Only one wheel can fail, since two can't point the craft.
- The last five different results for each mission are kept in the browser. A shift is recorded as
  it reaches 12:00, and looking at it again changes no try, nor which one makes way next. Results
  that differ only in Protected lost are different. A try that was stored without that figure shows
  "–", and no new result counts as a repeat of it.
- An offer's figures are for the whole shift, and so is its number of safe modes, which includes any
  that has already begun. Closing the planner doesn't protect a chosen observation again.
- The planner may let a wheel touch 6,000 rpm during a firing, or at 12:00, since that isn't a safe
  mode. The console then says so, as it does of any plan.
- Only having opened the planner isn't work to lose, so starting over or reloading doesn't ask first.
- A shift in progress isn't saved. It survives a change of mission, and the browser asks before a
  reload throws it away.

## The code

site/src/rules has the simulation and its claims, with no vars or views. Start at craft.stet, and
go on to plan, flight, advice and shift. The longer lemmas are in site/src/rules/proofs.
forecast.stet works out what would follow each unloading that a shift could have, rank.stet says how
plans are ranked, and planner.stet works back from 12:00 to find the first.
tags.stet and names.stet, also in rules, lay out the firings' tags and the plot's names.
session.stet and results.stet hold the page's state, and site/src/views draws it.

The page uses Stet's look, data_table, icons, tabs, dialog, toasts, tooltips and shortcuts. These
parts might have fitted, and were left:

- extra/sortable puts rows in order, and widgets/range_slider has two thumbs. A firing has one
  handle on a time axis, which has to jump over protected observations.
- extra/zoomable pans by dragging, which would fight with those handles. On a narrow screen the
  timeline scrolls sideways instead.
- extra/panes isn't needed, since the panels rearrange themselves to fit the window.
- extra/undo would bring back plans for minutes that have since been flown.
