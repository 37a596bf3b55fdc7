# Unloading the Spinning Wheels

A lunar orbiter's console, in a web page with no server. Sunlight winds up the four wheels that
point the craft, and slowing them takes a thruster firing, which burns fuel, spoils pictures and
nudges the orbit. You fly a twelve-hour shift and decide when to fire.

It's written in Stet, whose pages are experimental. It has only been tried in Chromium.

    stet run --watch    # serves it at http://127.0.0.1:8080
    stet test           # runs the tests, some of which need Chromium
    stet prove          # proves the claims
    stet release        # writes the site to site/dist

## How to use it

- Pick one of the three missions and press **Run**, or **Next decision** to jump ahead.
- The timeline projects each wheel's speed, and the console proposes a firing before the next
  limit. **Accept** it, **Skip** its gap, or move it by dragging, the arrow keys, or **Earlier** and
  **Later**. The clock holds at a proposal until you answer.
- Click in the timeline's bottom row to add a firing of your own. Any firing can be moved or
  canceled until it begins.
- Click an observation to protect or unprotect it. When there's no gap, that's how to make one.
- **Fail it**, under a wheel, lets that wheel run down and leaves the work to the other three.
- Below the timeline are your pictures, and your fuel against always accepting, never firing and
  your earlier tries. The console is cautious, and each mission has a plan that beats it.

## The rules, and how each is checked

The proofs are about site/src/rules, and about calls that return. What the page draws from those
rules is only tested.

**Turning only redistributes momentum among the wheels and the body.** It's proved that a turn
leaves the total unchanged, that the wheels and the body always add up to it exactly, and that only
sunlight changes it outside a firing or safe mode. The body holds whatever the wheels don't. That
it holds no more than its turn needs, unless a wheel is at its limit, is proved for the axis that
the craft turns about. For the other two it's only tested, as are the sines and cosines.

**A proposed firing never overlaps a protected observation.** That's proved wherever the proposal
is moved, and for accepted firings and your own as well. It's also proved that no protected picture
is ever lost to a firing. Safe mode can still lose one.

**When no gap comes before a wheel's limit, the console says so.** It's proved that a wheel at its
limit brings on safe mode unless the craft is already unloading, that the advice is about the first
such limit, and that it's "no gap" exactly when there's none. A gap is a start, from now until the
minute before the limit and after any earlier unloading, at which a whole firing fits in the shift
clear of protected observations and other firings. Which gap the console prefers, and that
accepting it puts off the limit, are only tested.

**Each observation is counted once, as kept or lost.** It's proved that the kept, the lost and
those to come add up to the whole schedule, that none is still to come at the end, and that a
picture is kept exactly when no firing or safe mode touches any minute of it.

Also only tested: the wheels' speeds against a plain floating-point model, the fuel and the nudges,
that nothing you do rewrites the past, the comparison, and the controls.

## What was decided where the brief is silent

- The places are real, and the schedules and numbers are made up. The craft turns about one axis,
  sunlight's push is steady outside the Moon's shadow, and the projection is exact until you change
  something. A nudge is reported and drawn, but doesn't move the schedule.
- A firing lasts 10 minutes and empties the wheels. It costs 15 g, and more for the momentum that
  it removes, depending on how the craft is facing.
- At 6,000 rpm the craft goes into safe mode: it unloads by itself at twice the fuel, does no
  science for 45 minutes, and calls off any firing that's due to start meanwhile.
- Only one wheel can fail, since two can't point the craft.
- The last five different results for each mission are kept in the browser. A shift in progress
  survives a change of mission, but not a reload.

## The code

site/src/rules has the simulation and its claims, with no vars or views. Start at craft.stet, and
go on to plan, flight, advice and shift. session.stet and results.stet hold the page's state, and
site/src/views draws it.

The page uses Stet's look, data_table, icons, tabs, dialog, toasts, tooltips and shortcuts. These
parts might have fitted, and were left:

- extra/sortable puts rows in order, and widgets/range_slider has two thumbs. A firing has one
  handle on a time axis, which has to jump over protected observations.
- extra/zoomable pans by dragging, which would fight with those handles. On a narrow screen the
  timeline scrolls sideways instead.
- extra/panes isn't needed, since the panels rearrange themselves to fit the window.
- extra/undo would bring back plans for minutes that have since been flown.
