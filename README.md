# Engine Sweeps by Speed

A web page that finds the engine speed at which a car's cabin booms. Accelerate several times while
logging the sound level and the shaft's pulses, paste the two logs, and get one averaged curve of
level against engine speed, with its spread and its peaks. There's no server, and nothing leaves the
browser.

It's written in Stet, whose pages are experimental. It has only been tried in Chromium, and only on
made-up recordings.

    stet run --watch    # serves it at http://127.0.0.1:8080, with Node 22.15 or later
    stet test           # runs the tests, some of which need Chromium
    stet prove          # proves the claims
    stet release        # writes the site to site/dist

## Using it

The page opens on a made-up drive. Press **Use my own logs**, and go through the stages.

1. **Logs.** Paste, drop or open both. The noise log has a time and a level in dB on each line, or
   up to eight levels under a heading that names the microphones. The pulse log has the time of one
   pulse. Set the pulses per turn, from 0.5 to 3,600 in steps of 0.5. An ignition pickup gives 1.5
   on three cylinders, and 0.5 on one plug lead. Missing teeth count, so a 60-2 wheel has 60.
2. **Pulses.** See each missed or doubled pulse that was mended, and any warning about the sensor.
3. **Speed.** Check that the speeds are believable, and raise the smoothing if the line is jagged.
4. **Clocks.** The offset between the loggers is estimated from the logs. Check it, since every
   peak moves with it. Press **The clocks line up** if it's right, or else type it, nudge it or drag
   the sound into place.
5. **Runs.** Runs that aren't comparable start out unticked. Tick or untick any.
6. **Curve.** Choose the band width, and with several microphones, which to tick and to show. Export
   a CSV, copy the table, or save an SVG picture. Press **Keep as before** to compare the next drive
   with this one.

## The rules that it keeps

A **sample** is one level from the noise log. A **reading** is the engine's mean speed over the
Smoothing time, and a **glimpse** is a briefer one, used only to find slowdowns. A **sweep** is one
climb of the speed, and with its samples it's a **run**. A **dropout** is a stretch of the pulse log
that couldn't be mended. Clear slowdowns and blind spots are explained below the tables.

Three limits apply to every proof:

- **Each proof is about one step.** Reading the logs, estimating the offset, finding the peaks, passing
  each step's result to the next, saving, offering Undo, and all that the page shows are only tested.
- **The speeds are those of the mended pulses.** No proof says that they're the real engine's. Mending
  fills in a wheel's missing teeth, so count those in the pulses per turn: 60 for a 60-2 wheel. Any
  other number moves the boom, and the page only warns of one: the number of pulses that it gives.
- **A proof doesn't rule out a crash,** unless it says so. The limits on numbers, such as an offset's,
  are checked at run time wherever they aren't proved.

The page tests read the figures, tables, charts and exports back, and compare them with a recording
that's simple enough to work out by hand (site/src/rig.tests), and another that has three microphones
(site/src/drive_m.tests).

### From pulses to runs

| Rule | Proved | Only tested |
|-|-|-|
| Mending hides nothing, and leaves a sound log alone. | Mended pulses are in strict order, and each is at a logged time or is marked as restored. The list of repairs accounts for the number removed and added. A log comes through unchanged if no gap is over 30% longer than any of the eleven on each side of it. | That the right pulses are removed and restored, and that dropouts are marked. A sound log whose gaps differ by more, as with coarse times or very uneven teeth, isn't always left alone. |
| A speed that suddenly halves or doubles is warned of, and a sound log isn't. | A log that needed no mending has no jump, if no gap is half as long again as the next or the last. Nor has it if that holds of the same tooth's gaps, from one turn (or pair of turns) to the next. Ten even gaps, and then ten of half or twice their length, always pass the first of a jump's two tests, if the shorter are over two ticks long. | That a real fault passes both tests and is warned of, and that a real gear change is gradual enough. |
| A wheel that's entered without its missing teeth is warned of. | There's no such warning if the log needed no mending, or the pulses per turn is under 3 or has a half. The number that it gives is never the one that was entered. | That such a wheel is found, that the number is right, and that the right number isn't questioned in a log that was mended. |
| The speed follows the pulses. | Each reading is the mean speed, to the nearest rpm, over the fewest whole turns that fill the Smoothing time (pairs of turns, if the pulses per turn has a half). A sample's speed is within 1 rpm of the line between two readings, and no such line crosses a dropout. | That the readings leave out no part of the log. |
| Every rising sweep is cut out. | If the readings keep climbing at 20 rpm/s or more, and gain the Least rise, they're all in one sweep. Each sweep ends at least that far above its lowest reading, and sweeps never overlap. | Where a sweep ends, and when it carries on through a dip. |
| Every clear slowdown is found, unless missed pulses hide it. | Each glimpse is the mean speed over whole turns. If the glimpses keep falling for 0.5 s and lose 50 rpm, all of that is found as a slowdown, unless the log is jagged there or ever passes 16,000 rpm. Each one found spans at least 0.5 s, and is measured to lose at least 50 rpm, or 42 at the lowest speeds. | That glimpses are taken all through the log, that a real clear slowdown shows in them from start to end, and that a sound log isn't taken for a jagged one. |
| No sample from a clear slowdown is in any run, whatever the smoothing and whatever you tick. | No run has a sample from a slowdown that was found. Any other sample in a sweep is kept if, and only if, the readings rise there and for two more on each side. The exception is near a blind spot, which costs no sample that's over 3.3 s from the missed pulses. | That every real slowdown is found, as in the row above, or else is left out with a blind spot. |
| A run with a lift-off hesitates. | A run that has sound is marked as hesitating if a slowdown is found inside it, after a climb. So is a run beside a brief dip that the engine climbs on past, unless that shows as a drop of over 300 rpm between two runs. | Finding and measuring the dip. A blind spot or a dropout can hide one, and its run can then be comparable. |
| A sound run is comparable. | A run is comparable if it has samples, rises at every reading, stays within 15% of a straight climb, has no slowdown inside it or brief dip beside it, and is within the Rate tolerance. If every run meets all but the last of those, at least one is comparable. | That a real, even drive gives such runs. |
| Only comparable runs are averaged, unless you say otherwise. | A run that has samples counts if you ticked it, or if it's comparable and you didn't untick it. Ticking one run changes no choice about another. An unticked run stays out if a new setting splits it, or joins it to another. Comparable runs' rates are all within the Rate tolerance of one rate. | Measuring the rates, choosing their median as that one rate, and spotting a run that stalls or bends. |

### From runs to curves

| Rule | Proved | Only tested |
|-|-|-|
| Each kept sample falls in exactly one band. | The bands are of one width, start at multiples of it, leave no holes and don't overlap. Every sample of an accepted run is in the band for its speed, and nothing from a rejected run is in any. | |
| Levels are averaged as energy, and each accepted run weighs the same. | A run's level in a band is the energy mean of its samples there: 10 log₁₀ of the mean of 10^(L/10). The band's level is the energy mean of those runs' levels, each counted once. Its spread goes from the least of them to the greatest. | How accurate the floating-point result is, and the standard deviation. |
| Empty bands stay gaps. | A microphone's band has no level if, and only if, no accepted run has a sample in it. The average's line then has no dot there. | That the lines break there, and that the tables and exports leave it blank. |
| A microphone's levels, spread and peaks are what its column alone gives. | Each microphone has the shared runs, verdicts and ticks, and its samples are picked from its own column as if that were alone. Laying the curves over each other changes none of their bands, and leaves none out. | That each column is read as it would be alone, and that the page makes its curve and peaks as it does for one microphone. |
| In the cabin average, a run counts in a band with every ticked microphone, weighed equally, or not at all. | A run has a level in a band if, and only if, each microphone that's averaged has one there. That level is the energy mean of theirs, and its count of samples is their sum. The runs then give the band's level and spread, as for one microphone. | That the microphones which are averaged are the ticked ones, and naming those that cost it a run. |
| The kept curve is compared band for band, at any Band width. | What's kept of a microphone is the speed and level of every sample of each accepted run, and nothing else. The kept curve's bands have the width that's asked for, and start at multiples of it. A change is now minus before, in bands that start at the same speed, and is missing only where either has no level. | That the kept curve has the levels of the curve that was shown, at any width. Also finding the old boom and its change, and when **Keep as before** is off. |
| Unlike microphones are never called quieter, louder or the same. | Given each side's microphones, the comparison is like for like if, and only if, they have the same names in any order, or are as many where a side has no names. Otherwise it has no old boom and no change, but only those two lists. | Working out which microphones each curve is of, and what the stage and the picture then say. |

### What the controls leave alone

The proofs here are about the functions that change what you've entered, and about which controls
call them. Those about controls rest on Stet's experimental model of a page. It's only tested that
the page changes nothing in any other way.

| Rule | Proved | Only tested |
|-|-|-|
| Moving Smoothing never moves the clock offset. | Nothing in the Speed stage calls a function that sets or drops an offset of your own. | That the estimate is the same at every smoothing. Page tests read it back at every position of the slider. |
| A check never moves the offset, and never carries over. | Checking changes nothing else that you've entered. Changing a log, its unit or the pulses per turn withdraws the check, and so does going back to the estimate. No other setting does. | That the Curve stage and its picture warn while a check is needed, and only then. |
| Microphone ticks and Show never change the offset, its check, or a run's verdict or tick. | They change nothing else that you've entered. Their controls call no function that sets an offset, a check, a setting or a choice of runs. Unticking always leaves one microphone ticked, and never leaves an unticked one shown. | That the estimate and the verdicts are worked out without them. |
| Nothing that you do to the drive changes the kept curve, and keeping or forgetting one changes nothing of the drive's. | Only **Keep as before**, **Forget before** and their Undo call the function that sets the kept curve. They call none that sets a log, a setting, an offset, a check, a choice of runs, a microphone's tick or Show. | That the drive's levels and peaks are worked out without the kept curve, and that it comes back after a reload. |
| No offset that you enter breaks the page. | Picking a run's samples never crashes, at any offset of up to 8,000,000,000 s either way. A nudge or a drag stays in that range. | That the field refuses a larger one, and that the rest of the page copes. |

### Clear slowdowns and blind spots

A **clear slowdown** is one in which the engine's speed falls for 0.5 s or more, and loses 100 rpm or
more. These are found from the pulses, whatever the smoothing, so long as the pulses are sound or
mended, and their times are logged to 0.1 ms or finer. The search goes by *glimpses*, which are mean
speeds over about 0.1 s, or as little as 0.06 s at low speeds, with lone spikes taken out.

Missed pulses that leave 0.1 s or more untimed can hide a small clear slowdown, even once they're
restored. With one pulse to a turn, that takes one of them below 1,200 rpm, or four below 3,000, and
with 0.5 those speeds double. So that hole and half a second on each side are a **blind spot**, from
which no sample is used. Nor is one from any fall of the speed that leads into the hole or out of it,
for about 3 s, and never more than 3.3 s. The run keeps its verdict and its tick, so one with a hidden
lift-off can be comparable. The Runs stage names each run that a blind spot overlaps.

All this is tested down to 450 rpm. With a half in the pulses per turn, it takes two turns for a pulse
to come at the same angle again. Readings and glimpses then span pairs of turns, and clear slowdowns
are only sure to be found from 900 rpm up. Two rare misses of the very smallest clear slowdown are
known, each in under one of 10,000 drawn drives. One is near 12,300 rpm, with one pulse to a turn
timed to 0.1 ms. The other has 0.5 to a turn, and a hole of just under 0.1 s in its steepest part.

Any other slowdown is left out where it lowers a reading, so smoothing can hide it. One that's
**nearly clear** may be treated as clear, at any smoothing. That stops at these two limits, which are
tested from 1,500 to 7,000 rpm, with times to 0.1 ms or finer:

- A dip that loses 40 rpm or less is never treated as clear, however long it lasts. One that loses
  60 rpm in 0.5 s often is.
- Nor is a dip of 0.1 s or less, in a climb of 500 rpm/s or more. In a slower climb its ends are
  vaguer, so even the briefest dip may be, if it loses more than 40 rpm.

A wrong clock offset gives samples the wrong speed, and can move one out of a slowdown. No proof
covers that.

### Jumps in speed

Mending follows the usual gap, so a sensor that goes on missing every other pulse, or doubling each
one, passes for an engine at another speed. The page doesn't guess which speed is right. The Pulses and
Curve stages and the picture say that pulses may be missed or doubled, and give the number of **jumps**
and the time of the first. The Pulses stage's headline and tab count them too. Smoothing plays no part.
A jump passes two tests:

1. **The mended pulses leap from one settled speed to another,** which is 1.7 times as fast or as slow,
   or more. A speed is settled if for ten pulses it changes by under 15% from each to the next, taken
   over pairs of gaps. The two may be up to 0.5 s apart, with no dropout of over 0.1 s between. Mending
   can blur a leap, so the far end of the faster ten counts too, if that's within the 0.5 s.
2. **No engine could have done it.** A logged gap there is 1.5 times as long or as short as the one
   before it, and some gap there differs as much from the same tooth's a turn earlier. Or else the two
   speeds were mended differently, as when a bounce comes too late to be removed.

So these aren't found: a fault that lasts the whole log, one that begins or ends in a longer dropout or
in the first turn, and one where the speed never settles. That takes very uneven teeth, very few pulses,
or a dropout every few pulses, as when a 12-1 wheel misses every other one. A fault of ten pulses or
fewer is usually mended instead. In about one of 8,000 drawn faults, all with uneven teeth, mending turns
one end into two smaller steps, and only the other end is counted.

Gear changes of 0.15 s or more, from 2,500 rpm up, are tested not to be jumps, even if they halve the
speed. One that's over within two or three pulses can't be told from a fault. Teeth so uneven that
mending mistakes them for faults can give jumps too, since the mended speed is then really wrong. So can
a log with few pulses to a turn that lacks many of them, where the engine slows down sharply.

## Several microphones

- **The log** may have two to eight levels after each time. Its last heading names them, and must have
  as many columns as its first line of numbers, which is the first with a time and a level. Otherwise
  it's read as one microphone's, and the warning suggests a heading. More than eight are refused.
  A lone line of numbers above one microphone's heading is only a preamble, and is skipped.
- **Columns.** A last column that's blank both in the heading and in that line is only a trailing
  separator, and tabs that just line up one level make no columns. A named column is a microphone, even
  if it never has a level. A line with the wrong number of columns is skipped and reported. A cell
  that's empty or isn't a level costs only its microphone a sample, and Logs counts those. Spaces can't
  mark an empty cell.
- **Names.** A blank or repeated one becomes "Mic 2", by position, or "Mic 2 (2)" if an earlier column
  is called that. They're only ever text: in the CSV and the copied table, one that could run as a
  formula gets a `'` before it.
- **Clocks and runs** are shared. The estimate and the charts against time use the energy mean of the
  levels that each line has, ticked or not, and a run's samples are the lines that have any level.
- **Each microphone's curve** is what its column alone gives, with the same offset and accepted runs.
  An accepted run that it missed altogether keeps its column in the CSV, which is then blank.
- **The cabin average** takes a run's level in a band to be the energy mean of the ticked microphones'
  levels there, each weighing the same. If one has no sample there, that run is left out of that band.
  Whatever is shown, the Curve stage names each microphone that lacks a run which another has.
- **Ticks.** Each microphone starts ticked, and the last can't be unticked. An unticked one is left out
  of the Curve stage and its exports, and the picture names it.
- **Show** has "All microphones", "Cabin average" and each ticked microphone. The first overlays them,
  without their spreads, and lists the ticked microphones' peaks. Peaks that stand out equally, to a
  millionth of a dB, go in the order of their columns. The others give one curve, as for one
  microphone. Unticking the one that's shown goes back to all.
- **The headline** names the first peak shown, and where it is.
- **Ticks and Show** outlast a reload, and changing the noise log or its unit resets them. Typing that
  drops a tick offers Undo, which brings back Show too.

## A curve kept as "before"

- **Keep as before** keeps the curve that's shown, or the cabin average for "All microphones". It's off,
  and says why, until that curve has a level and the offset is checked or set by hand.
- **There's one at a time.** Replacing it or pressing **Forget before** offers Undo, for ten seconds or
  until you keep another. Keeping the very same curve again does nothing.
- **It stands apart from the drive.** Nothing that you do to the logs, the offset, the runs or the
  microphones changes it, and nor does their Undo, New drive or the example. Keeping or forgetting it
  changes nothing of the drive's.
- **It follows Band width,** since it's the samples that are kept. So both curves are always in the
  same bands.
- **The chart and the picture** draw it as one wide gray line, which breaks at its gaps, and stretch
  both axes to take it in. The readout gives its level, even in a band that only it reaches.
- **The CSV and the copied table** keep their rows, and end with before_db and change_db. The change is
  now minus before, worked out before rounding, and is blank where either is a gap.
- **Where it boomed before** is its most prominent peak, at the current Band width and Least peak. The
  stage and the picture say what has changed in that band, or that there are no samples there now.
- **Like for like.** If the kept curve and the one it's compared with aren't of the same microphones,
  the stage and the picture say nothing of the old boom. They warn instead, and name the microphones on
  each side, even if the kept curve has no boom. The gray line and change_db stay. Names must match
  exactly, in any order, and a cabin average of one microphone is that microphone. A log's only
  microphone matches any single one, and a cabin average that an older page saved without names matches
  any curve of as many microphones.
- **If it was kept from the example,** the stage and the picture say that it's made up. No other
  warning is kept with it.
- **It outlasts a reload, but not the tab.** It shares the browser's room with the logs. If they don't
  both fit, the one that was stored first stays, and the page says which a reload would lose. Chromium
  has room for 75 runs of eight microphones, or for their cabin average, but not for both.

## Choices that the brief left open

- **Logs.** Headings and lines that start with `#` are ignored. Any other line that can't be read,
  such as one with an extra column, is skipped and reported. A log whose time goes back isn't used.
  Pasting several lines replaces a log.
- **Pulses.** One that comes too soon is removed. If nearly every pulse is doubled, that only goes for
  a bounce in the first fifth of the gap, and later ones count as uneven teeth. Up to four missed in
  a row are restored. A longer silence, or a gap that isn't near a whole number of the usual ones, is
  a dropout, and samples taken during it aren't used. The first few gaps of a log can pass for
  dropouts, if the speed changes fast there. With few pulses to a turn, so can a sharp change at a low
  speed, or its pulses can pass for doubles.
- **Missing or extra teeth.** If the same repairs recur after just as many logged pulses as Pulses per
  turn, through more than half of the pulses, the Pulses and Curve stages and the picture warn. They
  give the number that a mended turn has, and leave the field alone. That takes a whole number of 3 or
  more. Repairs that come round sooner don't count, since bounces do that, so a wheel with two like
  gaps opposite each other isn't found. Nor is one whose gap is a dropout.
- **Rounded times** aren't taken for faults, if the logger's tick is a round one of up to 1 ms. But
  once pulses come within about four ticks of each other, a missed one may be a dropout or go unseen,
  and pulses that come faster than the ticks can't be counted. Runs then end early or have holes, so
  time a 60-2 wheel to 0.01 ms.
- **Runs that may be cut short.** If a pulse log has more than ten dropouts, or more than ten pulses
  that repeat the time before them, the Pulses and Curve stages and the picture say that it may have
  cut runs short. With ten or fewer of each they don't, though even one dropout can end a run early.
- **The clock offset** is only an estimate, unless you set it, and Smoothing never moves it. The same
  logs, units and pulses per turn always give the same estimate, and the same word on whether it's a
  guess. The page smooths the speed for this by itself, by 0.2 s, or up to 1 s if that explains the
  sound better, as it does on a jagged log. You can set up to 8,000,000,000 s either way, which is
  as far apart as two logs' times can be.
- **The estimate can be wrong.** It's only called a guess when the sound hardly follows the engine.
  If the meter logs only during the climbs, or the throttle makes little difference to the level, the
  sound follows well at the wrong offset too. It's then "estimated", and can be seconds out, which
  moves the boom by hundreds of rpm or more. So let the meter run from idle to idle.
- **Checking the offset.** Until you check the estimate or set an offset by hand, the Curve stage warns
  and the picture says "not checked". The boom is still named, and the CSV and the copied table say
  nothing of it. A check also ends the warning about a guess. It's withdrawn if you change a log, its
  unit or the pulses per turn, or leave the estimate and go back to it. The example comes checked.
- **Setting it by hand.** Typing a valid offset and pressing Enter always does, even if it's the
  estimate's own figure. Passing through the field without typing doesn't. A press on the lower chart
  changes nothing until the pointer has been 5 pixels or more sideways from where it began. From then
  on the sound follows it, even back to within those 5.
- **Sweeps.** A sweep carries on through a pause of up to 2 s and a dip of up to 300 rpm, if its
  next climb gets past the earlier top. Its rise counts from its lowest reading. Because of the margin
  round a slowdown, about half a second is unused at each end, at the usual smoothing. At any
  smoothing, about 0.1 s is unused on each side of a clear slowdown, and more if the speed hardly
  changes there.
- **Comparable** means that a run never hesitates, stays within 15% of a straight climb, and climbs
  at within 25% of the median rate. You can change the last. You can also tick a run that isn't
  comparable, and the curve and its picture then say so.
- **A run hesitates** if it goes 0.4 s without a new top speed. At every smoothing, it also does if it
  climbs, has a clear slowdown and climbs on to a higher speed. If smoothing breaks such a run into
  pieces, they all hesitate. That's tested for climbs of 30 rpm/s or more that end 100 rpm or
  more past their earlier top, and dips of up to 280 rpm and 1.2 s. A run that the meter missed has
  "No usable samples" instead.
- **Long dips.** Where a dip that measures over 300 rpm or 2 s splits a run, each part is judged by
  itself, and can be comparable. A dip measures longer than it was, so that can be a real one of 1.5 s
  in a climb of 30 rpm/s, or of 1.8 s at 300 rpm/s.
- **Your choice of runs** goes with a stretch of the drive. If a setting splits a run, each piece keeps
  the choice. If it joins runs, and you unticked any of them, the whole is unticked.
- **Bands** start at multiples of their width, and a sample on an edge goes in the band above. A band
  that only some runs reached is the average of those, and is drawn with a ring.
- **The spread** goes from the quietest run to the loudest. The tables add the standard deviation.
- **The boom** is the peak that stands out most from its surroundings, which may not be the loudest.
  Its speed is its band's center. A peak is looked for across gaps, and one beside a gap says so.
  If the boom's own curve lacks an accepted run in its band, the stage and the picture say how many
  measured it. Both peak tables give that count for every peak.
- **A changed log** drops your offset or your check. A changed pulse log also drops your choice of runs,
  and a changed noise log your choice of microphones.
- **Undo** is offered when a log of yours is cleared, replaced or given another unit. It lasts ten
  seconds, or until you enter another log.
- **Typing in a log** offers Undo when a keystroke drops an offset, a check or a choice. It lasts ten
  seconds even if you type on, unless you replace a log. It brings those back with both logs as they
  were before that keystroke, and keeps your settings, so a check only returns for the same pulses per
  turn. If you do new work meanwhile and type over that, Undo brings back the new work.
- **Your work** outlasts a reload, but not the tab. If the logs are too large for the browser to
  keep, the page says so. A log of 700,000 pulses takes two or three seconds to go through, and 75
  runs of eight microphones, logged 50 times a second, take about one.

## The code

- site/src/pipeline/ has the stages as plain functions, with their claims.
- project.stet is all that the person has entered, with the microphones' ticks in selection.stet.
  session.stet holds it, and analysis.stet runs the pipeline on it.
- keeping.stet holds the curve that's kept as "before", apart from the project.
- stages/ has the views, chart/ the drawing, and exports/ the two file formats.

The page uses Stet's look, tabs, toasts, uploads, icons and data_table. It leaves these parts:

- **code_view's CodeField** was tried for the logs, and took over a second on the example's 12,000
  lines. They're plain text areas instead.
- **zoomable** would enlarge a chart's labels with its lines, so stages have close-up views instead.
- **tooltips** belong to an element, and the curve's readout follows the pointer within one.
- **combobox's MultiSelect** picks by typing, and hides what isn't picked. There are eight microphones
  at most, so they have plain boxes to tick, as the runs do.
- **dialog** isn't needed, since whatever replaces your logs or the kept curve offers Undo.
