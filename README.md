# Engine Sweeps by Speed

A web page that finds the engine speed at which a car's cabin booms. Accelerate several times while
logging the sound level and the shaft's pulses, paste the two logs, and get one averaged curve of
level against engine speed, with its spread and its peaks. There's no server, and nothing leaves the
browser.

It's written in Stet, whose pages are experimental. It has only been tried in Chromium, and only on
made-up recordings.

    stet run --watch    # serves it at http://127.0.0.1:8080, with Node 22.15 or later
    stet test           # runs the tests, some of which need Chromium
    stet prove          # proves the claims
    stet release        # writes the site to site/dist

## Using it

The page opens on a made-up drive. Press **Use my own logs**, and go through the stages.

1. **Logs.** Paste, drop or open both. The noise log has a time and a level in dB on each line, and
   the pulse log has the time of one pulse. Set the pulses per turn.
2. **Pulses.** See each missed or doubled pulse that was mended.
3. **Speed.** Check that the speeds are believable, and raise the smoothing if the line is jagged.
4. **Clocks.** The offset between the loggers is estimated from the logs. Check it, since every
   peak moves with it. You can type it, nudge it or drag the sound into place.
5. **Runs.** Runs that aren't comparable start out unticked. Tick or untick any.
6. **Curve.** Choose the band width. Export a CSV, copy the table, or save an SVG picture.

## The rules that it keeps

| Rule | Proved | Only tested |
|-|-|-|
| Levels are averaged as energy, and each accepted run weighs the same. | A band's level is 10 log₁₀ of the mean of 10^(L/10), taken within each run, and then over one level for each run that has a sample there. | How accurate the floating-point result is, and the spread. |
| No sample from a clear slowdown is in any run, whatever the smoothing and whatever you tick. | No run has a sample from a slowdown that was found. A sweep keeps just those of its other samples at which the measured speed is known, and rises for two more readings on each side. Sweeps never overlap. | That every clear slowdown is found, from its start to its end. That the measured speed follows the real engine, and that every sweep is found. |
| Each kept sample falls in exactly one band. | The bands are of one width, leave no holes and don't overlap. Every sample of an accepted run is in its own band, and nothing from a rejected run is in any. | |
| Empty bands stay gaps. | A band has no level just when no accepted run has a sample in it, and then has no dot on the average's line. | That the lines break there, and that the tables and exports leave it blank. |
| Only comparable runs are averaged, unless you say otherwise. | A run that has samples counts if you ticked it, or if it's comparable and you didn't untick it. Comparable runs' rates are all within the tolerance of one rate. A run with sound that's found to be interrupted by a slowdown hesitates. | Measuring the rates, choosing their median, and spotting a run that's interrupted, stalls or bends. |
| Mending hides nothing. | Mended pulses are in strict order, each is at a logged time or is marked as restored, and the list of repairs accounts for the number removed and added. | That the right pulses are removed and restored. |

The proofs are about the functions in site/src/pipeline/ and site/src/chart/, and about calls that
return. Reading the logs, estimating the offset, finding the peaks, passing each stage's result to
the next, saving, and all that the page shows are only tested. The page tests read the figures,
tables, charts and exports back, and compare them with a recording that's simple enough to work out
by hand (site/src/rig.tests).

A **clear slowdown** is one in which the engine's speed falls for 0.5 s or more, and loses 100 rpm or
more. These are found from the pulses, whatever the smoothing, so long as the pulses are sound or
mended, and their times are logged to 0.1 ms or finer. Any other slowdown is left out where it lowers
a reading, so smoothing can hide it. One that's nearly clear may be treated as clear.

A wrong clock offset gives samples the wrong speed, and can move one out of a slowdown. No proof
covers that.

## Choices that the brief left open

- **Logs.** Headings and lines that start with `#` are ignored. Any other line that can't be read,
  such as one with an extra column, is skipped and reported. A log whose time goes back isn't used.
  Pasting several lines replaces a log.
- **Pulses.** Up to four missed in a row are restored. A longer silence, or a gap that isn't near a
  whole number of the usual ones, is a dropout, and samples taken during it aren't used.
- **The clock offset** is only an estimate, unless you set it, and Smoothing never moves it. The same
  logs, units and pulses per turn always give the same estimate, and the same word on whether it's a
  guess. The page smooths the speed for this by itself, by 0.2 s, or up to 1 s if that explains the
  sound better, as it does on a jagged log.
- **Sweeps.** A sweep carries on through a pause of up to 2 s and a dip of up to 300 rpm. Because of
  the margin round a slowdown, about half a second is unused at each end, at the usual smoothing.
  At any smoothing, about 0.1 s is unused on each side of a clear slowdown, and more if the speed
  hardly changes there.
- **Comparable** means that a run never hesitates, stays within 15% of a straight climb, and climbs
  at within 25% of the median rate. You can change the last. You can also tick a run that isn't
  comparable, and the curve and its picture then say so.
- **A run hesitates** if it goes 0.4 s without a new top speed. At every smoothing, it also does if it
  climbs, has a clear slowdown and climbs on to a higher speed. Where a deep or long dip splits it
  into two runs, each is judged by itself. A run that the meter missed has "No usable samples" instead.
- **Bands** start at multiples of their width, and a sample on an edge goes in the band above. A band
  that only some runs reached is the average of those, and is drawn with a ring.
- **The spread** goes from the quietest run to the loudest. The tables add the standard deviation.
- **The boom** is the peak that stands out most from its surroundings, which may not be the loudest.
  Its speed is its band's center. A peak is looked for across gaps, and one beside a gap says so.
- **A changed log** drops an offset that you set, and a changed pulse log drops your choice of runs.
- **Your work** outlasts a reload, but not the tab. If the logs are too large for the browser to
  keep, the page says so. A log of 700,000 pulses takes two or three seconds to go through.

## The code

- site/src/pipeline/ has the stages as plain functions, with their claims.
- project.stet is all that the person has entered, session.stet holds it, and analysis.stet runs the
  pipeline on it.
- stages/ has the views, chart/ the drawing, and exports/ the two file formats.

The page uses Stet's look, tabs, toasts, uploads, icons and data_table. It leaves these parts:

- **code_view's CodeField** was tried for the logs, and took over a second on the example's 12,000
  lines. They're plain text areas instead.
- **zoomable** would enlarge a chart's labels with its lines, so stages have close-up views instead.
- **tooltips** belong to an element, and the curve's readout follows the pointer within one.
- **dialog** isn't needed, since replacing your logs with the example or a new drive offers Undo.
