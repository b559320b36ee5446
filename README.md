# Engine Sweeps by Speed

A car's cabin can boom, which means that it gets much louder at one engine speed. This web page
finds that speed. You accelerate several times while one logger records the sound level and another
records the pulses from a sensor on the engine's shaft. You paste the two logs into the page, and it
draws one averaged curve of sound level against engine speed, with its spread and its peaks. You can
keep that curve, change the car, and see whether the next drive is quieter.

There's no server, and nothing leaves your browser. The page is written in Stet, whose pages are
experimental. It has only been tried in Chromium, and only on made-up recordings.

## Running it

You need Stet, and Node 22.15 or later. Run this in the project's folder, and then open
http://127.0.0.1:8080.

    stet run --watch

## From two logs to a curve

The **noise log** has a time and a sound level in dB on each line. The example's begins like this:

    # A made-up example
    time_s,level_dB
    0.00,57.6
    0.05,57.2
    0.10,57.5

With several microphones, give each a column, and name them in a heading:

    time,Driver,Front,Rear
    0.025,60.0,60.0,60.0
    0.075,60.0,60.0,60.0

The **pulse log** has the time of one pulse on each line. The two loggers' clocks needn't agree.

    # A made-up example
    pulse_time_s
    0.00001
    0.03337
    0.06667

Press **Use my own logs**, and go through the six stages along the top of the page.

1. In **Logs**, paste, drop or open both logs. Enter how many pulses the sensor gives in one turn of
   the shaft, counting any missing teeth, so that a 60-2 wheel has 60.
2. In **Pulses**, see which missed or doubled pulses the page mended, and read any warning about the
   sensor.
3. In **Speed**, check that the speeds are believable. Raise Smoothing if the line is jagged.
4. In **Clocks**, check the page's estimate of the offset between the two clocks, since every peak
   moves with it. The sound should jump where each climb begins. Press **The clocks line up** if it
   does, or else type the offset, nudge it or drag the sound into place.
5. In **Runs**, choose which accelerations to average. Each is called a run, and any that isn't like
   the others starts out unticked.
6. In **Curve**, read the answer. The page averages the sound in bands of engine speed, and you
   choose their width. With several microphones, you also choose which to use and to show. You can
   export a CSV, copy the table or save an SVG picture. Press **Keep as before** to compare the next
   drive with this one.

### An example

The page opens on a made-up drive, so you can try this with no logs of your own. If you've already
entered some, press **Load the example**.

1. The Curve stage says "The cabin booms at 3,425 rpm". Under that it says "The average of 5 runs
   reaches 81.0 dB there, and stands 7.1 dB above its surroundings."
2. Go to Pulses. It says "17 missed pulses restored, 12 doubles removed, 1 dropout left open".
3. Go to Runs. It says "Averaging 5 of 7 runs", since run 3 "Hesitates on the way up" and run 6 is
   "87% faster than the median".
4. Go back to Curve, and press **Export CSV**. The file has a line for each band, which begins with
   the band's two ends, its center and its level. The boom's line begins `3400,3450,3425,81.03`.
5. Press **Keep as before**, and untick run 1. The kept curve is drawn in gray, and the page says
   "At 3,425 rpm, where it boomed before, it's now 0.1 dB louder."

## What is proved, and what is only tested

Stet's compiler proves some rules for every possible input. These are the main ones.

- Levels are averaged as sound energy, and each run that counts weighs the same.
- Every sound level that's used from such a run falls in exactly one band, and a band that has none
  stays a gap. A run that you've left out adds nothing to any band.
- A run only counts if the page judged it comparable with the others, or you ticked it.
- No run uses any sound from a slowdown that the page found. That it finds every real slowdown is
  only tested.
- Each speed reading is the mean speed over whole turns of the mended pulses, and the list of
  repairs accounts for the number of pulses that were added or removed. That the right ones were
  mended is only tested, so no proof says that the speeds are the real engine's.
- The old boom is never called quieter, louder or the same if the two curves are of different
  microphones. Working out which microphones each is of is only tested.

Each proof is about one step. Reading the logs, estimating the clock offset, finding the peaks,
passing each step's result to the next, saving, offering Undo, and all that the page shows are only
tested. A wrong offset gives the sound the wrong speed, and can move some out of a slowdown, which
no proof covers. Nor does a proof rule out a crash, unless it says so. The limits on numbers are
checked at run time wherever they aren't proved.

The tests work the page, read its figures, tables, charts and exports back, and compare them with
made-up drives whose answers can be worked out by hand.

## Known limits

Unless a point says otherwise, the page gives no warning of it. The first few can hide a boom or
move it.

- A sensor that gives no pulses above some speed ends each run there, so a boom at a higher speed is
  missed. Compare the top speed in Speed with the one that you drove to.
- A boom near the top of the runs can be missed, since their ends aren't used, and more Smoothing
  trims more: at 1.00 s, runs to 5,500 rpm give a curve that ends at 4,650. Drive well past the
  speed that you suspect, and use the least Smoothing that will do.
- Loading the example sets Pulses per turn back to 2, and it stays there for your next logs, which
  can move a boom and make a fix seem to work. Check it each time that you enter logs.
- A sound meter that writes only whole seconds, for several samples a second, moves the boom. Have
  it log the fractions.
- A sensor that repeats each pulse too late to be mended can double the boom's speed. If that starts
  during the log, the page warns of jumps, but still names the wrong speed, so mend the sensor and
  drive again.
- A louder run that ends before the others can make a false boom just under its end. If the boom is
  near one run's top, untick that run and see whether it stays.
- A peak that stands out by exactly the Least peak can be passed over. Set Least peak one step lower
  than you need.
- If the driver lifts off while no pulses are logged, the run can still be comparable, and Runs
  doesn't name it. Look for breaks in the line in Speed, and untick a run that you doubt.
- A stray pulse that comes in place of a missed one isn't noticed, and with few pulses to a turn it
  can let a sample from a slowdown into a run. Use a sensor that gives more pulses to a turn.
- A kept curve loses its warnings, such as that its runs may have been cut short. Deal with them
  before you keep it, or save its picture too.
- "In the average of 3 runs, nothing rises…" counts the accepted runs, even one that the microphone
  missed. Show that microphone and its bands, whose Runs column has the real count.
- With an even number of runs, the median rate is that of the slower middle one, so the quicker of
  two runs can be left out as too fast. Tick it, or raise Rate tolerance.
- Only the latest change to your logs can be undone, so clearing one log and then the other, or
  pressing New drive next, loses the first for good. Changing a unit and changing it back loses your
  offset and your choice of runs in the same way. Press Undo before you change anything else, and
  keep your files.
- A log whose lines end in a carriage return alone, as in "CSV (Macintosh)", is read as one line. An
  opened file then gives no samples or pulses, and a pasted one is added to any log that's there.
  Save it as an ordinary CSV.
- A line of numbers above the heading can be taken for the log's first line, if it has just two
  numbers or the log has several microphones. The log is then refused, or its real lines are
  reported as skipped. Delete that line, or put `#` before it.
- If one microphone's log has tabs and decimal commas, and its first level is blank, that line is
  misread and all the others are reported as skipped. Delete that line.
- One microphone's log isn't read if it has quoted decimal commas between commas, as in
  `"0,025","58,5"`, and every line is reported as skipped. Save it with semicolons or tabs.
- A row of units under the heading, such as `s,dB,dB,dB`, is taken for the microphones' names.
  Delete it, or put `#` before it.
- Microphones that are named "before" or "change" give a CSV that has before_db or change_db twice,
  once a curve is kept. Rename them in the heading.
- Large logs and a kept curve may not both outlast a reload, and the page warns of that. Chromium
  has room for 75 runs of eight microphones, or for their cabin average, but not for both. Export
  what you need first, or keep one microphone's curve.
- A long caption, as with many runs, is cut off at the picture's edge, and may lose its word that
  the gray line is made up. Check the picture before you share it. The whole caption is in the
  file's text.
- With Unix times, the labels on a time axis can be printed over each other. Take the starting time
  off the times in both logs.

## The exact rules

A point that begins with **Proved** is proved, up to any sentence in it that says "only tested". All
the other points are only tested. The proofs about what a control leaves alone cover the functions
that change what you've entered, and which controls call them. Those about controls rest on Stet's
experimental model of a page, and it's only tested that the page changes nothing in any other way.

### Logs

A **sample** is one level from the noise log.

- Headings and lines that start with `#` are ignored. Any other line that can't be read, such as one
  with an extra column, is skipped and reported. That needs each line to end in a line feed, since a
  carriage return alone doesn't end one.
- A lone line of numbers above one microphone's heading is only a preamble, and is skipped, unless
  it could itself be a time and a level. One above several microphones' heading isn't safe to leave
  in.
- A log whose time goes back isn't used.
- Pasting several lines replaces a log.

### Pulses

Here a **gap** is the time from one pulse to the next, and a **tick** is the smallest step in which
the logger writes its times.

- Pulses per turn goes from 0.5 to 3,600, in steps of 0.5. An ignition pickup gives 1.5 on three
  cylinders, and 0.5 on one plug lead. With a half, it takes two turns for a pulse to come at the
  same angle again, so speeds are then timed, and teeth compared, over pairs of turns.
- A pulse that comes too soon is removed. If nearly every pulse is doubled, that only goes for a
  bounce in the first fifth of the gap, and later ones count as uneven teeth.
- Up to four missed pulses in a row are restored. A longer silence, or a gap that isn't near a whole
  number of the usual ones, is a **dropout**, and samples taken during it aren't used. The first few
  gaps of a log can pass for dropouts, if the speed changes fast there. With few pulses to a turn,
  so can a sharp change at a low speed, or its pulses can pass for doubles.
- **Proved:** Mended pulses are in strict order, and each is at a logged time or is marked as
  restored. The list of repairs accounts for the number removed and added.
- **Proved:** A log comes through unchanged if no gap is over 30% longer than any of the eleven on
  each side of it.
- A faultless log whose gaps differ by more, as with coarse times or very uneven teeth, isn't always
  left alone. Rounded times aren't taken for faults, if the logger's tick is a round one of up to
  1 ms. But once pulses come within about four ticks of each other, a missed one may be a dropout or
  go unseen, and pulses that come faster than the ticks can't be counted. Runs then end early or
  have holes, so time a 60-2 wheel to 0.01 ms.

### Warnings about the pulses

The Pulses stage, the Curve stage and the picture all give these three.

**Runs may be cut short.** This is said if the log has more than ten dropouts, or more than ten
pulses that repeat the time before them. With ten or fewer of each it isn't, though even one dropout
can end a run early.

**Pulses per turn looks wrong.** Mending fills in a wheel's missing teeth and removes extra ones, so
any number but that of a mended turn moves the boom. The page only warns of one wrong number, which
is the count of pulses that the wheel gives.

- It warns if the same repairs recur after just as many logged pulses as Pulses per turn, through
  more than half of the pulses. It gives the number that a mended turn has, and leaves the field
  alone.
- Repairs that come round sooner don't count, since bounces do that, so a wheel with two like gaps
  opposite each other isn't found. Nor is one whose gap is a dropout.
- **Proved:** There's no such warning if the log needed no mending, or the pulses per turn is under
  3 or has a half. The number that it gives is never the one that was entered. It's only tested that
  the right number isn't questioned in a log that was mended.

**Pulses may be missed or doubled.** Mending follows the usual gap, so a sensor that goes on missing
every other pulse, or doubling each one, passes for an engine at another speed. The page doesn't
guess which speed is right. It gives the number of **jumps** in speed and the time of the first, and
the Pulses stage's headline and tab count them too. Smoothing plays no part. A jump passes two
tests:

1. The mended pulses leap from one settled speed to another, which is 1.7 times as fast or as slow,
   or more. A speed is settled if for ten pulses it changes by under 15% from each to the next,
   taken over pairs of gaps. The two may be up to 0.5 s apart, with no dropout of over 0.1 s
   between. Mending can blur a leap, so the far end of the faster ten counts too, if that's within
   the 0.5 s.
2. No engine could have done it. A logged gap there is 1.5 times as long or as short as the one
   before it, and some gap there differs as much from the same tooth's a turn earlier. Or else the
   two speeds were mended differently, as when a bounce comes too late to be removed.

These points say which jumps are found.

- **Proved:** A log that needed no mending has no jump, if no gap is half as long again as the next
  or the last. Nor has it if that holds of the same tooth's gaps, from one turn to the next. Ten
  even gaps, and then ten of half or twice their length, always pass the first test, if the shorter
  are over two ticks long. It's only tested that a real fault passes both tests and is warned of.
- Some faults aren't found: one that lasts the whole log, one that begins or ends in a longer
  dropout or in the first turn, and one where the speed never settles. That takes very uneven teeth,
  very few pulses, or a dropout every few pulses, as when a 12-1 wheel misses every other one. A
  fault of ten pulses or fewer is usually mended instead. In about one of 8,000 drawn faults, all
  with uneven teeth, mending turns one end into two smaller steps, and only the other end is
  counted.
- A gear change of 0.15 s or more, from 2,500 rpm up, isn't a jump, even if it halves the speed. One
  that's over within two or three pulses can't be told from a fault.
- Teeth so uneven that mending mistakes them for faults can give jumps too, since the mended speed
  is then really wrong. So can a log with few pulses to a turn that lacks many of them, where the
  engine slows down sharply. With two to a turn and a tenth of them missed, that's about one drawn
  drive in 5,000.

### Speed and slowdowns

A **reading** is the engine's mean speed over the Smoothing time. Smoothing can hide a slowdown from
the readings, so the page also looks for those by **glimpses**. They're mean speeds over about
0.1 s, or as little as 0.06 s at low speeds, with lone spikes taken out. A **clear slowdown** is one
in which the engine's speed falls for 0.5 s or more, and loses 100 rpm or more.

- **Proved:** Each reading is the mean speed, to the nearest rpm, over the fewest whole turns that
  fill the Smoothing time. A sample's speed is within 1 rpm of the line between two readings, and no
  such line crosses a dropout. It's only tested that the readings leave out no part of the log.
- Every clear slowdown is found, whatever the smoothing, so long as the pulses are faultless or
  mended, their times are logged to 0.1 ms or finer, and missed pulses don't hide it. That's tested
  down to 450 rpm, or 900 with a half in the pulses per turn.
- **Proved:** Each glimpse is the mean speed over whole turns. If the glimpses keep falling for
  0.5 s and lose 50 rpm, all of that is found as a slowdown, unless the log is jagged there or ever
  passes 16,000 rpm. Each one found spans at least 0.5 s, and is measured to lose at least 50 rpm,
  or 42 at the lowest speeds. It's only tested that glimpses are taken all through the log, that a
  real clear slowdown shows in them from start to end, and that a faultless log isn't taken for a
  jagged one.
- Two rare misses of the very smallest clear slowdown are known, each in under one of 10,000 drawn
  drives. One is near 12,300 rpm, with one pulse to a turn timed to 0.1 ms. The other has 0.5 to a
  turn, and a hole of just under 0.1 s in its steepest part.
- Any other slowdown is left out where it lowers a reading. One that's nearly clear may be treated
  as clear, at any smoothing, up to two limits that are tested from 1,500 to 7,000 rpm, with times
  to 0.1 ms or finer. A dip that loses 40 rpm or less never is, however long it lasts, though one
  that loses 60 rpm in 0.5 s often is. Nor is a dip of 0.1 s or less, in a climb of 500 rpm/s or
  more. In a slower climb its ends are vaguer, so even the briefest dip may be, if it loses more
  than 40 rpm.
- Missed pulses that leave 0.1 s or more untimed can hide a small clear slowdown, even once they're
  restored. With one pulse to a turn, that takes one of them below 1,200 rpm, or four below 3,000,
  and with 0.5 those speeds double. So that hole and half a second on each side are a **blind
  spot**, from which no sample is used. Nor is one from its **trail**, which is any fall of the
  speed that leads into the hole or out of it, for about 3 s.
- A run that a blind spot overlaps keeps its verdict and its tick, and the Runs stage names it.
- **Proved:** No run has a sample from a slowdown that was found, whatever the smoothing and
  whatever you tick. Any other sample in a run's climb is kept if, and only if, the readings rise
  there and for two more on each side. The exception is a blind spot and its trail, which cost no
  sample that's over 3.3 s from the missed pulses.
- So about half a second is unused at each end of a run, at the usual smoothing. At any smoothing,
  about 0.1 s is unused on each side of a clear slowdown, and more if the speed hardly changes
  there.

### The clock offset

The offset is added to the noise log's times. It's only an estimate, unless you set it by hand.

- The same logs, units and pulses per turn always give the same estimate, and the same word on
  whether it's a guess. The page smooths the speed for this by itself, by 0.2 s, or up to 1 s if
  that explains the sound better, as it does on a jagged log.
- **Proved:** Nothing in the Speed stage calls a function that sets or drops an offset of your own.
  It's only tested that the estimate is the same at every position of Smoothing.
- The estimate is only called a guess when the sound hardly follows the engine. If the meter logs
  only during the climbs, or the throttle makes little difference to the level, the sound follows
  well at the wrong offset too. It's then "estimated", and can be seconds out, which moves the boom
  by hundreds of rpm or more. So let the meter run from idle to idle.
- Until you check the estimate or set an offset by hand, and only then, the Curve stage warns and
  the picture says "not checked". The boom is still named, and the CSV and the copied table say
  nothing of it. A check also ends the warning about a guess. The example comes checked.
- **Proved:** Checking changes nothing else that you've entered, so it never moves the offset.
  Changing a log, its unit or the pulses per turn withdraws the check, and so does leaving the
  estimate and going back to it. No other setting does.
- Typing a valid offset and pressing Enter always sets it by hand, even if it's the estimate's own
  figure. Passing through the field without typing doesn't.
- An offset that you've set is dropped if you change a log or its unit.
- A press on the lower chart changes nothing until the pointer has been 5 pixels or more sideways
  from where it began. From then on the sound follows it, even back to within those 5.
- You can set up to 8,000,000,000 s either way, which is as far apart as two logs' times can be.
- **Proved:** Picking a run's samples never crashes at any such offset, and a nudge or a drag stays
  in that range. It's only tested that the field refuses a larger one, and that the rest of the page
  copes.

### Runs

A **sweep** is one climb of the speed, and with its samples it's a **run**. Its **verdict** says
whether it's comparable with the others, or why not. A run that counts in the average is
**accepted**.

- **Proved:** If the readings keep climbing at 20 rpm/s or more, and gain the Least rise, they're
  all in one sweep. Each sweep ends at least that far above its lowest reading, and sweeps never
  overlap.
- A sweep carries on through a pause of up to 2 s and a dip of up to 300 rpm, if its next climb gets
  past the earlier top.
- Where a dip that measures over 300 rpm or 2 s splits a run, each part is judged by itself, and can
  be comparable. A dip measures longer than it was, so that can be a real one of 1.5 s in a climb of
  30 rpm/s, or of 1.8 s at 300 rpm/s.
- A run is **comparable** if it never hesitates, stays within 15% of a straight climb, and climbs at
  within the Rate tolerance of the median rate. That's 25%, unless you change it.
- A run **hesitates** if it goes 0.4 s without a new top speed. At every smoothing, it also does if
  it climbs, has a clear slowdown and climbs on to a higher speed. If smoothing breaks such a run
  into pieces, they all hesitate. That's tested for climbs of 30 rpm/s or more that end 100 rpm or
  more past their earlier top, and dips of up to 280 rpm and 1.2 s. A run that the meter missed has
  "No usable samples" instead.
- **Proved:** A run that has sound is marked as hesitating if a slowdown is found inside it, after a
  climb. So is a run beside a brief dip that the engine climbs on past, unless that shows as a drop
  of over 300 rpm between two runs. Finding and measuring the dip is only tested. A blind spot or a
  dropout can hide one, and its run can then be comparable.
- **Proved:** A run is comparable if it has samples, rises at every reading, stays within 15% of a
  straight climb, has no slowdown inside it or brief dip beside it, and is within the Rate
  tolerance. If every run meets all but the last of those, at least one is comparable. Comparable
  runs' rates are all within the Rate tolerance of one rate. It's only tested that the rates are
  measured rightly, that the one rate is their median, that a run which stalls or bends is spotted,
  and that a real, even drive passes.
- **Proved:** A run that has samples is accepted if you ticked it, or if it's comparable and you
  didn't untick it. Ticking one run changes no choice about another. An unticked run stays out if a
  new setting splits it, or joins it to another.
- Your choice goes with a stretch of the drive, so if a setting splits a ticked run, each piece
  stays ticked. Changing the pulse log or its unit drops your choices.
- If you tick a run that isn't comparable, the curve and its picture say so.

### The curve

- **Proved:** The bands are of one width, start at multiples of it, leave no holes and don't
  overlap. Every sample of an accepted run is in the band for its speed, which is the band above if
  it's on an edge. Nothing from a rejected run is in any.
- **Proved:** A run's level in a band is the energy mean of its samples there, which is 10 log₁₀ of
  the mean of 10^(L/10). The band's level is the energy mean of those runs' levels, each counted
  once. Its **spread** goes from the quietest of them to the loudest. How accurate the
  floating-point result is, and the standard deviation that the tables add, are only tested.
- **Proved:** A microphone's band has no level if, and only if, no accepted run has a sample in it.
  The average's line then has no dot there. It's only tested that the lines break there, and that
  the tables and exports leave it blank.
- A band that only some runs reached is the average of those, and is drawn with a ring.
- The **boom** is the peak that stands out most from its surroundings, which may not be the loudest.
  Its speed is its band's center. A peak is looked for across gaps, and one beside a gap says so.
- If the boom's own curve lacks an accepted run in its band, the stage and the picture say how many
  measured it. The table of peaks gives that count for every peak.

### Several microphones

- The log may have two to eight levels after each time, and more are refused. Its last heading names
  them, and must have as many columns as its first line of numbers, which is the first with a time
  and a level. Otherwise it's read as one microphone's, and the warning suggests a heading.
- A last column that's blank both in the heading and in that line is only a trailing separator, and
  tabs that just line up one level make no columns. A named column is a microphone, even if it never
  has a level. A line with the wrong number of columns is skipped and reported.
- A cell that's empty or isn't a level costs only its microphone a sample, and Logs counts those.
  Spaces can't mark an empty cell.
- Each column is read as it would be alone, except that some logs with decimal commas are only read
  rightly with several microphones, as the known limits say.
- A blank or repeated name becomes "Mic 2", by position, or "Mic 2 (2)" if an earlier column is
  called that. Names are only ever text: in the CSV and the copied table, one that could run as a
  formula gets a `'` before it.
- The microphones share one offset and one set of runs. The estimate and the charts against time use
  the energy mean of the levels that each line has, ticked or not, and a run's samples are the lines
  that have any level.
- **Proved:** Each microphone has the shared runs, verdicts and ticks, and its samples are picked
  from its own column as if that were alone. Laying the curves over each other changes none of their
  bands, and leaves none out. It's only tested that the page then makes its curve and peaks as it
  does for one microphone.
- An accepted run that a microphone missed altogether keeps its column in the CSV, which is then
  blank.
- **Proved:** In the **cabin average**, a run has a level in a band if, and only if, each microphone
  that's averaged has one there. That level is the energy mean of theirs, each weighing the same,
  and its count of samples is their sum. The runs then give the band's level and spread, as for one
  microphone. It's only tested that the microphones which are averaged are the ticked ones.
- Whatever is shown, the Curve stage names each microphone that lacks a run which another has.
- Each microphone starts ticked. An unticked one is left out of the Curve stage and its exports, and
  the picture names it. Changing the noise log or its unit resets the ticks and Show.
- **Show** has "All microphones", "Cabin average" and each ticked microphone. The first lays them
  over each other, without their spreads, and lists the ticked microphones' peaks. Peaks that stand
  out equally, to a millionth of a dB, go in the order of their columns. The others give one curve,
  as for one microphone. The headline names the first peak shown, and where it is.
- **Proved:** The last ticked microphone can't be unticked, and unticking the one that's shown goes
  back to all. Ticks and Show change nothing else that you've entered, and their controls call no
  function that sets an offset, a check, a setting or a choice of runs. It's only tested that the
  estimate and the verdicts are worked out without them.
- With all microphones shown and no curve kept, the CSV and the copied table put quotes round every
  cell of a row that has a level below zero.

### The kept curve

- **Keep as before** keeps the curve that's shown, or the cabin average for "All microphones". It's
  off, and says why, until that curve has a level and the offset is checked or set by hand. There's
  one kept curve at a time, and keeping the very same one again does nothing.
- **Proved:** Only **Keep as before**, **Forget before** and their Undo call the function that sets
  the kept curve. So nothing that you do to the drive changes it, nor does the drive's Undo, New
  drive or the example. Those three call no function that sets a log, a setting, an offset, a check,
  a choice of runs, a microphone's tick or Show. It's only tested that the drive's levels and peaks
  are worked out without it.
- **Proved:** What's kept of a microphone is the speed and level of every sample of each accepted
  run, and nothing else. The kept curve's bands have the width that's asked for, and start at
  multiples of it. It's only tested that it follows Band width, and has the levels that its own
  drive would have there.
- The chart and the picture draw it as one wide gray line, which breaks at its gaps, and stretch
  both axes to take it in. The readout gives its level, even in a band that only it reaches.
- The CSV and the copied table keep their rows, and end with before_db and change_db. The change is
  worked out before rounding.
- **Proved:** A change is now minus before, in bands that start at the same speed, and is missing
  only where either has no level.
- The old boom is the kept curve's most prominent peak, at the current Band width and Least peak.
  The stage and the picture say what has changed in that band, or that there are no samples there
  now.
- **Proved:** Given each side's microphones, a comparison is **like for like** if, and only if, they
  have exactly the same names in any order, or are as many where a side has no names. Otherwise it
  has no old boom and no change, but only those two lists.
- A cabin average of one microphone is that microphone. A log's only microphone has no name, and nor
  have those of a cabin average that an older page saved.
- If it isn't like for like, the stage and the picture warn, and name the microphones on each side,
  even if the kept curve has no boom. The gray line and change_db stay.
- If it was kept from the example, the stage and the picture say that it's made up.

### Undo

- Undo is offered when a log of yours is cleared, replaced or given another unit. It lasts up to ten
  seconds. It ends sooner if you enter another log, or if another such change offers its own Undo,
  which doesn't bring back what the first one lost.
- Typing in a log offers Undo when a keystroke drops an offset, a check, a choice of runs or a
  microphone's tick. It lasts ten seconds even if you type on, unless you replace a log. It brings
  those back, and Show too, with both logs as they were before that keystroke. It keeps your
  settings, so a check only returns for the same pulses per turn. If you do new work meanwhile and
  type over that, Undo brings back the new work.
- Replacing the kept curve or pressing **Forget before** offers Undo, for ten seconds or until you
  keep another.

### Saving, and large logs

- All that you've entered, chosen or kept outlasts a reload, but it doesn't outlast the tab. If the
  logs are too large for the browser to store, the page says so.
- The kept curve shares the browser's room with the logs. If they don't both fit, the one that was
  stored first stays, and the page says which a reload would lose.
- A log of 700,000 pulses takes two or three seconds to go through, and 75 runs of eight
  microphones, logged 50 times a second, take about one.

## The code

    stet test       # runs the tests, some of which need Chromium
    stet prove      # proves the claims
    stet release    # writes the site to site/dist

The code is in site/src. In pipeline/, each step is a plain function, with its claims.

- logs.stet reads what the two logs have in common. noise.stet has the noise log's two readers, for
  one microphone and for several, and columns.stet splits the latter's lines.
- pulses.stet mends the pulses, and losses.stet, teeth.stet and jumps.stet look for signs of a bad
  sensor.
- speed.stet takes the readings, over the whole turns that turns.stet counts. glimpses.stet takes
  the glimpses, from which slowdowns.stet finds the slowdowns and blind_spots.stet the trails.
- clocks.stet estimates the offset, sweeps.stet cuts out the sweeps, and runs.stet judges them.
- bands.stet, curve.stet and peaks.stet make one microphone's curve, and cabin.stet averages
  several.
- shown.stet is what the Curve stage shows, kept.stet is the kept curve, and subject.stet says whose
  either one is.

The rest is the page.

- project.stet is all that the person has entered, with the microphones' ticks in selection.stet.
  session.stet holds it, keeping.stet holds the kept curve apart from it, and saving.stet stores
  both.
- analysis.stet runs the pipeline, and chooses once what the Curve stage shows.
- warnings.stet has every warning, with its words and its places. One that you add to the Curve
  stage's lists goes in the picture too, unless it says otherwise. obstacles.stet has what can stop
  the pipeline, and wording.stet writes numbers and verdicts.
- stages/ has the views, chart/ the drawing, and exports/ the two file formats. example.stet makes
  up the example.
- The tests share helpers/. There page.tests works the page, and charts.tests reads its charts.
  rig.tests, drives.tests and drive_m.tests are the made-up recordings, of which the last has three
  microphones.

The page uses Stet's look, tabs, toasts, uploads, icons and data_table. It leaves these parts:

- **code_view's CodeField** was tried for the logs, and took over a second on the example's 12,000
  lines. They're plain text areas instead.
- **zoomable** would enlarge a chart's labels with its lines, so stages have close-up views instead.
- **tooltips** belong to an element, and the curve's readout follows the pointer within one.
- **combobox's MultiSelect** picks by typing, and hides what isn't picked. There are eight
  microphones at most, so they have plain boxes to tick, as the runs do.
- **dialog** isn't needed, since whatever replaces your logs or the kept curve offers Undo.
