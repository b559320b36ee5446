# Reviews

## 2027-01-09, of 3c1d370

I drove the page through throwaway page tests, some of them in Chromium. I tried logs in many
formats, uneven and gapped wheels, Undo after two changes, 300 random steps, and 829,400 pulses with
eight microphones. I kept curves with odd names and negative levels, reloaded, and banded them again:
they always matched. Of 24,000 drawn drives with lift-offs and missed and doubled pulses, one kept a
sample from a slowdown (see the last list).

Drives D, M and N are those of site/src/drives.tests and drive_m.tests. D booms at 1,825 rpm. The
offset is set to 2.5 s by hand wherever a boom is given.

### Bugs, worst first

1. **A wheel with missing teeth moves the boom, with no warning, if you enter the pulses that it gives.**
   - *Input:* drive D from a 60-2 wheel, timed to 1 µs, with Pulses per turn 58.
   - *Right:* 1,825 rpm, or a warning. The wheel gives 58 pulses a turn, none was lost, and the page
     says that uneven teeth cancel out. It didn't ask for 60, and nor did README.md. (60 gives 1,825,
     as an earlier ticket requires.)
   - *Seen:* "The cabin booms at 1,875 rpm", with a believable idle of 1,034 rpm and no warning on the
     Pulses, Speed or Curve stage. Pulses only says "4,848 missed pulses restored". A 36-1 wheel
     entered as 35 also gives 1,875, and a 12-1 entered as 11 gives 1,975. An extra tooth does the
     reverse: marks at 0°, 10°, 90°, 180° and 270°, entered as 5, give 1,475.
2. **Clearing one log and then the other loses the first for good.**
   - *Input:* drive M. Press Clear on the noise log, a second later on the pulse log, and then Undo.
   - *Right:* the noise log and the offset can still be brought back. README.md says that Undo "lasts
     ten seconds, or until you enter another log", and none was entered.
   - *Seen:* there's one Undo, which brings back only the pulse log. The same happens if the second
     press is New drive. Likewise, set the pulse log's unit to milliseconds and straight back: the
     offset and an unticked run are lost, and the only Undo goes back to milliseconds without them.
3. **One blank first level spoils a whole log that has tabs and decimal commas.**
   - *Input:* one microphone, as a German spreadsheet copies it: `Zeit⇥Pegel`, `0,025⇥`, `0,075⇥58,5`,
     and so on for the rest of drive D.
   - *Right:* that line is skipped, and 969 samples are read. That's what happens if the blank is on
     the second line, and the same log with two microphones also gives 969.
   - *Seen:* the blank line is read as a sample, all 969 good lines are reported as skipped, and
     there's no curve.
4. **Quoted decimal commas are read for two microphones, but not for one.**
   - *Input:* `time,A`, then drive D in lines like `"0,025","58,5"`, as a spreadsheet saves a CSV.
   - *Right:* 970 samples. The page says that decimal commas are fine, and a microphone's curve must be
     what its column alone gives. `time,A,B` with `"0,025","58,5","58,5"` gives 970.
   - *Seen:* every line is skipped, and "There's no sound yet".
5. **A preamble with just two numbers isn't skipped.**
   - *Input:* `Serial,Rate`, `2250,20`, `time,level`, and then drive D.
   - *Right:* 970 samples, since README.md says that "a lone line of numbers above one microphone's
     heading is only a preamble, and is skipped". It is, with one number or three.
   - *Seen:* "The time goes back on line 4", and the log is refused. `Kalibrierung` and `94,0` above a
     log with tabs and decimal commas leave one sample, and 971 lines skipped.
6. **A long caption runs off the picture.**
   - *Input:* keep the example as before. Enter 13 of drive D's runs and three that climb in 6 s, tick
     those three, and save the picture.
   - *Right:* the whole caption shows, since its end says that the gray line is made up.
   - *Seen:* in Chromium, it's cut off at "Before is made-up exampl".

### Gaps for the owner to decide

Each may be deliberate, and each could hurt a user.

- **A sensor that fails at high speed can pass a car that booms.** Take drive M's Driver, which booms
  at 4,150 rpm, and drop every pulse above 4,000 rpm. That's only three dropouts, under the limit of
  ten, so the Curve stage says "No boom stands out" with no warning.
- **A kept curve loses its warnings.** Keep drive M from 12 teeth timed to 1 ms, while the stage says
  "The pulse log may have cut runs short". After drive N is entered, neither the stage nor the picture
  says so, and both compare with it.
- **A lift-off inside a dropout isn't mentioned.** Drive A without its pulses from 7.4 to 8.1 s is
  "Comparable" and ticked. The Runs stage names a run with a blind spot, but not one with a dropout.
- **A stray pulse that stands in for a missed one isn't noticed.** With 0.5 pulses to a turn and 1.00 s
  of smoothing, one that came 5 ms early at the top of a lift-off (108 rpm in 0.55 s) let one of the
  lift-off's samples into the run.
- **Large logs and a kept curve don't both outlast a reload,** as README.md says. The page does warn.
- **Microphones named "before" and "change"** give a CSV with before_db and change_db twice each.
- **Typing the estimate's own figure doesn't set the offset by hand.** It stays unchecked.

## 2027-01-09, of b4ecf73

The code hasn't changed since the review above, so I looked elsewhere. I drove the released page in
Chromium, with its real clipboard, file picker and mouse. I tried sensor faults that last or that
depend on the speed, runs of unequal reach, booms near a run's top, slow and coarse meters, Unix times,
files that were cut short or doubled, other line ends, and German numbers in the fields. Drives are
named as above, with the offset set to 2.5 s by hand, and M's Band width is 100.

These held. With up to 20% of the pulses missed at random, or 10% strays, the boom stayed put, and at
30% the page warned. On varied drives of 10 to 150 runs, the estimate was within 0.06 s. An hour's
drive, and a log with 47,601 repairs, each opened in under 3 s.

### Bugs, worst first

1. **A tachometer that misses every other pulse at high speed halves the boom's speed, with no warning.**
   - *Input:* drive M, less every other pulse while the engine is at 3,000 rpm or more. A counter that
     needs 10 ms between pulses does that.
   - *Right:* 2,350 rpm at Rear and 4,150 at Driver, or a warning. SPEC.md has missed pulses mended,
     and README.md says that up to four in a row are restored. These are never two in a row, and no
     engine halves its speed from one pulse to the next.
   - *Seen:* "The cabin booms at 2,050 rpm, at Driver". Pulses says "No pulse needed mending", though
     1,653 of 4,850 are missing, and no stage warns. The three half-speed climbs are "Comparable" and
     averaged, and the three true ones are unticked as 98 to 100% "faster than the median". The only
     hints are "3 of 9 accepted" and a speed line that looks like gear changes. With drive D's boom
     moved to 4,125 rpm, and pulses missed only from 3,900 to 4,300, it's "No boom stands out".
2. **A boom that one run measured is called the average of three.**
   - *Input:* drive M, with "OVL" for Rear from 2,300 to 2,400 rpm in runs 2 and 3.
   - *Right:* the level there is from 1 run of 3, and how many runs saw a boom is what says whether to
     trust it.
   - *Seen:* "The average of 3 runs reaches 86.0 dB there". That's run 1's own level, and the peak table
     for all microphones has no count of runs. It's the same with one microphone: move drive D's boom
     to 4,625 rpm, and end runs 2 and 3 at 4,000. It says "The average of 3 runs reaches 85.7 dB there",
     above a table that says "1 of 3".
3. **A file whose lines end in a carriage return alone is ignored, with no word of why.**
   - *Input:* open drive D's logs, each under a heading, with CR for every line end, as in a
     spreadsheet's "CSV (Macintosh)".
   - *Right:* 970 samples and 4,850 pulses, or a warning. README.md says that a line which can't be read
     is reported. The same noise log gives 970 if it's pasted into an empty field.
   - *Seen:* both fields show the logs line by line, over "No samples yet" and "No pulses yet". Nothing
     is reported. Pasted into a field that has a log, it's added to that log instead of replacing it,
     and both are refused as "The time goes back on line 973".
4. **A peak of exactly the Least peak can be denied.**
   - *Input:* drive D's pulses, with 62.1 dB throughout, but 64.1 from 2,300 to 2,500 rpm.
   - *Right:* a boom, at the usual Least peak of 2.0 dB. Thirteen other such pairs, from 58.5 and 60.5
     to 77.7 and 79.7, give one in bands of 100 rpm, and this pair doesn't.
   - *Seen:* "nothing rises 2.0 dB above its surroundings". At a Least peak of 1.5, it "stands 2.0 dB
     above its surroundings".
5. **Unix times make the time axis unreadable.**
   - *Input:* drive D, with 1,800,000,000 s added to both logs, which their limits allow.
   - *Right:* labels that can be read.
   - *Seen:* they're printed over each other on the Runs stage in a window 1,280 pixels wide, and on
     the Clocks stage at 390.

Bug 5 of the review above also hits several microphones. `Serial,Rate` and `2250,20` above drive M's
heading leave one sample, with every line of the log reported as skipped.

### Gaps for the owner to decide

Each may be deliberate, and each could hurt a user. The page warns of none of them.

- **Raising Smoothing can pass a car that booms.** Move drive D's boom to 4,625 rpm. At 1.00 s the curve
  ends at 4,650, though the runs reach 5,500, and "No boom stands out". Neither the slider's hint nor
  the Curve stage says that smoothing trims the runs. At the usual smoothing, a 10 dB boom at 5,275
  is missed in the same way.
- **A click that slips one pixel replaces the offset,** with no Undo. On the Clocks chart of 30 of drive
  D's runs, that turned 2.50 s into 3.09, and the boom into 2,075 rpm. A slip also makes an unchecked
  estimate "set by hand", which ends its warning.
- **A look at the example resets Pulses per turn, and can make a fix seem to work.** Keep drive D, logged
  with 3 to a turn. Press New drive, Load the example and Use my own logs, and enter the same logs. The
  field is back at 2, and "where it boomed before, it's now 11.7 dB quieter".
- **A late bounce doubles the boom's speed.** Move drive D's boom to 4,125 rpm, and repeat every pulse
  3 ms later. Pulses removes 793 doubles, all three runs are accepted, and "The cabin booms at 8,225
  rpm". README.md says that later bounces count as teeth, but here the log changes from one to the other.
- **A meter that stamps whole seconds moves the boom.** Drive D, logged ten times a second with the
  fractions dropped, booms at 1,675 rpm. Repeated times get a warning in the pulse log, but not here.
- **A loud run that ends early makes a boom.** Give drive D 65 dB plus 0.0035 for each rpm, and no boom.
  Make run 2 louder by 5 dB, and end it at 4,000 rpm. "The cabin booms at 3,825 rpm", from "3 of 3" runs.
- **With an even number of runs, the median is the slower middle one.** Of two at 408 and 526 rpm/s, the
  second is "29% faster than the median", though each is within 13% of the rate halfway between them.
- **A row of units costs the microphones their names.** `s,dB,dB,dB` under drive M's heading makes them
  "dB", "Mic 2" and "Mic 3".
