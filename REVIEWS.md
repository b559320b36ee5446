# Reviews

## 2027-01-09, of 3c1d370

I drove the page through throwaway page tests, some of them in Chromium. I tried logs in many
formats, uneven and gapped wheels, Undo after two changes, 300 random steps, and 829,400 pulses with
eight microphones. I kept curves with odd names and negative levels, reloaded, and banded them again:
they always matched. Of 24,000 drawn drives with lift-offs and missed and doubled pulses, one kept a
sample from a slowdown (see the last list).

Drives D, M and N are those of site/src/drives.tests and drive_m.tests. D booms at 1,825 rpm. The
offset is set to 2.5 s by hand wherever a boom is given.

### Bugs, worst first

1. **A wheel with missing teeth moves the boom, with no warning, if you enter the pulses that it gives.**
   - *Input:* drive D from a 60-2 wheel, timed to 1 µs, with Pulses per turn 58.
   - *Right:* 1,825 rpm, or a warning. The wheel gives 58 pulses a turn, none was lost, and the page
     says that uneven teeth cancel out. It didn't ask for 60, and nor did README.md. (60 gives 1,825,
     as an earlier ticket requires.)
   - *Seen:* "The cabin booms at 1,875 rpm", with a believable idle of 1,034 rpm and no warning on the
     Pulses, Speed or Curve stage. Pulses only says "4,848 missed pulses restored". A 36-1 wheel
     entered as 35 also gives 1,875, and a 12-1 entered as 11 gives 1,975. An extra tooth does the
     reverse: marks at 0°, 10°, 90°, 180° and 270°, entered as 5, give 1,475.
2. **Clearing one log and then the other loses the first for good.**
   - *Input:* drive M. Press Clear on the noise log, a second later on the pulse log, and then Undo.
   - *Right:* the noise log and the offset can still be brought back. README.md says that Undo "lasts
     ten seconds, or until you enter another log", and none was entered.
   - *Seen:* there's one Undo, which brings back only the pulse log. The same happens if the second
     press is New drive. Likewise, set the pulse log's unit to milliseconds and straight back: the
     offset and an unticked run are lost, and the only Undo goes back to milliseconds without them.
3. **One blank first level spoils a whole log that has tabs and decimal commas.**
   - *Input:* one microphone, as a German spreadsheet copies it: `Zeit⇥Pegel`, `0,025⇥`, `0,075⇥58,5`,
     and so on for the rest of drive D.
   - *Right:* that line is skipped, and 969 samples are read. That's what happens if the blank is on
     the second line, and the same log with two microphones also gives 969.
   - *Seen:* the blank line is read as a sample, all 969 good lines are reported as skipped, and
     there's no curve.
4. **Quoted decimal commas are read for two microphones, but not for one.**
   - *Input:* `time,A`, then drive D in lines like `"0,025","58,5"`, as a spreadsheet saves a CSV.
   - *Right:* 970 samples. The page says that decimal commas are fine, and a microphone's curve must be
     what its column alone gives. `time,A,B` with `"0,025","58,5","58,5"` gives 970.
   - *Seen:* every line is skipped, and "There's no sound yet".
5. **A preamble with just two numbers isn't skipped.**
   - *Input:* `Serial,Rate`, `2250,20`, `time,level`, and then drive D.
   - *Right:* 970 samples, since README.md says that "a lone line of numbers above one microphone's
     heading is only a preamble, and is skipped". It is, with one number or three.
   - *Seen:* "The time goes back on line 4", and the log is refused. `Kalibrierung` and `94,0` above a
     log with tabs and decimal commas leave one sample, and 971 lines skipped.
6. **A long caption runs off the picture.**
   - *Input:* keep the example as before. Enter 13 of drive D's runs and three that climb in 6 s, tick
     those three, and save the picture.
   - *Right:* the whole caption shows, since its end says that the gray line is made up.
   - *Seen:* in Chromium, it's cut off at "Before is made-up exampl".

### Gaps for the owner to decide

Each may be deliberate, and each could hurt a user.

- **A sensor that fails at high speed can pass a car that booms.** Take drive M's Driver, which booms
  at 4,150 rpm, and drop every pulse above 4,000 rpm. That's only three dropouts, under the limit of
  ten, so the Curve stage says "No boom stands out" with no warning.
- **A kept curve loses its warnings.** Keep drive M from 12 teeth timed to 1 ms, while the stage says
  "The pulse log may have cut runs short". After drive N is entered, neither the stage nor the picture
  says so, and both compare with it.
- **A lift-off inside a dropout isn't mentioned.** Drive A without its pulses from 7.4 to 8.1 s is
  "Comparable" and ticked. The Runs stage names a run with a blind spot, but not one with a dropout.
- **A stray pulse that stands in for a missed one isn't noticed.** With 0.5 pulses to a turn and 1.00 s
  of smoothing, one that came 5 ms early at the top of a lift-off (108 rpm in 0.55 s) let one of the
  lift-off's samples into the run.
- **Large logs and a kept curve don't both outlast a reload,** as README.md says. The page does warn.
- **Microphones named "before" and "change"** give a CSV with before_db and change_db twice each.
- **Typing the estimate's own figure doesn't set the offset by hand.** It stays unchecked.
