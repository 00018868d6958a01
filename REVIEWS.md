# Reviews

Each review says what was seen then. Since mended: the first's bugs 1, 4, 6 and 7 and the first input
of its 5, and the second's bugs 1 to 5 and 8. README.md lists those that remain and can mislead.

## 2027-01-08, at f232472

I read all the rules and the page's controls, and drove the page in the test browser, partly in
Chromium. I tried some 40 shapes of paste, a short stretch slid along several logs, stretches that
meet moves, checks, door openings and look-alike settings, two tabs, full storage, a trial of one
reading, and a stretch from 1970 to 9999. The ticket's cases and the largest trial (80,640 readings)
pass in Chromium. I saw no panic, no lost save, and no proved rule broken.

Below, the range is 3 to 7 °C and the dial is at 3. Logs have a reading every five minutes from
2026-11-02 00:00, on the middle shelf unless it says otherwise. The *steady log* is TICKET.md's.

### Bugs, worst first

**1. Headings between spaces can slip by a column, so a cold shelf is recommended.**

    Time              Bottom  Top (°C)
    2026-11-02 00:00  3.8  5.8
    2026-11-02 00:05  3.6  5.6

- Input: a week of that. Top is the steady log, and Bottom is 2.0 less. She puts "Top" on the top
  shelf, and the other thermometer on the bottom.
- Right: the bottom shelf fell to 2.2 °C, so SPEC.md rules it out. The top shelf is best.
- Seen: Bottom's readings are named "Top", and Top's "Thermometer 1", with no warning. **The bottom
  shelf is recommended,** with a margin of 1.2 °C, and the top is "Too cold". Likewise,
  `Time  Top  Salad drawer` names them "Salad" and "drawer". README.md lists no such misreading.

**2. Leaving out half an hour adds cycles, and so gets a shelf recommended.**

- Input: a log to 2026-11-04 00:00, that minute included. It starts at 6.6, falls by 0.2 at each
  reading to 3.4, rises in the same steps and repeats, except that each 5.2 on the way up reads 4.3.
  She leaves out 05:00 to 05:30 on 3 November.
- Right: no recommendation. Without the stretch it has 16 cycles, and two days hold only 18 of its
  160-minute cycles. README.md says that a dip of under two fifths of the usual swing isn't a low
  point, and this one is 0.7 of 3.2 °C.
- Seen: **it's recommended, "Over 20 complete cycles".** Each cycle after the stretch counts as two.
  The same happens if she notes it as outside the fridge from 05:00 to 05:35 instead.

**3. A stretch can turn the fridge's own warming, hours later, into door openings.**

- Input: a week's log that starts at 6.5, falls by 0.5 at each reading to 3.5, rises in the same steps
  and repeats. At 22:00 on 8 November it goes on rising, in those steps, to 8.0 at 22:15. Then it falls
  in them to 3.5, and carries on. She leaves out 17:00 to 17:50 that day.
- Right: "Too warm", with a margin of −1.0 °C and no door opening, as it is without the stretch.
  Settling was over by 20:55, and README.md says that a door's rise is twice as steep as the fridge's.
- Seen: six door openings appear, 8.0 °C is excused, and **it's recommended, with a margin of
  0.5 °C.** If the stretch ends at 17:55, it's rightly too warm. Noting it as outside the fridge from
  17:00 to 17:55 gives the wrong answer too.

**4. Two exports with different headings are pooled if the second's times come later.**

- Input: `Time,Top` over the steady log plus 0.7 for 2 November. Under that, `Timestamp,Bottom` over
  the steady log for 3 to 8 November. She puts Top on the top shelf.
- Right: two thermometers, since README.md says that a new export begins at different headings.
  One day is too few cycles for the top shelf.
- Seen: one thermometer, "Top". The second headings are listed as a line with "no date and time", and
  nothing says that it may be mixed. After "Add the rest anyway", the top shelf is recommended on 123
  cycles, most of them the bottom's. `Time,1` and `Time,2` are pooled too, but `Time,Bottom` isn't.

**5. A "LO" can still be dropped.**

- Input: each of these, with ordinary readings on the other lines.
  1. `Invalid date,LO` as the first line under `Time,Middle`.
  2. `2026-11-02 09:05,LO C`, where the others read like `4.1 C`.
  3. `09:05 LO`, with no date, under `Date Time Middle`.
- Right: the paste is refused. README.md says that a "LO" counts even if the rest of its line can't be
  read. The first is refused on a later line, and so is `LO °C`.
- Seen: all three are added without it. In the first, no line is reported at all, and the thermometer
  is named "LO". The others go by "Add the rest anyway".

**6. With AM and PM, an export is mostly unread if its first thermometer stopped early.**

- Input: `Time,Red,Blue` over a week of lines like `11/2/2026 9:00 PM,4.1,5.0`. Red's cell is empty
  for the last two hours.
- Right: 1,992 readings for Red and 2,016 for Blue. A short paste like it is read with 24-hour times.
- Seen: Red isn't offered, and 1,992 good lines are reported as having "no date and time".

**7. A date in a logger's preamble can lose the headings.**

- Input: `Logger,RC-5`, `Start time,2026-11-02 09:00` and `No.,Time,Temp (°F)`, over lines like
  `1,2026-11-02 09:00,39.2`.
- Right: 4.0 °C. README.md says that a preamble is skipped, and it's read so without the second line.
- Seen: "No readings were found". With `Exported,2026-11-09 10:00` over `Sensor,Time,Temp`, sensors 1
  and 2 that take turns are offered as one thermometer, and their numbers as another.

### For the owner to decide

Each of these looks deliberate, or is a gap that README.md names, but could hurt someone.

- **A stretch with no reading in it hides three hours of warmth.** The steady log reads 15.0 from 10:00
  to 12:55 on 4 November, and is too warm. Leave out 09:56 to 09:59, and it's recommended with a margin
  of 1.2 °C. The advice doesn't say that anything was left out or excused.
- **Only some spellings look alike.** A shelf that read 2.0 at dial "4.5" is recommended at "4½", and
  one that did at "med" is recommended at "medium". The advice lists the cold one, but doesn't ask.
- **Defrosts are excused.** With 15.0 for 85 minutes twice a day, the margin is still 1.2 °C.
- **A wandering sensor has cycles.** One that drifts between 5.0 and 5.2 every two hours has 80, and
  is recommended.
- **Cold in a move's own minute** counts only against the new shelf. The shelf that it had just left
  is recommended, though the 2.0 can only have come from there.
- **Other ways of saying "too cold to read",** such as `LL.L`, can be skipped like any unread cell.
- **A stretch that starts half an hour into a door opening** makes a recommended shelf too warm, "with
  the door shut".
- **Editing a paste forgets the order of dates.** She picks "Month first" for 11/03/2026, and replaces
  a "LO" as she's asked to. The preview goes back to 11 March.
- **"Temp (deg F)" isn't read as Fahrenheit,** so 39.2 is 39.2 °C unless she picks °F.
- **Another logger's export is taken as "More readings from" one that's there,** with no question, if
  its times fall between that one's. The two are then pooled until she removes that thermometer.

## 2027-01-08, a second review, at 130e67c

I looked where the review above didn't, and haven't repeated what it found. I tried 35 more shapes
of paste, and 288 simulated fridges with the door shut, whose cycles, logging intervals and
resolutions differed. On the page, partly in Chromium, I tried sorting, the download in °F, a phone's
screen, Undo and two tabs around starting over, pasting over an unreadable save, and a fortnight of
readings every 10 seconds (120,960). I saw no panic, no lost save, and no proved rule broken.

The range, the dial, the logs' times and the *steady log* are as above.

### Bugs, worst first

**1. An export above one with another separator can vanish, cold and all, with nothing reported.**

- Input: `Sensor⇥Time⇥Temp`, with tabs, over lines like `Red⇥2026-11-02 00:00⇥5.8`. That's the steady
  log for 2 November, but it reads 2.0 at 12:00. Under it is `Sensor,Time,Temp`, with commas, over
  Red's steady log for 3 to 8 November.
- Right: the shelf is too cold, or else the 288 lines are reported. README.md says that exports can be
  pasted one under another, and that lines that can't be read are reported.
- Seen: 1,728 readings are added, no line is reported, and **the shelf is recommended,** with a margin
  of 1.2 °C. The same happens if the first export's lines are like `Nov 2 2026 12:00⇥2.0`.

**2. A thermometer with its own column of times is given another's times.**

    Time,Top,Time,Bottom
    2026-11-02 00:00,6.5,2026-11-03 00:00,5.8
    2026-11-02 00:05,6.3,2026-11-03 00:05,5.6

- Input: a week of that, as when two exports are put side by side in a spreadsheet. Top is the steady
  log plus 0.7. Bottom is the steady log begun a day later, but reads 2.0 at 12:00 on 5 November. Each
  is on the shelf of its name, and she notes that the dial was turned to 4 at 00:00 on 5 November.
- Right: the bottom shelf fell below the limit at dial 4, so SPEC.md rules it out there. README.md
  says that times are taken as they're written.
- Seen: Bottom's readings all move a day earlier, so a day of dial 4 is pooled with dial 3. **The
  bottom shelf at dial 4 is recommended,** with a margin of 1.2 °C, and is "Too cold" at dial 3. The
  preview has no warning, only the moved dates and "Not read as temperatures: Time".

**3. Headings slip by a column between commas too, so a cold shelf is recommended.**

- Input: `Date,Time,Bottom,Top` over lines like `2026-11-02 00:00,3.8,5.8`. Top is the steady log, and
  Bottom is 2.0 less. She puts "Bottom" on the bottom shelf, and the other on the top.
- Right: the bottom shelf fell to 2.2 °C, and the top is best. Or else the mismatch is reported.
- Seen: Bottom's readings are named "Time", and Top's "Bottom", with no warning. **The bottom shelf is
  recommended,** and the top is "Too cold".
- They slip the other way if the time has a comma in it, as in `02/11/2026, 00:00`. Under
  `Time,Bottom,Top,Notes`, with no notes, Bottom's readings are named "Top". Under `Time,Top,Bottom`,
  all 2,016 lines have "more values than headings". Under `Time,Red (°F)`, 39.56 is read as °C.

**4. With a half-degree logger and slow cycles, the fridge's own warming is taken for the door.**

- Input: a week of six-hour cycles, which hold each of these for half an hour: 5.0, 5.5, 6.0, 6.5, 7.0,
  7.0, 7.0, 7.0, 6.5, 6.0, 5.5, 5.0. From 02:30 to 03:25 on 4 November it reads 7.5. There are no
  notes or stretches.
- Right: "Too warm", with no door opening. That step is just like the fridge's other steps, and
  README.md says that a door's rise is twice as steep.
- Seen: one door opening, 7.5 °C is excused, and **it's recommended,** with a margin of 0.0 °C.
- With 5.0, 5.5, 6.0, 6.5, 7.0, 7.0, 6.5, 6.0, 5.5, 5.0, 4.5, 4.5, every peak is a door opening: there
  are 28, and no cycles. At least 22 of the simulated fridges had false door openings too.

**5. A cold reading on one odd line is lost.**

- Input: the steady log, with one of these for 12:00 on 2 November.
  1. `2026-11-02 12:00.2.5`, with a full stop typed for the comma, under `Time,Red`.
  2. `Cold,2026-11-02 12:00,2.0`, under `Alarm,Time,Red`, where the other lines' first cell is empty.
- Right: the first is reported, as README.md says. The second is a good line, so the shelf is too cold.
- Seen: the first is dropped with nothing reported. The second is said to have "no date and time", and
  goes by "Add the rest anyway". **Both are recommended,** with a margin of 1.2 °C.

**6. Cycles that README.md calls complete aren't counted, so a good shelf gets no recommendation.**

Each time, the advice is "Keep logging, with a reading every five minutes or less", which she has.

- A week that rises from 4.2 to 5.6 by 0.2 at each reading, drops back to 4.2 and repeats. Right: over
  240 cycles of 40 minutes. Seen: **0 cycles.** If it rises to 5.8 instead, it has 218.
- After settling, three cycles of 40 minutes and one of 160, six times over, each rising and falling
  evenly between 4.2 and 5.8. Right: 24, since README.md says that cycles needn't be regular. Seen: 18.
- The steady log, which has 123 cycles, and then two more days of 4.2, 5.0, 5.8, 5.0, repeated. Right:
  those 123 at least. Seen: 0.

**7. "eco 4 °C" and "eco 4" are two settings, and don't even look alike.**

- Input: the steady log with 2.0 at 12:00 on 2 November. The dial starts at "eco 4 °C", and she notes
  it as "eco 4" from 4 November.
- Right: too cold. README.md says that settings are the same if they differ only in a degree sign with
  the usual scale, and "4 °C eco" is indeed read as "4 eco".
- Seen: it's recommended at "eco 4". The advice lists the cold one, but doesn't say that they're alike.

**8. A line of units replaces the headings above it.**

- Input: `Time,Sensor,Temp` and then `,,°C`, over a week in which sensors 1 and 2 read a minute apart.
  One has the steady log plus 0.7, and the other has it less 0.5.
- Right: two thermometers, "1" and "2". README.md says that the headings have a word over the times.
- Seen: both sensors are offered as one thermometer of 4,032 readings, with no warning that it's mixed,
  and their numbers as another. Under `Time,Top,Dew point` and `,°C,°C`, the dew point is offered as a
  thermometer, and neither has a name.

**9. Four more ordinary pastes can't be used until she edits them.**

| Input | Right | Seen |
|-|-|-|
| `Serial No.,Time,Temp`, where that column numbers a fortnight's rows | One thermometer | 4,032 thermometers, each wanting a shelf |
| `Date Time Red` over the steady log, between spaces, with ` door` after one reading | 2,016 readings, or that line reported | That line alone is read, and the other 2,015 are reported |
| `Time,T° fridge` over readings such as 4.2 | 4.2 °C | Read as °F, so −15.45 °C |
| `2026-11-02 09:00:00 UTC,4.0`, or with ` +0100` | Read, since README.md says that zones are ignored | "No readings were found" |

### For the owner to decide

- **A column headed "RH" turns off the warning about mixed thermometers,** since it counts as a second
  column of temperatures. Under `Time,Tag,Temp,RH`, a day tagged "top" and six tagged "bottom" are one
  thermometer, and the top shelf is recommended on 123 cycles.
- **A "Shelf" column that's filled in only when the shelf changes isn't read,** so those shelves are
  offered as one thermometer, with no warning that it's mixed.
- **A cell of "--" is skipped and never reported,** though a logger may write it when it's out of range.
- **Opening a second file replaces the first, but keeps its name and shelf** if their headings match.
  She may think that she's adding both, and put the bottom's readings on the top shelf.
- **An erased trial's note can reach the next trial,** whose readings then go under the wrong setting.
  It takes an Undo that's still showing after she has started over and pasted, or two tabs that each
  remove one of the last two thermometers.
