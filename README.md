# Hibernation Fridge Trial

Some tortoise owners hibernate their pet in a fridge, and test the fridge empty first. This web page
is for that test. You paste about two weeks of readings from a few thermometers, and it splits them
into cooling cycles and door openings. It then shows which shelf, at which dial setting, keeps the
most margin inside the range that your vet advised. It doesn't replace your vet.

The page has no server, so your readings stay in your browser. It's written in Stet, whose pages are
experimental, and it has been tried only in Chromium.

## An example

Run `stet run` and open the address that it prints. The page starts with a made-up sample, for which
it recommends "Middle shelf at dial 3". Click "Paste readings", and paste these lines.

```
Time,Red,Blue
2026-11-02 09:00,5.8,4.1
2026-11-02 10:00,5.2,3.4
2026-11-02 11:00,4.6,2.8
2026-11-02 12:00,5.1,3.3
2026-11-02 13:00,5.7,3.9
```

1. Under "Where it started", choose "Top shelf" for Red and "Bottom shelf" for Blue.
2. Type 3 under "Dial at the start", and click "Add these readings".
3. The page asks for your vet's range. Type 3 as the lower limit and 7 as the upper, and click "Use
   this range".

The page then says:

> **No shelf has passed the trial**
>
> Too few complete cycles: the nearest is the top shelf at dial 3, with 0 of the 20 needed. Keep
> logging, with a reading every five minutes or less.
>
> Fell below 3.0 °C: the bottom shelf at dial 3.

Blue's one reading of 2.8 °C rules the bottom shelf out at this setting. The top shelf has a margin
of 1.3 °C so far, but five readings show no cycles. Click "Start over" and then "Erase" to clear the
example before you paste your own readings.

## Running a trial

1. Put your thermometers in the empty fridge, and log a reading every five minutes or less. Write
   down when you move one or turn the dial.
2. Paste the readings, or open a logger's export, and say where each thermometer started. Check the
   names, dates and temperatures in the preview, since some pastes are misread.
3. Note each move and each turn of the dial. The page knows only of those that you note. If a power
   cut or cleaning spoiled some readings, leave out that stretch.
4. Enter your vet's range. The sample's range is never used for your readings.
5. Check each thermometer, in ice water or beside another, so that its readings are corrected.
6. Zoom through the timeline, compare the typical cycles, and download the table for your vet. On
   the timeline, Shift and the arrow keys step from reading to reading.

## The five rules that must always hold

1. Readings from different dial settings or shelves are never pooled.
2. A shelf that fell below the lower limit even once at a setting is never recommended at that
   setting, or at one that looks like it. That goes for a reading as logged, and as corrected, even
   if it's left out.
3. Too few complete cycles means no recommendation.
4. A check never alters the logged readings. With every check removed, all the figures are as they
   were.
5. Leaving out never deletes or alters a reading. With every stretch removed, all the figures are as
   they were.

## The other rules, and what can mislead you

Each subject has its rules, and then any ways in which it can still mislead you.

### Pasting readings

A line needs a date, a time and one or more temperatures. Lines and columns that can't be read are
reported before anything is added, and no line that has a reading is dropped without being reported.
A reading keeps its own column's name and its own time, or else the paste is refused, with the
reason. The tables in this section give the limits of those promises.

#### Headings

- The headings are the last line above the readings that has as many cells as they do, and a word
  over the times. A line of units under them adds to them. "Time" may head a date and a time in two
  cells, and "Date" and "Time" may head one cell that has both.
- A logger's preamble, above the headings, is skipped. A line there is reported if it has a
  temperature with a date or a time, whatever its separator. So is any line that has a figure after
  such a line, or after other headings.
- Headings that can't be matched to the columns for certain are refused. The page knows the usual
  words for a date and a time, in English and some other languages. Under any other word, each
  column needs just one heading, though "Notes" may be left over.
- Between spaces, each heading has to be one word, with its unit, unless two spaces set them apart.
  So `Time Top Salad drawer` is refused.

| What can mislead you | The way round |
|-|-|
| Between single spaces, `Temp C` counts as two headings, so the paste is refused. | Write `Temp °C`. |
| Wrong headings are accepted if there are as many as columns, so `Time Salad drawer` names two thermometers "Salad" and "drawer". | Give each column its own heading, between commas. |
| Between spaces, headings with no known word for the time and three or more words to spare are taken for a title, so the thermometers have no names. | Head the times "Time". |
| Between spaces, a remark such as `door` after one reading makes that the only line that's read. The rest are reported. | Delete the remark. |

#### Several exports in one paste

- Exports can be pasted one under another. A new one begins at different headings, or at an undated
  line after which the times turn back. A paste has one separator and one place for its times, so
  paste an export that's laid out another way by itself.
- Exports can be side by side. Where a further column of times comes after some temperatures, those
  that follow it go by it. Either export may be the shorter, and a reading whose own time is missing
  is reported. Between spaces, a line that lacks one export is reported whole.
- A layout that doesn't show which times are whose is refused, unless the times are the same.
  Examples are `Time,Time,Top,Bottom`, `Top,Time,Bottom,Time`, and one in which only some of the
  exports have a "Sensor" column. A second time that's headed as something else, such as "Uploaded"
  or "Local time", is left unread if no temperatures of its own follow it.

| What can mislead you | The way round |
|-|-|
| While the times carry on, new headings with no word that the page knows, such as `Amser,Blue`, are reported as a remark, and the exports are pooled. | Head the times "Time". |
| An export with no headings and nothing like a date or a time is skipped as a preamble if it's above another. | Paste each by itself. |
| A second file replaces the first in the dialog, and may keep its name and shelf. | Add each file before you open the next. |

#### Which thermometer a reading is from

Each thermometer may have its own column, or a column such as "Sensor" may name one on each line. A
thermometer that looks like a mix of several is refused until you confirm that it's just one, or
leave it out. Changing the text clears the confirmation.

It looks mixed if many of its readings cover the same times. It also does if its export has one
column of temperatures, and an unread column with two or more different words that are each on two
or more lines. If that column names the thermometers, head it "Sensor". Figures such as "101" or
"60%" aren't words, so head a column of numbered thermometers that way too.

| What can mislead you | The way round |
|-|-|
| Under `Top,Time,Celsius(°C)`, a column of row numbers is offered as a thermometer named "Top". | Choose "Leave this one out" for it, or head that column "No.". |
| Row numbers under "Serial No." give a thermometer for each row. | Head that column "No.". |
| In lines like `2026-11-02 09:00 Top 5.8 Bottom 4.8`, both thermometers are named "Top". | Rename the second "Bottom" in the dialog. |
| Whole degrees under "Probe", beside another column of temperatures, are taken for the names of thermometers. | Head it "Probe °C" or "Probe °F". |
| A name such as "1c" or "2F" is taken for a temperature, so its column names nothing. | Put a letter first, as in "S1c". |
| There's no warning of a mix if an "RH" column is beside one of tags, or a "Shelf" column is filled in only when it changes. | Head the names "Sensor", and give one on each line. |
| "More readings from" takes another logger's readings if their times differ, and pools the two. | Add another logger as a new thermometer. |

#### Dates and times

- Times are taken as they're written, and time zones are ignored, so write your notes by the
  loggers' clock. Two readings that differ are both kept, even if they have the same time.
- A date such as 11/03 is read so that the paste covers the least time. If it's all one day, it's
  read so that it's nearest to your last reading. You can change the order before you add it.

| What can mislead you | The way round |
|-|-|
| A date as YY-MM-DD, such as 26-11-02, is read as 26 November 2002. | Write the year in full. |
| A time with a zone after a space, such as `09:00:00 UTC` or `09:00:00 +0100`, isn't read, so no readings are found. | Delete the zone. |
| Exports with the day first and the month first are all read in one order. | Paste each by itself. |
| Editing a paste forgets the order that you chose. | Choose it last. |

#### °C and °F

A reading's scale comes from its own cell, if that gives one. Next it comes from a C, F, °C or °F on
its line in a column headed Unit, Units or Scale, then from its heading, and last from your choice
in the dialog. If there are several columns of units, each goes with the temperatures beside it.

| What can mislead you | The way round |
|-|-|
| "Temp F" is read as Fahrenheit, even if F is the thermometer's letter. | Head it "Logger F". |
| "T° fridge" is read as Fahrenheit, and "Temp (deg F)" goes by your choice in the dialog. | Head it "Fridge °C" or "Fridge °F". |
| A column of units with no heading is read as names, or not at all. | Add a line of headings, with "Unit" over it. |

#### Readings that were too cold to measure

A paste is refused while a thermometer that you're adding has a cell that says LO or LOW, in any
capitals, or begins with "<". Replace it with a number, or delete it if it's a glitch. Other unread
cells can be skipped.

A "LO" counts even if the rest of its line can't be read. It goes by the column that it's in, and if
the line has lost its thermometer's name, it counts against all those in that column. A column that
says "LO" on most lines, and nothing else, is listed as a thermometer, which you can leave out.

| What can mislead you | The way round |
|-|-|
| "LO C" and "LL.L" are only reported, so you can skip them. So is a "LO" on a line that's laid out another way, such as `09:05 LO` between spaces. | Replace it with a number below your range. |
| "--" is taken for a blank, and isn't reported. | If it means too cold, do the same. |

### Moves, turns and settling

A note applies from its very minute. The first 3 hours of readings after the start, a move, a turn
or a stretch are settling. That's so even if the change was undone before the next reading, or the
stretch holds no reading. Settling gives no cycles, and is excused from the upper limit alone.

| What can mislead you | The way round |
|-|-|
| Cold in the very minute of a move or a turn counts only against the new shelf or setting. | Note the change a minute after that reading. |
| Settling after a stretch is excused any warmth. If the stretch holds no reading, the advice doesn't even mention it. | Look at those 3 hours on the timeline. |
| Undo after starting over, or a second tab, can bring an old note into a new trial. | Use one tab, and read the notes after you start over. |

### Dial settings

- Two settings are the same if they differ only in capitals, extra spaces, the word "dial", how a
  lone number is written, or a degree sign with the scale that a fridge would use. That's °C under
  20, and °F from there up. So "4,0" and "4 °C" are 4, but "4 °F", "4 °C eco", "4C" and "four" are
  each another setting.
- A setting is shown in small letters, apart from °C and °F, and "4 F" is the same as "4 °F".
- Some settings look alike, as "4C" and "four" do with "4". Each keeps its own figures, and the
  advice has a warning. A shelf that was too cold at any of them is ruled out at the others,
  whichever came first, and its rows name that setting. If they really differ, rename one.

| What can mislead you | The way round |
|-|-|
| "eco 4 °C" and "eco 4", "4.5" and "4½", or "med" and "medium" don't look alike, so cold at one doesn't rule out the other. | Write a setting the same way each time that you go back to it. |

### Cycles

- A shelf needs 20 complete cycles at a setting. So a fridge or a probe that's so steady that it
  shows no cycles gets no recommendation.
- A complete cycle runs from one low point to the next, with no gap or door opening. It has at least
  six readings, swings by at least 0.2 °C, and lasts from 10 minutes to 8 hours. A dip of under two
  fifths of the fridge's usual swing isn't a low point.
- A gap is over 2.5 times the usual time between readings, and over 5 minutes. Each thermometer's
  cycles are judged by its own gaps, and by the door openings that it saw itself.
- Cycles needn't be regular, since a real fridge may be uneven.

| What can mislead you | The way round |
|-|-|
| A sensor that wanders slowly by 0.2 °C can show cycles that the fridge never had, and they count. | Distrust cycles of only 0.2 °C. |
| A stretch, or a spell outside the fridge, can make each later cycle count as two. | See that the timeline marks one cycle for each swing, and log well over 20. |
| Cycles that cool in one reading, or differ a lot in length, may not be counted. A long spell of very short ones can wipe out the whole count. The advice then only says to keep logging. | Log every minute, or go by the table's coldest and warmest with your vet. |

### The door

- A door opening is a rise of at least 0.5 °C that's twice as steep as the fridge's own, goes above
  its recent high, and is over in 90 minutes. A rise across a gap is only as steep as its average. A
  sharp rise in the last 20 minutes before a move, a turn or a stretch is taken for the door too.
- An opening lasts from the reading before the rise to the first that's back to normal. It spoils a
  cycle, whether or not it's excused.
- Up to 3 hours of openings a day are excused, from the upper limit alone. The openings that one
  thermometer saw on one shelf at one setting are added up by the calendar day on which each starts,
  apart from any part that came while it was settling. If that's over 3 hours, none of that day's is
  excused, so their readings count toward the warmest and the margin. A shelf that's too warm for
  this reason says so in its row, with the first day on which such an opening passed the upper
  limit.
- A rise by one step of a logger that reads in half or whole degrees is never the door. A logger is
  taken to read so if nine in ten of its changes, during one stay on a shelf, land on a half or
  whole degree, in °C or °F. One that's been converted and rounded isn't.

| What can mislead you | The way round |
|-|-|
| A defrost looks like the door, so defrosts that add up to 3 hours a day or less are excused. | Step through the door openings, and distrust any that you didn't make. |
| A stretch, or a spell outside the fridge, can make the fridge's own quick warming pass for the door, hours later. | Do the same. |
| With a half- or whole-degree logger, a real opening that rises only a step in five minutes isn't excused, so it counts toward the warmest. | Click the warmest in the table, and see whether the door was open then. |
| A stretch that starts well into an opening can make a shelf too warm. | Start it before the door was opened. |

### Leaving out a stretch

- A stretch runs from one minute to another, or the same one, and includes both whole. It covers
  every thermometer, and readings that are pasted later. Stretches may overlap, and one that's given
  twice is kept once.
- Each is saved with the trial, is listed among the notes by its start, and is removed as a note is,
  with Undo.
- Its readings don't count toward a shelf's figures, the door openings or the typical cycles, and no
  cycle that overlaps it counts. Moves and turns that are noted within it still apply.
- A shelf whose readings at a setting are all left out keeps its row, with no temperatures and no
  cycles. A thermometer is still named as one of a shelf's if its readings there are all left out.
- The timeline draws left-out readings in grey. The advice says how many there are, including those
  from outside the fridge, which have no row. The download's last column gives each row's number.

A stretch can also upset the settling, the cycles and the door openings, as their tables say.

### Checks and corrections

A thermometer can have one check, which is saved with the trial. To change it, remove it, which
takes a yes. Its correction is added to all of its readings, including those that are pasted later.
Cycles and door openings are found in the logged readings, so they stay as they were. A correction
is shown rounded down to a hundredth of a degree, as readings are, and the download gives each row's
thermometers with their corrections.

- In ice water, the correction is the freezing point minus what it read. A reading that's more than
  2 °C from freezing is refused.
- For a side-by-side check, your notes must have both thermometers in one place inside the fridge,
  at one setting, from the first time to the last. So two that were moved together are refused.
- That check uses all the readings in that time that have settled and aren't left out, even with the
  door open. Each of this one's is paired with the other's nearest, if that's within 5 minutes. A
  tie goes to the earlier, and of two for one time, the colder is used. It takes 24 pairs that span
  3 hours.
- The difference is the mean of the other's minus this one's, as logged, to the nearest 0.1 °C, with
  a half going to the lower number. One that's over 2 °C either way is refused. It's worked out
  once, so later notes, stretches and pastes don't change it.
- The correction is then that difference, plus the other's ice-water correction whenever it has one.
  If the other is removed, the correction stays as it was. There are no chains, so the other can't
  have a side-by-side check of its own, or be given one.
- A thermometer traces to ice water if it was checked there, or beside one that was. Otherwise it
  traces to the one that it lay beside, or with no check, to itself. Removing the other doesn't
  change what it traces to, and a new thermometer with the removed one's name has nothing to do with
  it.
- A recommendation names any of its thermometers that doesn't trace to ice water. A lead of under
  0.3 °C comes with advice to compare thermometers, unless all those on both shelves trace to ice
  water, or to one thermometer. So one thermometer that was on both shelves needs no comparing.

### Cold

- By rule 2, no correction or stretch clears a shelf of cold. A sign may be mistyped, and a stretch
  around a power cut could hide the cold as the fridge starts up again. If the thermometer wasn't on
  its shelf at the time, note it as moved outside the fridge.
- A shelf reads "Too cold" if a corrected reading that isn't left out is below the lower limit, and
  its row gives the number of those. It reads "Ruled out" if it was too cold only as logged or only
  in a stretch, even if it's also too warm, since cold is the greater danger.
- Either way it keeps its figures, which are of the corrected readings that aren't left out. Its row
  adds the cold that they don't show, and so do its rows at look-alike settings. That's its coldest
  logged reading, if that's too cold and colder than the figures, and its coldest left-out one, if
  that's too cold.
- There's no grace period, so turning up from a setting that was too cold can rule a shelf out at
  the new one too. The table says "All while settling" if all of a shelf's cold readings were taken
  then. That, and the marks on the timeline, cover readings that are too cold as logged or as
  corrected.

### The range and the margin

A reading that's exactly at a limit is in range. A shelf that passed the upper limit isn't
recommended, unless that was while settling or during an excused door opening. The margin is the
room to the nearer limit, and both it and the upper limit go by corrected readings alone. The shelf
with the most margin is recommended, and a tie goes to the one that stayed further from the lower
limit.

## What's proved, and what's only tested

A test tries some inputs. A proof covers every input, for the calls that finish without a panic,
which is a stop on an internal error. The names in brackets say where the proofs are.

### Four jobs are only tested

The advice depends on all four, and the first two have the faults above.

- **Reading a paste is only tested.** That covers its times, temperatures and names, which
  thermometer each reading belongs to, and whether it has a "LO" or looks mixed. The proofs start
  from the readings as they were read.
- **So is finding cycles and door openings.** It isn't proved that a cycle that's counted is a real
  one, or that warmth that's excused came from the door.
- **So is when settling begins.** It isn't proved that it begins only at the start, or after a move,
  a turn or a stretch. Warmth is excused while settling, with no daily limit.
- **So is the page itself.** That covers what the controls pass to the proved code, and all that's
  shown or downloaded.

### What's proved about what you enter

- **Adding a paste loses no reading** (`intake`, `trial`). Each thermometer then has the readings
  that it had, those that were given for it, and no others. A new one starts where you said, and the
  notes, stretches, checks and range stay as they were. That a good paste isn't refused is only
  tested.
- **A thermometer in which a "LO" was found is never added** (`intake`). Nor is one that looks
  mixed, unless you confirm it. That changing the text clears the confirmation is only tested.
- **No note is lost** (`history`, `notes`). A note is added unless its thermometer is gone, the same
  thing already has a note for that time, or it's a stretch that ends before it starts. Adding or
  removing one changes no other note and no reading, and the diary's list has them all, in order.
- **Removing a thermometer, or changing where it started,** leaves the others and their corrections
  as they were (`notes`, `trial`).
- **Readings are in order of time, and thermometers have different names** (`trial`).
- **Removing a thermometer or a check, or starting over, takes a yes** (`app`). This rests on Stet's
  experimental model of pages.

### What's proved about checks and stretches

- **No check or stretch alters the logged readings** (`trial`, `checks`, `notes`). Adding or
  removing one changes nothing else that you entered, and a check that's refused changes nothing.
  That all the figures are as they were, once they're all removed, is only tested.
- **No correction changes a cycle or a door opening** (`stints`). They're found in the logged
  readings.
- **A correction follows from its check** (`checks`). With no check, it's zero. An ice reading is
  accepted just when it's within 2 °C of freezing, and its correction brings it to freezing. A
  side-by-side correction is the difference plus the other's ice-water correction, and there are no
  chains. What a thermometer traces to, and that a good check is then added to the trial, are only
  tested.
- **Two thermometers are compared only if they lay together** (`side_by_side_check`). The notes must
  have both in one place in the fridge, at one setting, throughout. A reading is paired just when
  the other's nearest is within 5 minutes. Pairs are accepted just when there are 24 over 3 hours,
  and their mean, rounded as above, is within 2 °C. That the check pairs the right readings, and
  skips those that are settling or left out, is only tested.
- **A reading is left out just when its minute is in a stretch,** counting both ends (`stretches`,
  `stints`).
- **A left-out reading is never a shelf's coldest or warmest, or a door opening** (`findings`,
  `stints`, `verdict`). The warmest is never from the 3 hours after a stretch either, and no cycle
  of a shelf that can be recommended overlaps a stretch or those 3 hours. But a stretch can change
  which cycles and door openings are found in the other readings. The typical cycle, the number of
  cold readings and the advice's number of left-out readings are only tested.

### What's proved about the advice

- **Shelves and settings are never pooled** (`history`, `stints`, `findings`). Each reading is filed
  under the shelf and setting that the notes give for its time, and none is lost. A shelf's figures
  at a setting are worked out from those readings alone. Telling typed settings apart is only
  tested, and so is the line that pairs a reading's shelf with its setting (`Trial.spot_of`).
- **A cold shelf is never recommended** (`verdict.advice_is_safe`). If a shelf can be recommended at
  a setting, none of its readings at that setting, or at one that looks like it, is below the lower
  limit. That goes for them as logged and as corrected, even if they're left out. Which settings
  look alike, and that a row names the cold one, are only tested.
- **A recommendation takes 20 cycles,** and no two of them overlap (`verdict`, `findings`, `stints`,
  `cycles`). For each, one thermometer was on that shelf at that setting throughout, and for the 3
  hours before. Each lasts from 10 minutes to 8 hours, has six or more of that thermometer's
  readings with no gap, and overlaps none of the door openings that were found in them. A cycle that
  was found goes uncounted only if it overlaps one that counts. How long a gap has to be is only
  tested.
- **The margin** is the room from the coldest or the warmest to its limit, whichever is less
  (`findings`, `verdict.margin`). Both go by the corrected readings that aren't left out. The
  coldest is the coldest of them all, and the warmest skips only settling and the excused door
  openings.
- **Only so much of the door is excused** (`doors`, `stints`, `excuses`). No one opening lasts over
  90 minutes. At one shelf and setting, a thermometer's openings that start on one day are all
  excused if they add up to 3 hours or less once it has settled, and otherwise none is. The day that
  a row names is only tested.
- **The best comes first** (`verdict.ranking`). A shelf can be recommended just when it has 20
  cycles, a margin of zero or more, and no cold reading as above. Those are ranked by margin, and in
  a tie by distance from the lower limit.
- **The table agrees** (`scorecard.rows`). Each shelf at each setting has a row, with its own
  coldest, warmest, cycles, margin, verdict and number left out. The shelves that can be recommended
  come first, in their ranking, and no other is "In range". One that was too cold only as logged, or
  only in a stretch, has the coldest such reading. A row's list of thermometers is only tested.
- **Converting a reading never rounds it up to a limit,** once its number has been read to a
  millionth of a degree (`temperature`).
- **The zoom stays within the trial** (`zoom`).

### What's checked as the page runs

A saved trial is checked as it's read. If its readings or notes are out of order, two thermometers
share a name, its range is upside down, its checks are chained or over 2 °C, or a stretch is
backwards or there twice, the page says that it can't be read, and doesn't judge it.

### What else is tested

Everything else is only tested, including saving, and that the analysis doesn't panic.
notebook.tests pastes, notes, leaves out and checks in ice water in shuffled orders, and compares
the table and the advice with plain lists of what was entered. findings.tests compares leaving a
stretch out with taking the thermometer outside for that time. Drawn pastes, stacked and side by
side, are checked for each reading's name and time, and for any that's lost. The cycle and door
finders are checked against a simulated thermostat, and haven't met a real fridge's log. The largest
trial that's tested is four thermometers that read every minute for two weeks. Zooming by Ctrl and
the wheel has only been tried by hand, since the test browser's wheel doesn't carry a held key.

## Working on the code

These commands check the proofs, run the tests, and write the site to site/dist. The tests take
several minutes, so while you work, run one file's, as in `stet test site/src/paste.tests`.

    stet prove --thorough
    stet test --thorough --scripts
    stet release

The code is all in site/src, with each file's tests and styles beside it. The tests share made-up
trials in helpers.tests, steps on the page in page_helpers.tests, and pastes in paste_helpers.tests.
The spec functions and the tests' plain models repeat the rules with their own figures on purpose,
so don't merge them with the code that they check.

| Job | Files |
|-|-|
| What's entered | `temperature`, `wall_clock`, `dial_setting`, `history`, `stretches`, `trial`, `notes`, `sample` |
| From checks to corrections | `checks`, `side_by_side_check` |
| From text to rows | `sheet`, which gives the steps, and `layout`, `spacing`, `headings`, `heading_lines`, `alignment`, `adjacent_exports` |
| From rows to readings | `paste`, `intake` |
| From readings to advice | `stints`, `doors`, `cycles`, `statistics`, `excuses`, `findings`, `look_alikes`, `verdict` |
| From advice to figures | `typical`, `scorecard`, `wording`, `plot`, `zoom` |
| State | `notebook`, `viewing`, `paste_draft` |
| Views | `app`, and the rest |

In the code, a *spot* is a shelf at a dial setting, and a *stint* is one thermometer's unbroken stay
at a spot. A *finding* has a spot's figures. A *span* is any period, and a *stretch* is one that's
left out.

The page uses Stet's look, data table, dialogs, toasts, tabs, tooltips, range slider, gestures,
uploads and icons. These parts were left:

- extra/zoomable enlarges a picture both ways, but the timeline zooms only in time, and is redrawn
  with more detail. So it uses extra/gestures, which has its keys too, in place of
  widgets/shortcuts.
- widgets/menus and widgets/combobox aren't needed for a few plain choices, which are `<select>`s.
