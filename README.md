# Hibernation Fridge Trial

A web page for testing an empty fridge before a tortoise hibernates in it. It splits two weeks of
readings into cooling cycles and door openings, and shows which shelf, at which dial setting, keeps
the most margin inside the range that your vet advised. It has no server, and your readings stay in
your browser. It doesn't replace your vet.

It's written in Stet, whose pages are experimental, and it has been tried only in Chromium.

## Using it

Run `stet run` and open the address that it prints. The page starts with a made-up sample.

1. **Paste readings**, or open a logger's export, and say where each thermometer started. A line
   needs a date, a time and one or more temperatures, in °C or °F.
2. **Note each move and each turn of the dial.** The page knows only of those that you note. If a
   power cut or cleaning spoiled some readings, **leave out that stretch.**
3. **Enter your vet's range.** The sample's range is never used for your readings.
4. **Check each thermometer,** in ice water or beside another, so that its readings are corrected.
5. Zoom through the timeline, compare the typical cycles, and download the table for your vet.
   On the timeline, Shift and the arrow keys step from reading to reading.

## The rules

1. Readings from different dial settings or shelves are never pooled.
2. A shelf that fell below the lower limit even once at a setting is never recommended at that
   setting, or at one that looks like it. That goes for a reading as logged, and as corrected, even
   if it's left out.
3. Too few complete cycles means no recommendation.
4. A check never alters the logged readings. With every check removed, all the figures are as they
   were.
5. Leaving out never deletes or alters a reading. With every stretch removed, all the figures are as
   they were.

### Reading a paste

No line that has a reading is dropped without being reported. A reading keeps its own column's name
and its own time, or else the paste is refused, with the reason. The limits are given here, and under
"What's still misread".

- **The preamble.** A logger's preamble, above the headings, is skipped. A line there is reported if
  it has a temperature with a date or a time, whatever its separator, and so is any that has a figure
  after such a line, or after other headings. A paste has one separator and one place for its times,
  so paste an export that's laid out another way by itself.
- **The headings** are the last line above the readings that has as many cells as they do, and a word
  over the times. A line of units under them adds to them. "Time" may head a date and a time in two
  cells, and "Date" and "Time" may head one cell that has both.
- **Headings that can't be matched to the columns for certain are refused.** The page goes by the
  usual words for a date and a time, in English and some other languages. Under any other word, each
  column needs just one heading, though "Notes" may be left over. Between spaces, each heading has to
  be one word, with its unit, unless two spaces set them apart. So `Time Top Salad drawer` is refused.
- **Exports can be pasted one under another.** A new one begins at different headings, or at an
  undated line after which the times turn back.
- **Exports can be side by side.** Where a further column of times comes after some temperatures,
  those that follow it go by it. Either export may be the shorter, and a reading whose own time is
  missing is reported. Between spaces, a line that lacks one export is reported whole.
- **A layout that doesn't show which times are whose is refused,** such as `Time,Time,Top,Bottom` or
  `Top,Time,Bottom,Time`, or one in which only some of the exports have a "Sensor" column. It's read
  if the times are the same. A second time that's headed as something else, such as "Uploaded" or
  "Local time", is left unread if no temperatures of its own follow it.

### Leaving out a stretch

A stretch runs from one minute to another, or the same one, and includes both whole. It covers every
thermometer, and readings that are pasted later. Stretches may overlap. Each is saved with the trial,
is listed among the notes by its start, and is removed as a note is, with Undo.

- Its readings don't count toward a shelf's figures, the door openings or the typical cycles, and no
  cycle that overlaps it counts. Moves and turns that are noted within it still apply.
- The first 3 hours of readings after it are settling, even if it holds no reading itself. As before
  a move, a sharp rise in the last 20 minutes before it is taken for the door.
- **Leaving out never clears a shelf of cold,** by rule 2. One that was below the lower limit only in
  a stretch has the figures of its other readings, reads "Ruled out", and gives its coldest left-out
  reading, as do its rows at look-alike settings.
- A new side-by-side check skips its readings, and the settling after it. A check that's already made
  stays as it is when a stretch is added or removed.
- The timeline draws its readings in grey. The advice says how many readings are left out, and the
  download's last column gives each row's number.

### Checks and corrections

A thermometer can have one check, which is saved with the trial. To change it, remove it, which takes
a yes. Its correction is added to all of its readings, including those that are pasted later. Cycles
and door openings are found in the logged readings, so they stay as they were.

- **In ice water,** the correction is the freezing point minus what it read. A reading that's more
  than 2 °C from freezing is refused.
- **Side by side,** your notes must have both in one place inside the fridge, at one setting, from
  the first time to the last. Each of this one's settled readings in that time is paired with the
  other's nearest, or the earlier in a tie, if that's within 5 minutes. It takes 24 pairs that span
  3 hours. The difference is the mean of the other's minus this one's, as logged, to the nearest
  0.1 °C, with a half going to the lower number. One that's over 2 °C either way is refused. It's
  worked out once, so later notes and pastes don't change it.
- **The correction is then that difference, plus the other's ice-water correction** whenever it has
  one. If the other is removed, the correction stays as it was. There are no chains: the other can't
  have a side-by-side check of its own, or be given one.
- **A correction never clears a shelf of cold.** One that was below the lower limit only as logged
  keeps its corrected figures, reads "Ruled out", and gives its coldest logged reading, as do its
  rows at look-alike settings. The upper limit and the margin go by corrected readings alone.
- The download gives each row's thermometers and their corrections.
- A recommendation names any of its thermometers that doesn't trace to ice water. A lead of under
  0.3 °C comes with advice to compare thermometers, unless all those on both shelves trace to ice
  water, or to one thermometer.

### Open questions, and what was decided

- **Can a cold reading be left out?** Only from the figures. The ticket for stretches says that their
  readings don't count, but rule 2 says "even once", and a stretch that's drawn around a power cut
  could hide the cold as the fridge starts up again. So rule 2 wins. If the thermometer wasn't on its
  shelf then, note it as moved outside the fridge.
- **What if all of a shelf's readings at a setting are left out?** It keeps its row, with no
  temperatures and no cycles. A thermometer is still named as one of a shelf's if its readings there
  are all left out. The advice's number also includes left-out readings from outside the fridge, which
  have no row.
- **What if the same stretch is given twice?** It's kept once.
- **How few is too few?** Under 20, for each shelf at each setting. A fridge or a probe that's so
  steady that it shows no cycles gets no recommendation.
- **Must cycles be regular?** No. So a sensor that wanders slowly by 0.2 °C can show cycles that the
  fridge never had, and they count. Asking for even lengths would stop that, but might refuse a real
  fridge that's uneven.
- **Does cold that's left over from the last setting count?** Yes. Rule 2 has no grace period, so
  turning up from a setting that was too cold can rule a shelf out at the new one too. The table
  points it out when all of a shelf's cold readings were taken while it was settling.
- **What about the upper limit?** A shelf that passed it isn't recommended either. Door spikes and
  settling are excused from this limit alone.
- **How much of the door is excused?** Up to 3 hours a day. The openings that one thermometer saw on
  one shelf at one setting are added up by the calendar day on which each starts, leaving out any
  part that came while it was settling. If that's over 3 hours, none of that day's is excused, so
  their readings count toward the warmest and the margin. A shelf that's too warm for this reason
  says so in its row, with the first day on which such an opening passed the upper limit. A defrost
  looks like a door, so **defrosts that add up to 3 hours a day or less are still excused.**
- **When are two settings the same?** When they differ only in capitals, extra spaces, the word
  "dial", how a lone number is written, or a degree sign with the scale that a fridge would use (°C
  under 20, and °F from there up). So "4,0" and "4 °C" are 4, but "4 °F", "4 °C eco", "4C" and "four"
  are each another setting. Write a setting the same way each time that you go back to it. It's shown
  in small letters, apart from °C and °F, and "4 F" is the same as "4 °F".
- **What if two settings look alike,** as "4C" and "four" do with "4"? Each keeps its own figures,
  and the advice has a warning. But a shelf that was too cold at any of them is ruled out at the
  others, whichever came first, and its rows name that setting. If they really differ, rename one.
- **What if a paste seems to mix thermometers?** That thermometer is refused until you confirm that
  it's just one, or leave it out. Changing the text clears the confirmation. It looks mixed if many
  of its readings cover the same times. It also does if its export has one column of temperatures,
  and an unread column with two or more different words that are each on two or more lines. If that
  column names the thermometers, head it "Sensor". Figures such as "101" or "60%" aren't words, so
  head a column of numbered thermometers that way too.
- **What about a "LO"?** A paste is refused while a thermometer that you're adding has a cell that
  says LO or LOW, in any capitals, or begins with "<". Replace it with a number, or delete it if
  it's a glitch. Other unread cells can be skipped. A "LO" counts even if the rest of its line can't
  be read. It goes by the column that it's in, and if the line has lost its thermometer's name, it
  counts against all those in that column. A column that says "LO" on most lines, and nothing else,
  is listed as a thermometer, which you can leave out.
- **What does a thermometer trace to?** To ice water if it was checked there, or beside one that
  was. Otherwise it traces to the one that it lay beside, or with no check, to itself. So one
  thermometer that was on both shelves needs no comparing. Removing the other doesn't change what it
  traces to, and a new thermometer with the removed one's name has nothing to do with it.
- **Which readings count in a side-by-side check?** All the settled ones that aren't left out, even
  with the door open. If the other has two for one time, the colder is used. Two thermometers that
  were moved together during that time are refused, since they weren't in one place throughout.
- **What if a shelf is too cold as logged, and too warm as corrected?** Cold is the greater danger,
  so it reads "Ruled out". One that's too cold both ways reads "Too cold", with the number of its
  corrected readings that are, and gives its coldest logged reading if that's colder still. The
  timeline marks a reading that's too cold either way, and "All while settling" covers both.

### Other things that you'd notice

- The margin is the room to the nearer limit. A reading that's exactly at a limit is in range. A tie
  goes to the shelf that stayed further from the lower limit.
- A note applies from its very minute, so a cold reading in that minute counts only against the new
  shelf or setting. The first 3 hours of readings after the start, a move or a turn are settling,
  and give no cycles, even if the change was undone before the next reading.
- A complete cycle runs from one low point to the next, with no gap or door opening. It has at least
  six readings, swings by at least 0.2 °C, and lasts from 10 minutes to 8 hours. A dip of under
  two fifths of the fridge's usual swing isn't a low point.
- A gap is over 2.5 times the usual time between readings, and over 5 minutes. Each thermometer's
  cycles are judged by its own gaps, and by the door openings that it saw itself.
- A door opening is a rise of at least 0.5 °C that's twice as steep as the fridge's own, goes above
  its recent high, and is over in 90 minutes. It lasts from the reading before the rise to the first
  that's back to normal, and spoils a cycle whether or not it's excused. A rise across a gap is only
  as steep as its average.
- **A rise by one step of a logger that reads in half or whole degrees is never the door.** The limit
  is that a real opening that rises only a step in five minutes isn't excused, so it counts toward the
  warmest. A logger is taken to read so if nine in ten of its changes, during one stay on a shelf,
  land on a half or whole degree, in °C or °F. One that's been converted and rounded isn't.
- A correction is shown rounded down to a hundredth of a degree, as readings are.
- Times are taken as they're written, and time zones are ignored, so write notes by the loggers'
  clock. Two readings that differ are both kept, even if they have the same time.
- Lines and columns that can't be read are reported before anything is added.
- A reading's scale comes from its own cell, or else from a C, F, °C or °F on its line in a column
  headed Unit, Units or Scale, then from its heading, and last from your choice in the dialog. If
  there are several such columns, each goes with the temperatures beside it.
- A date such as 11/03 is read so that the paste covers the least time, or if it's all one day, so
  that it's nearest to your last reading. You can change the order before you add it.

### What's still misread

The preview shows each of these, so check its names, dates and temperatures before you add a paste.

| In the paste | It's read as | The way round |
|-|-|-|
| Whole degrees under "Probe", beside another column of temperatures | The names of thermometers | Head it "Probe °C" or "Probe °F" |
| "Temp F", where F is a thermometer's letter | Degrees Fahrenheit | Head it "Logger F" |
| A date as YY-MM-DD, such as 26-11-02 | 26 November 2002 | Write the year in full |
| A name such as "1c" or "2F" in a column of names | A temperature, so that column names nothing | Put a letter first, as in "S1c" |
| A column of units with no heading | Names, or not at all | Add a line of headings, with "Unit" over it |
| "T° fridge", or "Temp (deg F)" | °F for the first, and your choice for the second | Head it "Fridge °C" or "Fridge °F" |
| "Serial No." over the rows' numbers | A thermometer for each row | Head it "No." |
| As many headings as columns, but the wrong ones, such as `Time Salad drawer` over two thermometers | One heading for each column | Give each column its own, between commas |
| A line such as `Amser,Blue`, with no word that the page knows, while the times carry on | A remark, which is reported, so the exports are pooled | Head the times "Time" |
| Such a line above the first readings, between spaces, with three or more words to spare | A title, so the thermometers have no names | Head the times "Time" |
| An export with no headings, whose lines have nothing like a date or a time, above another | A preamble, which is skipped | Paste each by itself |
| Exports with the day first and the month first, in one paste | All in one order | Paste each by itself |
| An "RH" column beside one of tags, or a "Shelf" column that's filled in only when it changes | One thermometer, with no warning that it's mixed | Head the names "Sensor", and give one on each line |
| "LO C", "LL.L", or a "LO" on a line that's laid out another way | An unread cell or line, which you can skip | Replace it with a number below your range |
| `Temp C` between single spaces | Two headings, so the paste is refused | Write `Temp °C` |
| Row numbers under "Top", as in `Top,Time,Celsius(°C)` | A thermometer named "Top" | Leave that one out, or head it "No." |
| Lines like `2026-11-02 09:00 Top 5.8 Bottom 4.8` | Two thermometers, both named "Top" | Rename the second in the dialog |
| A remark such as `door` after one reading, between spaces | The only whole line, so all the others are reported | Delete the remark |
| A zone after a space, as in `09:00:00 UTC` or `09:00:00 +0100` | No time, so no readings are found | Delete the zone |
| "--" | A blank, which isn't reported | If it means too cold, do the same |

### What else can mislead you

| What happens | The way round |
|-|-|
| A stretch, or a spell outside the fridge, can make each later cycle count as two | See that the timeline marks one cycle for each swing, and log well over 20 |
| It can also make the fridge's own quick warming pass for the door, hours later | Step through the door openings, and distrust any that you didn't make |
| The 3 hours after a stretch are excused any warmth, even if it holds no reading, and then the advice doesn't mention it | Look at those hours on the timeline |
| A stretch that starts well into a door opening can make a shelf too warm | Start it before the door was opened |
| Cycles that cool in one reading, or differ a lot in length, may not be counted | Log every minute, or go by the table's coldest and warmest with your vet |
| A long spell of very short cycles can wipe out the count of the good ones, though the advice says to keep logging | Log every minute |
| "eco 4 °C" and "eco 4", "4.5" and "4½", or "med" and "medium" don't look alike, so cold at one doesn't rule out the other | Write a setting the same way each time |
| Cold in the very minute of a move counts only against the new shelf | Note the move a minute after that reading |
| Editing a paste forgets the order of dates that you chose | Choose it last |
| "More readings from" takes another logger's readings, if their times differ | Add another logger as a new thermometer |
| A second file replaces the first in the dialog, and may keep its name and shelf | Add each file before you open the next |
| Undo after starting over, or a second tab, can bring an old note into a new trial | Use one tab, and read the notes after you start over |

Defrosts and a wandering sensor can mislead you too, as "Open questions" says. Distrust spikes when
nobody opened the door, and cycles of only 0.2 °C.

## What's proved, and what's only tested

Each proof covers every input, for the calls that finish without a panic. The proofs leave out four
jobs that the advice depends on. These are only tested, and the first two have the faults above.

- **Reading a paste:** its times, temperatures and names, which thermometer each reading belongs to,
  and whether it has a "LO" or looks mixed. The proofs start from the readings as they were read.
- **Finding cycles and door openings.** It isn't proved that a cycle that's counted is a real one, or
  that warmth that's excused came from the door.
- **When settling begins.** It isn't proved that it begins only at the start, or after a move, a turn
  or a stretch. Warmth is excused while settling, with no daily limit.
- **The page itself:** what the controls pass to the proved code, and all that's shown or downloaded.

**What's entered**

- **Adding a paste loses no reading** (`intake`, `trial`). Each thermometer then has the readings that
  it had, those that were given for it, and no others. A new one starts where you said, and the notes,
  stretches, checks and range stay as they were. That a good paste isn't refused is only tested.
- **A thermometer in which a "LO" was found is never added** (`intake`). Nor is one that looks mixed,
  unless you confirm it. That changing the text clears the confirmation is only tested.
- **No note is lost** (`history`, `notes`). A note is added unless its thermometer is gone, the
  same thing already has a note for that time, or it's a stretch that ends before it starts. Adding or
  removing one changes no other note and no reading, and the diary's list has them all, in order.
- **Removing a thermometer, or changing where it started,** leaves the others and their corrections as
  they were (`notes`, `trial`).
- **Readings are in order of time, and thermometers have different names** (`trial`).
- **Removing a thermometer or a check, or starting over, takes a yes** (`app`). This rests on Stet's
  experimental model of pages.

**What's corrected or left out**

- **No check or stretch alters the logged readings** (`trial`, `checks`, `notes`). Adding or removing
  one changes nothing else that you entered, and a check that's refused changes nothing. That all the
  figures are as they were, once they're all removed, is only tested.
- **No correction changes a cycle or a door opening** (`stints`). They're found in the logged readings.
- **The correction** (`checks`). With no check, it's zero. An ice reading is accepted just when it's
  within 2 °C of freezing, and its correction brings it to freezing. A side-by-side correction is the
  difference plus the other's ice-water correction, and there are no chains. What a thermometer traces
  to, and that a good check is then added to the trial, are only tested.
- **Side by side** (`side_by_side`). A difference is worked out only if the notes have both in one
  place in the fridge, at one setting, throughout. A reading is paired just when the other's nearest
  is within 5 minutes. Pairs are accepted just when there are 24 over 3 hours, and their mean, rounded
  as above, is within 2 °C. That the check pairs the right readings, and skips those that are settling
  or left out, is only tested.
- **A reading is left out just when its minute is in a stretch,** counting both ends (`stretches`,
  `stints`).
- **A left-out reading is never a shelf's coldest or warmest, or a door opening** (`findings`, `stints`,
  `verdict`). The warmest is never from the 3 hours after a stretch either, and no cycle of a shelf that
  can be recommended overlaps a stretch or those 3 hours. But a stretch can change which cycles and
  door openings are found in the other readings. The typical cycle, the number of cold readings and
  the advice's number of left-out readings are only tested.

**What's advised**

- **Shelves and settings are never pooled** (`history`, `stints`, `findings`). Each reading is filed
  under the shelf and setting that the notes give for its time, and none is lost. A shelf's figures at
  a setting are worked out from those readings alone. Telling typed settings apart is only tested, and
  so is the line that pairs a reading's shelf with its setting (`Trial.spot_of`).
- **A cold shelf is never recommended** (`verdict.advice_is_safe`). If a shelf can be recommended at a
  setting, none of its readings at that setting, or at one that looks like it, is below the lower
  limit. That goes for them as logged and as corrected, even if they're left out. Which settings look
  alike, and that a row names the cold one, are only tested.
- **A recommendation takes 20 cycles,** and no two of them overlap (`verdict`, `findings`, `stints`,
  `cycles`). For each, one thermometer was on that shelf at that setting throughout, and for the 3
  hours before. Each lasts from 10 minutes to 8 hours, has six or more of that thermometer's readings
  with no gap, and overlaps none of the door openings that were found in them. A cycle that was found
  goes uncounted only if it overlaps one that counts. How long a gap has to be is only tested.
- **The margin** is the room from the coldest or the warmest to its limit, whichever is less
  (`findings`, `verdict.margin`). Both go by the corrected readings that aren't left out. The coldest
  is the coldest of them all, and the warmest skips only settling and the excused door openings.
- **Only so much of the door is excused** (`doors`, `stints`, `excuses`). No one opening lasts over 90
  minutes. At one shelf and setting, a thermometer's openings that start on one day are all excused
  if they add up to 3 hours or less once it has settled, and otherwise none is. The day that a row
  names is only tested.
- **The best comes first** (`verdict.ranking`). A shelf can be recommended just when it has 20 cycles,
  a margin of zero or more, and no cold reading as above. Those are ranked by margin, and in a tie by
  distance from the lower limit.
- **The table agrees** (`scorecard.rows`). Each shelf at each setting has a row, with its own coldest,
  warmest, cycles, margin, verdict and number left out. The shelves that can be recommended come
  first, in their ranking, and no other is "In range". One that was too cold only as logged, or only
  in a stretch, has the coldest such reading. A row's list of thermometers is only tested.
- **Converting a reading never rounds it up to a limit,** once its number has been read to a millionth
  of a degree (`temperature`).
- **The zoom stays within the trial** (`zoom`).

**Checked at run time.** A saved trial is checked as it's read. If its readings or notes are out of
order, two thermometers share a name, its range is upside down, its checks are chained or over 2 °C,
or a stretch is backwards or there twice, the page says that it can't be read, and doesn't judge it.

**Only tested.** That's everything else, including saving, and that the analysis doesn't panic.
notebook.tests pastes, notes, leaves out and checks in ice water in shuffled orders, and compares the
table and the advice with plain lists of what was entered. findings.tests compares leaving a stretch
out with taking the thermometer outside for that time. Drawn pastes, stacked and side by side, are
checked for each reading's name and time, and for any that's lost. The cycle and door finders are
checked against a simulated thermostat, and haven't met a real fridge's log. The largest trial that's
tested is four thermometers that read every minute for two weeks. Zooming by Ctrl and the wheel has
only been tried by hand, since the test browser's wheel doesn't carry a held key.

    stet prove --thorough
    stet test --thorough --scripts
    stet release    # writes the site to site/dist

## The code

It's all in site/src, with each file's tests and styles beside it.

| Job | Files |
|-|-|
| What's entered | `temperature`, `wall_clock`, `history`, `stretches`, `trial`, `notes`, `sample` |
| From checks to corrections | `checks`, `side_by_side` |
| From text to readings | `layout`, `headings`, `preamble`, `alignment`, `sides`, `sheet`, `paste`, `intake` |
| From readings to advice | `stints`, `doors`, `cycles`, `statistics`, `excuses`, `findings`, `look_alikes`, `verdict` |
| From advice to figures | `typical`, `scorecard`, `wording`, `plot`, `zoom` |
| State | `notebook`, `viewing`, `paste_draft` |
| Views | `app`, and the rest |

It uses Stet's look, data table, dialogs, toasts, tabs, tooltips, range slider, gestures, uploads
and icons. These parts were left:

- extra/zoomable enlarges a picture both ways, but the timeline zooms only in time, and is redrawn
  with more detail. So it uses extra/gestures, which has its keys too, in place of widgets/shortcuts.
- widgets/menus and widgets/combobox aren't needed for a few plain choices, which are `<select>`s.
