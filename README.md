# Hibernation Fridge Trial

A web page for testing an empty fridge before a tortoise hibernates in it. It splits two weeks of
readings into cooling cycles and door openings, and shows which shelf, at which dial setting, keeps
the most margin inside the range that your vet advised. It has no server, and your readings stay in
your browser. It doesn't replace your vet.

It's written in Stet, whose pages are experimental, and it has been tried only in Chromium.

## Using it

Run `stet run` and open the address that it prints. The page starts with a made-up sample.

1. **Paste readings**, or open a logger's export, and say where each thermometer started. A line
   needs a date, a time and one or more temperatures, in °C or °F.
2. **Note each move and each turn of the dial.** The page knows only of those that you note.
3. **Enter your vet's range.** The sample's range is never used for your readings.
4. Zoom through the timeline, compare the typical cycles, and download the table for your vet.

## The rules

1. Readings from different dial settings or shelves are never pooled.
2. A shelf that fell below the lower limit even once at a setting is never recommended at that
   setting.
3. Too few complete cycles means no recommendation.

### Open questions, and what was decided

- **How few is too few?** Under 20, for each shelf at each setting. A fridge or a probe that's so
  steady that it shows no cycles gets no recommendation.
- **Does cold that's left over from the last setting count?** Yes. Rule 2 has no grace period, so
  turning up from a setting that was too cold can rule a shelf out at the new one too. The table
  points it out when all of a shelf's cold readings were taken while it was settling.
- **What about the upper limit?** A shelf that passed it isn't recommended either. Door spikes and
  settling are excused from this limit alone.

### Other things that you'd notice

- The margin is the room to the nearer limit. A reading that's exactly at a limit is in range. A tie
  goes to the shelf that stayed further from the lower limit.
- A note applies from its very minute. The first 3 hours of readings after the start, a move or a
  turn are settling, and give no cycles.
- A complete cycle runs from one low point to the next, with no gap or door opening. It has at least
  six readings, swings by at least 0.2 °C, and lasts from 10 minutes to 8 hours.
- A door opening is a rise of at least 0.5 °C that's twice as steep as the fridge's own, goes above
  its recent high, and is over in 90 minutes. A fridge that defrosts itself can look the same.
- Times are taken as they're written, and time zones are ignored, so write notes by the loggers'
  clock. Two readings that differ are both kept, even if they have the same time.
- Lines and columns that can't be read are reported before anything is added.

## What's proved, and what's only tested

These are proved for every trial, whenever the analysis finishes without a panic:

- **No pooling** (`history`, `stints`, `findings`). Each reading is filed under the shelf and setting
  that the notes give for its time, and none is lost. A shelf's finding at a setting holds all of
  those readings and no others, and its coldest reading is the coldest of them.
- **Never a cold shelf** (`verdict.advice_is_safe`). If a shelf is ranked at a setting, no
  thermometer has any reading there that's below the lower limit.
- **Enough cycles** (`verdict`, `findings`). A ranked shelf has at least 20 of the cycles that were
  found there, and no two of them overlap, so a second thermometer can't double the count. Finding
  the cycles is only tested.
- **The best comes first** (`verdict.ranking`). Every shelf with enough cycles and a margin of zero
  or more is ranked, and none has more margin than the first. The margin's arithmetic is only
  tested, as is which warm readings are excused.
- Adding readings to a thermometer loses none. Converting a reading of up to six decimals never
  rounds it up to a limit. The zoom stays within the trial.

Everything else is only tested: reading pasted text, finding cycles and door openings, the typical
cycle, editing notes, saving, and all that the page shows. The cycle and door finders are checked
against a simulated thermostat, and haven't met a real fridge's log. The largest trial that's tested
is four thermometers that read every minute for two weeks. Zooming by Ctrl and the wheel is neither
proved nor tested, since the test browser's wheel doesn't carry a held key.

    stet prove --thorough
    stet test --thorough --scripts
    stet release    # writes the site to site/dist

## The code

It's all in site/src, with each file's tests and styles beside it.

| Job | Files |
|-|-|
| What's entered | `temperature`, `wall_clock`, `history`, `trial`, `notes`, `sample` |
| From text to readings | `sheet`, `paste`, `intake` |
| From readings to advice | `stints`, `doors`, `cycles`, `statistics`, `findings`, `verdict` |
| From advice to figures | `typical`, `scorecard`, `wording`, `plot`, `zoom` |
| State | `notebook`, `viewing`, `paste_draft` |
| Views | `app`, and the rest |

It uses Stet's look, data table, dialogs, toasts, tabs, tooltips, range slider, gestures, uploads
and icons. These parts were left:

- extra/zoomable enlarges a picture both ways, but the timeline zooms only in time, and is redrawn
  with more detail. So it uses extra/gestures, which has its keys too, in place of widgets/shortcuts.
- widgets/menus and widgets/combobox aren't needed for a few plain choices, which are `<select>`s.
