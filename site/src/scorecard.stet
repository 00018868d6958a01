// The figures of every spot side by side, for the table and for the file that can go to the vet.
import csv
import fields
import ./checks { Checks }
import ./dial_setting { DialSetting }
import ./excuses
import ./findings { Finding }
import ./stints { Low }
import ./temperature { Limits, Scale }
import ./trial { Place, Spot }
import ./verdict { Standing }
import ./wall_clock { Time, show_day, show_length }

// The coldest is none if every reading is left out.
pub data Row {
  place: Place,
  dial: DialSetting,
  coldest: Int?,
  coldest_at: Time?,
  warmest: Int?,
  warmest_at: Time?,
  cycles: Int,
  door_peak: Int?,
  thermometers: List<Text>,
  left_out: Int,
  // The rest are filled in once there's a range.
  margin: Int? = none,
  standing: Standing? = none,
  cold_readings: Int = 0,
  is_cold_only_settling: Bool = false,
  unseen_cold: List<Low> = [],
  // When an opening that isn't excused first made it too warm.
  warm_opening_at: Time? = none,
  cold_dials: List<ColdDial> = [],
}

// Another setting that looks like a row's, and at which the shelf was too cold.
pub data ColdDial { dial: DialSetting, unseen_cold: List<Low> }

pub Row is fields.Fields

pub fn Row.spot(self) -> Spot { Spot { place: @place, dial: @dial } }

spec fn describes(row: Row, finding: Finding, all: [Finding], limits: Limits?) -> Bool {
  (row.place == finding.spot.place and row.dial == finding.spot.dial)
    and (row.coldest == finding.coldest?.temperature
      and row.warmest == finding.warmest?.temperature)
    and row.cycles == finding.cycles.size
    and row.left_out == finding.stints.sum(it => if it.is_left_out { it.readings.size } else { 0 })
    and match limits {
      some(range) => row.margin == verdict.margin(finding, range)
        and row.standing == verdict.standing(finding, all, range)
        and (row.standing != :cold_as_logged
          or (finding.coldest_logged is some(logged)
            and row.unseen_cold.first()
              == Low { temperature: logged, is_as_logged: true, is_left_out: false }))
        and (row.standing != :cold_left_out
          or (finding.coldest_left_out is some(low)
            and low.is_left_out
            and row.unseen_cold == [low]))
      none => row.margin is none and row.standing is none
    }
}

pub fn rows(all: [Finding], limits: Limits?) -> List<Row> {
  claim result.size == all.size
  claim every finding in all {
    any row in result { describes(row, finding, all, limits) }
  }

  // The spots that can be recommended come first, in their ranking, and no other is "In range".
  claim if limits is some(range) {
    ranked = verdict.ranking(all, range)
    every i, row in result {
      if i < ranked.size {
        describes(row, ranked[i], all, limits)
      } else {
        row.standing != :in_range
      }
    }
  }

  ranked = if limits is some(range) { verdict.ranking(all, range) } else { [] }
  others = all
    .filter(
      finding => limits is not some(range) or verdict.standing(finding, all, range) != :in_range
    )
    .map(finding => row_of(finding, all, limits))
    .sorted_by(
      row => (Int(row.standing else :in_range), -(row.margin else 0), -(row.coldest else 0))
    )
  ranked.map(finding => row_of(finding, all, limits)) + others
}

fn row_of(finding: Finding, all: [Finding], limits: Limits?) -> Row {
  claim describes(result, finding, all, limits)

  figures = Row {
    place: finding.spot.place,
    dial: finding.spot.dial,
    coldest: finding.coldest?.temperature,
    coldest_at: finding.coldest?.at,
    warmest: finding.warmest?.temperature,
    warmest_at: finding.warmest?.at,
    cycles: finding.cycles.size,
    door_peak: finding.door_peak(),
    thermometers: finding.thermometers(),
    left_out: findings.count_left_out(finding.stints),
  }

  range = limits else return figures
  standing = verdict.standing(finding, all, range)
  Row {
    ..figures,
    margin: verdict.margin(finding, range),
    standing,
    cold_readings: finding.count_below(range.lower),
    is_cold_only_settling: finding.is_only_below_while_settling(range.lower),
    unseen_cold: finding.unseen_cold(range.lower),
    warm_opening_at: if standing == :too_warm {
      finding.first_opening_above(range.upper)
    } else {
      none
    },
    cold_dials: cold_dials(finding, all, range),
  }
}

fn cold_dials(finding: Finding, all: [Finding], limits: Limits) -> List<ColdDial> {
  all
    .filter(other => verdict.rules_out(other, finding, limits))
    .map(other => ColdDial { dial: other.spot.dial, unseen_cold: other.unseen_cold(limits.lower) })
}

// The reasons for a verdict that the row's figures don't show.
pub fn Row.remarks(self, scale: Scale) -> List<Text> {
  var remarks = @unseen_cold.map(low => "Fell to {low.show_in_full(scale)}")
  for other in @cold_dials {
    unseen = other.unseen_cold.map(low => low.show_in_full(scale))
    figure = if unseen.is_empty() { "" } else { " ({unseen.join(", ")})" }
    remarks.push("Too cold at dial {other.dial}{figure}")
  }

  if @warm_opening_at is some(at) {
    remarks.push("Over {show_length(excuses.daily_allowance)} of door openings on {show_day(at)}")
  }

  remarks
}

pub fn to_csv(all: [Row], checks: Checks, limits: Limits?, scale: Scale) -> Text {
  var out = csv.Writer.for_people(',')
  out.write_row([
    "Shelf", "Dial", "Verdict", "Complete cycles", "Margin", "Coldest", "Warmest", "Door spike",
    "Lower limit", "Upper limit", "Thermometers and corrections", "Left out",
  ])
  for row in all {
    out.write_cell(row.place.label)
    out.write_cell("{row.dial}")
    out.write_cell(([Text(row.standing?.label else "")] + row.remarks(scale)).join(". "))
    out.write_cell("{row.cycles}")
    out.write_cell(row.margin.map(it => scale.show_gap(it)) else "")
    figures: List<Int?> = [row.coldest, row.warmest, row.door_peak, limits?.lower, limits?.upper]
    for figure in figures { out.write_cell(figure.map(it => scale.show(it)) else "") }
    out.write_cell(row.thermometers.map(name => with_correction(name, checks, scale)).join("; "))
    out.write_cell("{row.left_out}")
    out.end_row()
  }

  // Excel needs this mark to read the degree signs.
  "\u{feff}{out.take_text()}"
}

fn with_correction(name: Str, checks: Checks, scale: Scale) -> Text {
  if not checks.by_name.has(name) { return "{name}: not checked" }
  "{name}: {scale.show_correction(checks.correction(name))}"
}
