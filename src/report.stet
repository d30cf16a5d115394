// Writes the results as text.
import unicode
import ./air
import ./bands { Band, Kind, group, reported_gates }
import ./driver { Ending }
import ./fit { Fit }
import ./hardware { Filter, base_of, gate_meters }
import ./history { Layer }
import ./layers { Finding }
import ./periods { Period }
import ./profile { Height }
import ./tally { Tally }

pub fn period_heading(period: Period) -> Text {
  shots = "{period.first_shot().with_commas()} to {period.last_shot().with_commas()}"
  "Period {period.number.with_commas()}: shots {shots}"
}

pub fn run_summary(tally: Tally, fit: Fit?, ending: Ending) -> Text {
  var text =
    "Shots: {Int(tally.fired).with_commas()} fired, {tally.accepted().with_commas()} accepted, "
  text.add("{Int(tally.rejected).with_commas()} rejected as the filter moved, ")
  text.add("{Int(tally.lost).with_commas()} lost to full buffers\n")
  for filter in Filter.all {
    shots = Int(tally.through(filter).shots)
    if shots > 0 { text.add("  {shots.with_commas()} with {filter.label}\n") }
  }

  if ending == :stopped_for_safety {
    text.add("Stopped early: the detector was overwhelmed behind the darkest filter\n")
  }

  text + "Fit: {describe_fit(fit)}\n"
}

fn describe_fit(best: Fit?) -> Text {
  fit = best else return "none, as too little of the echo was sound in both channels"
  heights = fit.gates.size.with_noun("height", "heights")
  "{fit.gain.to_fixed(3)} analog codes per photon, from {heights} with {fit.filter.label}"
}

// Lists the sky from the top down, as it would be drawn.
pub fn layer_table(findings: [Finding]) -> Text {
  // One more finding stands for everything that's out of range.
  reported = findings[..reported_gates] + [Finding.unseen]
  bands = group(reported)
  var rows: List<List<Text>> = [["Base m", "Top m", "Base ft", "Top ft", "Finding"]]
  for at, band in reverse bands {
    is_topmost = at == bands.size - 1
    remark = remark_on(band, reported, below: bands.get(at - 1), above: bands.get(at + 1))
    rows.push([
      meters(band.start),
      if is_topmost { "and up" } else { meters(band.end) },
      feet(band.start),
      if is_topmost { "and up" } else { feet(band.end) },
      band.kind.label + remark,
    ])
  }

  unicode.format_table(rows, [:right, :right, :right, :right])
}

fn remark_on(band: Band, findings: [Finding], below: Band?, above: Band?) -> Text {
  top = if above?.kind is some(:unseen | :shadowed) { ", top not seen" } else { "" }
  match band.kind {
    :clear => ""
    :cloud => top
    :faint_layer => strength(findings[band.start..band.end]) + top
    :unseen if band.start == reported_gates => ", out of range"
    :unseen if below?.kind == Kind.cloud => ", above cloud"
    :unseen => ", no usable echo"
    :shadowed => ", in a layer's shadow"
  }
}

// The ratio is a low estimate. Above another layer it can come out as 1, which would say nothing.
fn strength(findings: [Finding]) -> Text {
  var peak = 1.0
  for finding in findings {
    if finding is :faint_layer(ratio) { peak = max(peak, ratio) }
  }

  if peak < 1.05 { "" } else { ", {peak.to_fixed(1)} times the air's echo" }
}

pub fn history_table(over_time: [Layer]) -> Text {
  if over_time.is_empty() { return "No period had a layer.\n" }
  var rows: List<List<Text>> = [
    ["Base m", "Top m", "Base ft", "Top ft", "First shot", "Last shot", "Finding"],
  ]
  for layer in over_time {
    Layer { band, sighting } = layer
    rows.push([
      meters(band.start),
      meters(band.end),
      feet(band.start),
      feet(band.end),
      sighting.first_shot.with_commas(),
      sighting.last_shot.with_commas(),
      "{band.kind.label}, {sighting.fate.label}",
    ])
  }

  unicode.format_table(rows, [:right, :right, :right, :right, :right, :right])
}

fn meters(gates: Int) -> Text { (gates * gate_meters).with_commas() }

// Rounds to 10 feet, which is 3,048 mm.
fn feet(gates: Int) -> Text {
  ((gates * gate_meters * 1000 + 1524) / 3048 * 10).with_commas()
}

const profile_columns = "base_m,source,photons,standard_error,ratio_to_clear_air"

pub fn profile_csv(heights: [Height]) -> Text { "{profile_columns}\n" + csv_rows("", heights) }

// Returns this period's part of a CSV, which has one header for them all.
pub fn period_csv(period: Period, heights: [Height]) -> Text {
  header = if period.number == 1 { "first_shot,last_shot,{profile_columns}\n" } else { "" }
  header + csv_rows("{period.first_shot()},{period.last_shot()},", heights)
}

fn csv_rows(first_cells: Str, heights: [Height]) -> Text {
  var csv = ""
  for height in heights {
    csv.add("{first_cells}{base_of(height.gate)},")
    if height.reading.echo() is some(echo) {
      source = if echo.uses_analog { "analog" } else { "counter" }
      ratio = echo.photons / air.clear_echo(height.gate)
      csv.add("{source},{echo.photons.to_fixed(6)},{echo.standard_error().to_fixed(6)},")
      csv.add("{ratio.to_fixed(3)}\n")
    } else {
      csv.add("saturated,,,\n")
    }
  }

  csv
}
