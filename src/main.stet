// ash-lidar [SKY] [--shots N] [--seed N] [--stalls PERCENT] [--every N] [--filter N] [--profile]
import cli
import io
import ./analysis
import ./ceiling
import ./driver { Ending }
import ./fit
import ./hardware { Filter, Lidar }
import ./history { History }
import ./layers
import ./opacity
import ./passing
import ./periods
import ./plumes
import ./profile
import ./report
import ./simulator/instrument { Instrument, Percent }
import ./simulator/sky
import ./survey { Survey }
import ./tally { Tally }

// The laser numbers its shots in 32 bits. An option that's a u32 would be refused with the range
// of a u32, and not with its own.
type Shots = Int where 1 <= it <= 4_294_967_295

const filter_rule: Literal = "must be 1, 6, 36 or 216"

// The operator names a filter by its attenuation.
data FilterChoice { filter: Filter }

FilterChoice is Shown {
  fn text(self) -> Text { "{@filter.attenuation}" }
}

FilterChoice is FromText {
  misfit = filter_rule

  fn read(text: Str) -> FilterChoice? {
    FilterChoice { filter: try Filter.all.first_where(filter => text == "{filter.attenuation}") }
  }
}

// Fires a simulated lidar into the sky that SKY or standard input describes, and reports its
// layers.
data Options {
  sky_file: cli.FileOrDash?,
  shots: Shots = 10_000,           // how many shots to fire
  seed: Int = 1,                   // chooses the noise
  stalls: Percent = 1,             // how often the computer is slow to empty a buffer
  period_length: periods.Length?,  // also report on each period of N shots
  choice: FilterChoice?,           // take the run through no filter (1), or 1/N (6, 36 or 216)
  profile: Bool,                   // print the joined profile as CSV, in place of the report
}

Options is cli.Cli {
  sky_file as "SKY",
  stalls as "--stalls PERCENT",
  period_length as "--every N",
  choice as "--filter N"
}

// The usual message for a missing value wouldn't say what `--filter` takes.
fn with_filter_values(take error: cli.Error) -> cli.Error {
  if error.reason is :missing_value | :value_starts_with_dash and "{error.name}" == "--filter" {
    return cli.invalid("ash-lidar", "--filter {filter_rule}")
  }

  error
}

fn read_sky(file: cli.FileOrDash?) -> sky.Sky {
  input = io.reader_or_stdin(file?.path())
  sky.parse(input.read_all().utf8_lossy())
}

fn profile_of(tally: Tally) -> List<profile.Height> {
  profile.join(tally, fit.best_fit(tally)?.gain)
}

// A summary and a table, with the findings that the table was made from.
data Report { text: Text, findings: List<layers.Finding> }

fn report_on(tally: Tally, ending: Ending, chosen: Filter?) -> Report {
  survey = Survey(tally)
  findings = analysis.findings_of(survey, chosen)
  text = report.run_summary(tally, survey.fit, ending) + "\n" + report.layer_table(findings)
  Report { text, findings }
}

fn print_run(shots: u32, chosen: Filter?, is_profile: Bool) -> Ending {
  var tally = Tally()
  ending = driver.acquire(shots, chosen, edit tally)
  io.write_stdout(
    if is_profile {
      report.profile_csv(profile_of(tally))
    } else {
      report_on(tally, ending, chosen).text
    }
  )

  ending
}

fn print_period_reports(shots: u32, chosen: Filter?, length: periods.Length) -> Ending {
  // The last report is of the whole run's own sums.
  claim if succeeds {
    last periods.acquire(_, _, _, acquired, _) returned _
      and last report_on(reported, _, _) returned _
      and identical(reported, acquired)
  }

  var tally = Tally(), history = History()
  ending = periods.acquire(shots, chosen, length, edit tally, period => {
    own = report_on(period.tally, period.ending, chosen)
    history.add(period.first_shot(), period.last_shot(), own.findings)
    io.write_stdout("{report.period_heading(period)}\n{own.text}\n")
  })

  whole = report_on(tally, ending, chosen)
  over_time = report.history_table(history.layers())
  io.write_stdout("Whole run\n{whole.text}\nLayers over time\n{over_time}")
  ending
}

fn print_period_profiles(shots: u32, chosen: Filter?, length: periods.Length) -> Ending {
  var tally = Tally()
  periods.acquire(shots, chosen, length, edit tally, period => {
    io.write_stdout(report.period_csv(period, profile_of(period.tally)))
  })
}

fn observe(options: Options) -> Ending {
  // Whatever else was asked for, the run begins behind the operator's filter and goes no lighter.
  claim before Lidar.start(_, filter) { filter == (options.choice?.filter else :dark) }
  claim before Lidar.select(filter) {
    if options.choice is some(choice) { filter.attenuation >= choice.filter.attenuation }
  }

  (shots, chosen) = (u32(options.shots), options.choice?.filter)
  match options.period_length {
    none => print_run(shots, chosen, options.profile)
    some(length) if options.profile => print_period_profiles(shots, chosen, length)
    some(length) => print_period_reports(shots, chosen, length)
  }
}

spec fn is_the_joined_profile(heights: [profile.Height]) -> Bool {
  last profile.join returned joined and identical(heights, joined)
}

fn main() -> u8 {
  // The sums that are fitted are the whole run's, or those of the period that has just ended.
  claim before fit.best_fit(fitted) {
    (last driver.acquire_with(_, _, acquired, _) returned _ and identical(fitted, acquired))
      or (last Tally.close(closed, _) returned _ and identical(fitted, closed))
  }

  // The profile is joined from those sums, by the gain that was fitted to them.
  claim before profile.join(summed, gain) {
    last fit.best_fit(fitted) returned best
      and identical(summed, fitted)
      and identical(gain, best?.gain)
  }

  // That profile is the one that's printed, or searched for layers.
  claim before report.csv_rows(_, printed) { is_the_joined_profile(printed) }
  claim before passing.add_layers(found, _) {
    last layers.classify(searched) returned findings
      and is_the_joined_profile(searched)
      and identical(found, findings)
  }

  // Any other that's searched is one filter's own, or the recent shots'.
  claim before layers.classify(searched) {
    is_the_joined_profile(searched)
      or (last profile.through returned own and identical(searched, own))
      or (last profile.recent returned recent and identical(searched, recent))
  }

  // Once the layers have been found, none is hidden or changed, and no air becomes clear.
  claim before report.layer_table(reported) {
    last passing.add_layers returned found and plumes.only_doubts_air(found, reported)
  }

  // The report never calls air clear that the beam didn't light.
  claim before report.layer_table(reported) {
    last profile.join returned joined and opacity.is_clear_only_in_light(reported, joined)
  }

  // Nor air above a layer that stopped the laser.
  claim before report.layer_table(reported) {
    last fit.best_fit(fitted) returned _ and ceiling.is_clear_only_under_glare(reported, fitted)
  }

  // The layers over time are made from the findings that the periods' tables show.
  claim before History.add(_, _, _, added) {
    last report.layer_table(reported) returned _ and identical(added, reported)
  }

  options = cli.read<Options>("ash-lidar") catch e { return cli.report(with_filter_values(e)) }
  overhead = read_sky(options.sky_file) catch e {
    return match e {
      sky.BadLine(bad) => io.report(2, "ash-lidar: line {bad.number}: {bad.problem.message}")
      io.Error(reason) => io.report(2, "ash-lidar: {reason}")
    }
  }

  ending = with Lidar = Instrument(overhead, options.seed, options.stalls) {
    observe(options) catch e { return io.report(3, "ash-lidar: output was lost: {e}") }
  }

  match ending {
    :complete => 0
    :stopped_for_safety => io.report(1, "ash-lidar: the laser was stopped to protect the detector")
  }
}
