// ash-lidar [SKY] [--shots N] [--seed N] [--stalls PERCENT]
import cli
import io
import ./driver
import ./fit
import ./hardware { Lidar }
import ./profile
import ./report
import ./simulator/instrument { Instrument, Percent }
import ./simulator/sky
import ./tally { Tally }

// The laser numbers its shots in 32 bits.
type Shots = u32 where it >= 1

// Fires a simulated lidar into the sky that a file or standard input describes.
data Options {
  sky_file: cli.FileOrDash?,
  shots: Shots = 10_000,  // how many shots to fire
  seed: Int = 1,          // chooses the noise
  stalls: Percent = 1,    // how often the computer is slow to empty a buffer
}

Options is cli.Cli { sky_file as "SKY", stalls as "--stalls PERCENT" }

fn read_sky(file: cli.FileOrDash?) -> sky.Sky {
  input = io.reader_or_stdin(file?.path())
  sky.parse(input.read_all().utf8_lossy())
}

fn main() -> u8 {
  options = cli.read<Options>("ash-lidar") catch e { return cli.report(e) }
  overhead = read_sky(options.sky_file) catch e {
    return match e {
      sky.BadLine(bad) => io.report(2, "ash-lidar: line {bad.number}: {bad.problem.message}")
      io.Error(reason) => io.report(2, "ash-lidar: {reason}")
    }
  }

  var tally = Tally()
  ending = with Lidar = Instrument(overhead, options.seed, options.stalls) {
    driver.acquire(options.shots, edit tally)
  }

  heights = profile.join(tally, fit.best_fit(tally)?.gain)
  output = report.profile_csv(heights)
  io.write_stdout(output) catch e { return io.report(3, "ash-lidar: output was lost: {e}") }

  match ending {
    :complete => 0
    :stopped_for_safety => io.report(1, "ash-lidar: the laser was stopped to protect the detector")
  }
}
