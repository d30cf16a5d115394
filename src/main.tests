// These tests run the real main on a simulated machine.
import server/scenarios { CommandResult, run_command }

fn with_tool(scene: fn()) {
  scenarios.run(
    main,
    autostart: false,
    files: [("clear", "# Nothing up there.\n"), ("fog", "cloud 0..200 depth 30\n")],
    scene,
  )
}

// A run's report and profile.

test "the report accounts for the shots, and ends at an opaque cloud" with scenarios {
  with_tool(() => {
    text = run_command(
      "--shots 200",
      input: "ash 900..1200 depth 0.05\ncloud 3000..3060 depth 30",
    ).stdout
    expect text.starts_with("Shots: 200 fired, ")
    expect text.contains("3,030  and up    9,940  and up  unseen, above cloud\n")
    expect text.contains("900   1,200    2,950   3,940  faint layer, 3.")
  })
}

test "a run that's stopped still has a report" with scenarios {
  with_tool(() => {
    text = run_command("fog").stdout
    expect text.contains("Stopped early") and text.ends_with("cloud, top not seen\n")
  })
}

test "the profile has a row for each gate, from the analog channel and then the counter"
    with scenarios {
  with_tool(() => {
    rows = run_command("clear --shots 100 --profile").stdout
    lines = rows.lines()
    expect lines.size == 701
    expect lines[1].starts_with("0,analog,9") and lines[700].starts_with("20970,counter,0.")
  })
}

test "a seed repeats a run" with scenarios {
  with_tool(() => {
    first = run_command("clear --profile --shots 70 --seed 5")
    expect first == run_command("--profile --shots 70 --seed 5", input: "")
    expect first != run_command("clear --profile --shots 70 --seed 6")
  })
}

// Options and skies that are refused.

test "each failure has its exit code" with scenarios {
  with_tool(() => {
    expect run_command("fog").exit_code == 1
    expect run_command("x")
      == CommandResult { exit_code: 2, stderr: "ash-lidar: \"x\": no such file or folder\n" }
    expect run_command("-", input: "\nsmoke") == CommandResult {
      exit_code: 2,
      stderr: "ash-lidar: line 2: a line begins with ash, cloud or daylight\n",
    }

    for options in ["--shots 0", "--shots 4294967296", "--stalls 101"] {
      expect run_command("clear {options}").exit_code == 2
    }
  })
}

test "a sky that gives its daylight twice is refused at the second" with scenarios {
  with_tool(() => {
    sky = "# dusk\ndaylight 0.1\n\nash 4200..4800 depth 0.02\ndaylight 1\n"
    expect run_command("", input: sky)
      == CommandResult { exit_code: 2, stderr: "ash-lidar: line 5: daylight was already given\n" }
  })
}

test "a period has from 1,000 to 4,294,967,295 shots" with scenarios {
  with_tool(() => {
    for length in ["999", "0", "-1000", "4294967296", "1,000", "1e3", ""] {
      refusal = run_command("clear --every {length}")
      expect refusal.exit_code == 2 and refusal.stdout == "" and refusal.stderr.contains("--every")
    }

    for length in ["1000", "4294967295"] {
      expect run_command("clear --shots 1 --every {length}").exit_code == 0
    }
  })
}

test "a count of shots that's out of range is refused with its true range" with scenarios {
  with_tool(() => {
    (option, least) = each(("--every", 1000), ("--shots", 1))
    expect run_command("clear {option} {each(-1, 4_294_967_296)}") == CommandResult {
      exit_code: 2,
      stderr: "ash-lidar: {option} must be {least} to 4294967295 (see --help)\n",
    }
  })
}

// The sky is only read once the options have been taken, so a missing one saves making the run.
fn refusal_of(option: Str, value: Int) -> Text? {
  message = run_command("missing {option} {value}").stderr
  if message.contains("no such file") { none } else { message }
}

test "a refusal names the lowest and highest values that are taken" with scenarios {
  with_tool(() => {
    option = each("--shots", "--every", "--stalls")
    value = each(Int.min_value(), -1, 0, 101, 999, 4_294_967_296, Int.max_value())
    message = refusal_of(option, value) else return
    [low, high] = message.words().filter_map(word => word.to_int()) else panic("{message}")
    expect refusal_of(option, low) is none and refusal_of(option, high) is none
    expect refusal_of(option, low - 1) == message and refusal_of(option, high + 1) == message
  })
}

test "a filter is 1, 6, 36 or 216" with scenarios {
  with_tool(() => {
    for value in ["0", "12", "-6", "217", "06", "6.0", "1/6", "dark", "", "--profile"] {
      expect run_command("clear --filter {value}") == CommandResult {
        exit_code: 2,
        stderr: "ash-lidar: --filter must be 1, 6, 36 or 216 (see --help)\n",
      }
    }

    for (value, label) in [(1, "no"), (6, "the 1/6"), (36, "the 1/36"), (216, "the 1/216")] {
      expect run_command("clear --shots 1 --filter {value}").stdout
        .contains("\n  1 with {label} filter\nFit: ")
    }

    expect run_command("--help").stdout.contains("--filter N")
  })
}

// Periods.

test "a run of one period has the same report as that period" with scenarios {
  with_tool(() => {
    sky = "ash 4200..4800 depth 0.02\ncloud 600..900 depth 9 shots 201..1200"
    alone = run_command("--shots 1200", input: sky).stdout
    expect run_command("--shots 1200 --every 1000", input: sky).stdout
      .starts_with("Period 1: shots 1 to 1,200\n{alone}\nWhole run\n{alone}")
  })
}

test "only the last period and the whole run are stopped early" with scenarios {
  with_tool(() => {
    sky = "cloud 0..200 depth 30 shots 1010..9000"
    run = run_command("--every 1000", input: sky)
    [first, second] = run.stdout.split_text("Period 2: shots 1,001 to 1,014\n").list() else {
      panic("{run.stdout}")
    }

    expect run.exit_code == 1 and not first.contains("Stopped early")
    expect second.count("Stopped early") == 2 and not second.contains("Period")
    expect second.contains("\n\nWhole run\n{run_command("", input: sky).stdout}")
  })
}

test "a period whose shots were all lost has no clear air" {
  var tally = Tally()
  tally.close(1000)
  expect report_on(tally, :complete, none).findings.all(finding => finding is :unseen)
}

test "the periods' profiles follow one another, under one header" with scenarios {
  with_tool(() => {
    sky = "ash 4200..4800 depth 0.1 shots 1001..2100"
    run = run_command("--shots 2100 --every 1000 --profile", input: sky)
    alone = run_command("--shots 1000 --profile", input: sky)
    (lines, first) = (run.stdout.lines(), alone.stdout.lines())
    expect run.exit_code == 0 and lines.size == 1401
    expect lines[0] == "first_shot,last_shot,{first[0]}"
    for at in 0..700 {
      expect lines[1 + at] == "1,1000,{first[1 + at]}"
      expect lines[701 + at].starts_with("1001,2100,{30 * at},")
    }

    // The ash's own ratio is 4.8 at its base. Over the whole run it would be 3.
    ratio = lines[701 + 140].split(',').last()?.to_float() else panic("no ratio")
    expect 4.5 < ratio < 5.0
  })
}

test "a stopped run's profiles end at the last shot fired" with scenarios {
  with_tool(() => {
    run = run_command("--every 1000 --profile", input: "cloud 0..200 depth 30 shots 1010..9000")
    lines = run.stdout.lines()
    expect run.exit_code == 1 and lines.size == 1401 and lines[701] == "1001,1014,0,saturated,,,"
  })
}

test "every period's profile is taken through the chosen filter" with scenarios {
  with_tool(() => {
    // The lowest height saturates the counter through any lighter filter.
    lines = run_command("clear --shots 2000 --every 1000 --profile --filter 216").stdout.lines()
    expect lines[1].starts_with("1,1000,0,counter,")
      and lines[701].starts_with("1001,2000,0,counter,")
  })
}

// Skies where ash could pass for clear air.

test "thin ash inside a plume isn't reported as a clear slot" with scenarios {
  with_tool(() => {
    plume = "ash 5200..5800 depth 0.5\nash 5800..7000 depth 0.045\nash 7000..7500 depth 0.3"
    text = run_command("--shots 400", input: plume).stdout
    expect text.contains("5,820   6,990   19,090  22,930  unseen, in a layer's shadow\n")
  })
}

test "the error in a short run's gain doesn't leave a clear slot in a plume" with scenarios {
  with_tool(() => {
    plume = "ash 660..1620 depth 1.7\nash 1620..2250 depth 0.039\nash 2250..3150 depth 2"
    text = run_command("--shots 100", input: plume).stdout
    expect text.contains("in a layer's shadow\n") and text.count("clear") == 1
  })
}

test "ash that's only there while a filter is in isn't reported as clear" with scenarios {
  with_tool(() => {
    sky = "cloud 600..700 depth 0.3 shots 1500..2000\nash 1500..2100 depth 0.15 shots 1500..2000"
    text = run_command("--shots 2000", input: sky).stdout
    expect text.contains("1,500   2,100    4,920   6,890  faint layer")
  })
}

test "a plume that brings in a filter as it arrives is reported to its top" with scenarios {
  with_tool(() => {
    text = run_command("--shots 2000", input: "ash 300..3000 depth 1.5 shots 1600..2000").stdout
    expect text.contains("300   3,000      980   9,840  faint layer")
  })
}

test "thin ash inside a plume that comes with a filter isn't a clear slot" with scenarios {
  with_tool(() => {
    plume = ["300..800 depth 0.6", "800..1400 depth 0.045", "1400..1900 depth 0.3"]
    sky = plume.map(layer => "ash {layer} shots 1500..2000").join("\n")
    text = run_command("--shots 2000", input: sky).stdout
    expect text.contains("in a layer's shadow\n") and text.count("clear") == 2
  })
}

// Skies where the air above an opaque cloud could pass for clear.

test "a band that has too little light is plain unseen, though it's in shadow too" with scenarios {
  with_tool(() => {
    // These leave 14% and 7% of the light.
    sky = "cloud 1500..2400 depth 0.5\ncloud 3000..3090 depth"
    expect run_command("--shots 1000", input: "{sky} 0.5").stdout.count("shadow") == 2
    expect run_command("--shots 1000", input: "{sky} 0.8").stdout
      .contains("3,090  and up   10,140  and up  unseen, above cloud\n")
  })
}

test "the dim upper part of an opaque cloud isn't reported as clear" with scenarios {
  with_tool(() => {
    sky = "cloud 767..1054 depth 3.02\ncloud 1054..1917 depth 0.429\ndaylight 1"
    text = run_command("--shots 1000 --seed 452", input: sky).stdout
    expect text.contains("2,460  clear\n") and text.count("clear") == 1
  })
}

test "nor is a layer on an opaque cloud that's too bright to measure" with scenarios {
  with_tool(() => {
    sky = "cloud 117..150 depth 3.19\ncloud 150..1018 depth 0.447\ndaylight 0.1"
    text = run_command("--shots 300 --seed 3405", input: sky).stdout
    expect text.contains("300  clear\n") and text.count("clear") == 1
  })
}

test "a quick look through a light filter leaves nothing clear above an opaque cloud"
    with scenarios {
  with_tool(() => {
    (options, sky, unseen_from) = each(
      (
        "--filter 1 --shots 2 --seed 488 --stalls 30",
        "cloud 50..382 depth 3.08\ncloud 382..2834 depth 0.854",
        "0",
      ),
      ("--filter 1 --shots 5 --seed 1569 --stalls 0", "cloud 2032..2442 depth 3.06", "2,370"),
      ("--filter 6 --shots 7 --seed 1394 --stalls 30", "cloud 629..1098 depth 3.04", "1,050"),
    )

    text = run_command(options, input: sky).stdout
    expect text.contains("Fit: none") and text.contains(" {unseen_from}  and up ")
  })
}

test "but air that's well lit is clear above the heights that it can't measure" with scenarios {
  with_tool(() => {
    text = run_command(
      "--shots 5 --filter {each(1, 6)}",
      input: each("", "ash 300..900 depth 0.3"),
    ).stdout
    expect text.contains("Fit: none") and text.contains("clear")
  })
}
