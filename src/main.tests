// These tests run the real main on a simulated machine.
import server/scenarios { CommandResult, run_command }

fn with_tool(scene: fn()) {
  scenarios.run(
    main,
    autostart: false,
    files: [("clear", "# Nothing up there.\n"), ("fog", "cloud 0..200 depth 30\n")],
    scene,
  )
}

test "the profile has a row for each gate, from the analog channel and then the counter"
    with scenarios {
  with_tool(() => {
    rows = run_command("clear --shots 100").stdout
    lines = rows.lines()
    expect lines.size == 701
    expect lines[1].starts_with("0,analog,9") and lines[700].starts_with("20970,counter,0.")
  })
}

test "a seed repeats a run" with scenarios {
  with_tool(() => {
    first = run_command("clear --shots 70 --seed 5")
    expect first == run_command("--shots 70 --seed 5", input: "")
    expect first != run_command("clear --shots 70 --seed 6")
  })
}

test "each failure has its exit code" with scenarios {
  with_tool(() => {
    expect run_command("fog").exit_code == 1
    expect run_command("x")
      == CommandResult { exit_code: 2, stderr: "ash-lidar: \"x\": no such file or folder\n" }
    expect run_command("-", input: "\nsmoke") == CommandResult {
      exit_code: 2,
      stderr: "ash-lidar: line 2: a line begins with ash, cloud or daylight\n",
    }

    for options in ["--shots 0", "--shots 4294967296", "--stalls 101"] {
      expect run_command("clear {options}").exit_code == 2
    }
  })
}
