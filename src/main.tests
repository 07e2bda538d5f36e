// These tests run the real main on a simulated machine. Those of its arguments are here, and those
// of each job are in tests/, and use the helpers below.
import server/scenarios { CommandResult, run_command, start_command }
import ./tests/lists { described_header, full_header, moved_led, moved_seals, new_led, sample }

// The machine has the sample list in a file named `in`.
pub fn with_tool(scene: fn()) {
  scenarios.run(main, autostart: false, files: [("in", sample)], scene)
}

pub fn refused(exit_code: u8, message: Str) -> CommandResult {
  CommandResult { exit_code, stderr: "partsdiff: {message}\n" }
}

pub fn refused_as_absent(part: Str) -> CommandResult {
  refused(2, "neither unit has '{part}' as a real part")
}

pub fn printed(lines: [Str]) -> CommandResult { CommandResult { stdout: lines.join("\n") + "\n" } }

test "--csv is refused without --order" with scenarios {
  with_tool(() => {
    ran = run_command("--csv in GX-1042 GX-2310")
    expect ran.exit_code == 2 and ran.stdout == "" and ran.stderr.contains("--csv needs --order")
  })
}

test "--under is refused with --order" with scenarios {
  with_tool(() => {
    ran = run_command("--order --under LED - 1 2", input: described_header + new_led)
    expect ran.exit_code == 2 and ran.stdout == ""
    expect ran.stderr.contains("--under can't be used with --order")
  })
}

test "a second --under is refused, and doesn't replace the first" with scenarios {
  with_tool(() => {
    for arguments in [
      "--under TIP --under PLUG - 1 2",
      "--under TIP --under TIP - 1 2",
      "--under=TIP - 1 2 --under PLUG",
      "--under '' --under=TIP --under=PLUG - 1 2",
    ] {
      ran = run_command(arguments, input: described_header + moved_led)
      expect ran.exit_code == 2 and ran.stdout == "" and ran.stderr.contains("--under")
    }
  })
}

test "--order and --csv may be repeated, since nothing is lost" with scenarios {
  with_tool(() => {
    expect run_command("--order --csv --order --csv - 1 2", input: full_header + moved_seals)
      == printed(["action,part,quantity,net,inside,unit,description"])
  })
}

test "a missing file or argument is reported" with scenarios {
  with_tool(() => {
    expect run_command("x 1 2") == refused(2, `"x": no such file or folder`)
    expect run_command("in GX-1042").exit_code == 2
    expect run_command("--help").stdout
      .starts_with("usage: partsdiff [options] FILE BEFORE AFTER\n")
  })
}

test "a reader that goes away ends the tool with 141" with scenarios {
  with_tool(() => {
    process = start_command("in GX-1042 GX-2310")
    process.close_output()
    expect process.wait_for_exit(1m) == 141
  })
}
