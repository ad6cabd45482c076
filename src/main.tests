// These tests run the real main on a simulated machine. The cases in command/ do too, by topic.
import server/scenarios { CommandResult, run_command }

pub const small_shift = """
  shift 06:00-09:00
  max-work 2h
  min-break 20m
  handover 5m
  position LC
  controller Ana LC

  """

const morning: [u8] = embed "../examples/morning.txt"

pub fn with_tool(scene: fn()) {
  files = [("shift.txt", small_shift.bytes), ("examples/morning.txt", morning)]
  scenarios.run(main, autostart: false, files: files, scene)
}

fn refusal(message: Str) -> CommandResult {
  CommandResult { exit_code: 2, stderr: "rotation: {message}\n" }
}

pub fn expect_draft(shift: Str, draft: Str, exit_code: u8 = 0) {
  with_tool(() => {
    expect run_command("", input: shift) == CommandResult { exit_code, stdout: draft }
  })
}

pub fn expect_log(shift: Str, time: Str, log: Str, exit_code: u8 = 0) {
  with_tool(() => {
    expect run_command("--log {time}", input: shift) == CommandResult { exit_code, stdout: log }
  })
}

pub fn expect_refusal(shift: Str, message: Str, options: Str = "") {
  with_tool(() => {
    expect run_command(options, input: shift) == refusal(message)
  })
}

test "a shift comes from a file or from standard input" with scenarios {
  with_tool(() => {
    expect run_command("shift.txt").stdout.starts_with("Draft rotation for 06:00-09:00\n")
    expect run_command("", input: small_shift) == run_command("shift.txt")
  })
}

test "a gap is flagged, and the exit code says so" with scenarios {
  expected = """
    Draft rotation for 06:00-09:00

    NEEDS ANOTHER PERSON
      08:00-08:25  LC  25m

    BOARD ("A > B" is a handover from A to B, and "A + T" is A instructing T)
      From   LC
      06:00  Ana
      08:00  GAP
      08:20  GAP > Ana
      08:25  Ana

    RELIEFS
      08:20-08:25  Ana takes LC from whoever fills the gap

    CONTROLLERS
      Ana  works 2h40m
           06:00-08:00  LC
           08:00-08:20  break
           08:20-08:25  taking over LC
           08:25-09:00  LC

    """

  with_tool(() => {
    expect run_command("shift.txt") == CommandResult { exit_code: 1, stdout: expected }
    covered = run_command("", input: small_shift + "controller Ben LC")
    expect covered.exit_code == 0 and covered.stdout.contains("Every open position is covered.")
  })
}

test "bad input prints no rotation" with scenarios {
  with_tool(() => {
    expect run_command("x") == refusal(`"x": no such file or folder`)
    expect run_command("") == refusal("there's no line 'shift PERIOD'")
    expect run_command("", input: "\nshift 6")
      == refusal("line 2: '6' isn't a period like 06:00-14:00")
    scenarios.write_file("latin1.txt", [u8(0xe9)])
    expect run_command("latin1.txt") == refusal("the shift isn't UTF-8 text")
  })
}

test "--log refuses any other time" with scenarios {
  time = each("06:00", "09:01", "soon")
  with_tool(() => {
    expect run_command("shift.txt --log {time}")
      == refusal("--log needs a time after 06:00 and by 09:00, not '{time}'")
  })
}

test "the example is covered, and everyone gets their hours" with scenarios {
  with_tool(() => {
    result = run_command("examples/morning.txt --searches 2")
    expect result.exit_code == 0 and result.stdout.count("  met\n") == 2
  })
}

test "a file may have comments, and names in any case" with scenarios {
  shift = """
    shift 06:00-08:00
    max-work 2h
    min-break 30m
    handover 5m
    position LC  # local control
    position GC
    position CD

    # Only Ben can follow Ana.
    controller Ana LC
    controller Ben lc gc
    controller Cy GC CD
    controller Dee CD
    duty ANA 06:00-07:00
    duty dee 06:45-08:00
    """
  draft = """
    Draft rotation for 06:00-08:00

    Every open position is covered.

    BOARD ("A > B" is a handover from A to B, and "A + T" is A instructing T)
      From   LC         GC        CD
      06:00  Ana        Ben       Cy
      06:45  Ana        Ben       Cy > Dee
      06:50  Ana        Ben > Cy  Dee
      06:55  Ana > Ben  Cy        Dee
      07:00  Ben        Cy        Dee

    RELIEFS
      06:45-06:50  Dee takes CD from Cy, who moves on to GC
      06:50-06:55  Cy takes GC from Ben, who moves on to LC
      06:55-07:00  Ben takes LC from Ana, who goes off duty

    CONTROLLERS
      Ana  works 1h
           06:00-07:00  LC
      Ben  works 2h
           06:00-06:55  GC
           06:55-07:00  taking over LC
           07:00-08:00  LC
      Cy   works 2h
           06:00-06:50  CD
           06:50-06:55  taking over GC
           06:55-08:00  GC
      Dee  works 1h15m
           06:45-06:50  taking over CD
           06:50-08:00  CD

    """
  with_tool(() => {
    scenarios.write_file("shift.txt", shift)
    expect run_command("shift.txt --searches 20") == CommandResult { exit_code: 0, stdout: draft }
  })
}
