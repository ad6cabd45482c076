// These tests run the real main on a simulated machine.
import server/scenarios { CommandResult, run_command }
import ./examples { partly_closing_desk }

const small_shift = """
  shift 06:00-09:00
  max-work 2h
  min-break 20m
  handover 5m
  position LC
  controller Ana LC

  """

fn with_tool(scene: fn()) {
  scenarios.run(main, autostart: false, files: [("shift.txt", small_shift)], scene)
}

fn refusal(message: Str) -> CommandResult {
  CommandResult { exit_code: 2, stderr: "rotation: {message}\n" }
}

fn expect_draft(shift: Str, draft: Str, exit_code: u8 = 0) {
  with_tool(() => {
    expect run_command("", input: shift) == CommandResult { exit_code, stdout: draft }
  })
}

fn expect_log(shift: Str, time: Str, log: Str, exit_code: u8 = 0) {
  with_tool(() => {
    expect run_command("--log {time}", input: shift) == CommandResult { exit_code, stdout: log }
  })
}

fn expect_refusal(shift: Str, message: Str, options: Str = "") {
  with_tool(() => {
    expect run_command(options, input: shift) == refusal(message)
  })
}

test "a shift comes from a file or from standard input" with scenarios {
  with_tool(() => {
    expect run_command("shift.txt").stdout.starts_with("Draft rotation for 06:00-09:00\n")
    expect run_command("", input: small_shift) == run_command("shift.txt")
  })
}

test "a gap is flagged, and the exit code says so" with scenarios {
  expected = """
    Draft rotation for 06:00-09:00

    NEEDS ANOTHER PERSON
      08:00-08:25  LC  25m

    BOARD ("A > B" is a handover from A to B, and "A + T" is A instructing T)
      From   LC
      06:00  Ana
      08:00  GAP
      08:20  GAP > Ana
      08:25  Ana

    RELIEFS
      08:20-08:25  Ana takes LC from whoever fills the gap

    CONTROLLERS
      Ana  works 2h40m
           06:00-08:00  LC
           08:00-08:20  break
           08:20-08:25  taking over LC
           08:25-09:00  LC

    """

  with_tool(() => {
    expect run_command("shift.txt") == CommandResult { exit_code: 1, stdout: expected }
    covered = run_command("", input: small_shift + "controller Ben LC")
    expect covered.exit_code == 0 and covered.stdout.contains("Every open position is covered.")
  })
}

test "bad input prints no rotation" with scenarios {
  with_tool(() => {
    expect run_command("x") == refusal(`"x": no such file or folder`)
    expect run_command("") == refusal("there's no line 'shift PERIOD'")
    expect run_command("", input: "\nshift 6")
      == refusal("line 2: '6' isn't a period like 06:00-14:00")
    scenarios.write_file("latin1.txt", [u8(0xe9)])
    expect run_command("latin1.txt") == refusal("the shift isn't UTF-8 text")
  })
}

const morning: [u8] = embed "../examples/morning.txt"

test "the example is covered, and everyone gets their hours" with scenarios {
  with_tool(() => {
    scenarios.write_file("morning.txt", morning)
    result = run_command("morning.txt --searches 2")
    expect result.exit_code == 0 and result.stdout.count("  met\n") == 2
  })
}

test "someone who starts rested is on a break until their first work" with scenarios {
  shift = """
    shift 06:00-09:00
    max-work 2h
    min-break 30m
    handover 5m
    position LC 06:20-08:20
    controller Ana LC
    """
  draft = """
    Draft rotation for 06:00-09:00

    Every open position is covered.

    BOARD ("A > B" is a handover from A to B, and "A + T" is A instructing T)
      From   LC
      06:00  -
      06:20  Ana
      08:20  -

    CONTROLLERS
      Ana  works 2h
           06:00-06:20  break
           06:20-08:20  LC
           08:20-09:00  break

    """
  expect_draft(shift, draft)
}

test "someone who comes on duty just before a handover is on a break until then" with scenarios {
  shift = """
    shift 06:00-09:55
    max-work 2h
    min-break 30m
    handover 5m
    position LC
    controller Ana LC
    controller Ben LC
    duty Ana 06:00-08:00
    duty Ben 07:45-09:55
    """
  draft = """
    Draft rotation for 06:00-09:55

    Every open position is covered.

    BOARD ("A > B" is a handover from A to B, and "A + T" is A instructing T)
      From   LC
      06:00  Ana
      07:55  Ana > Ben
      08:00  Ben

    RELIEFS
      07:55-08:00  Ben takes LC from Ana, who goes off duty

    CONTROLLERS
      Ana  works 2h
           06:00-08:00  LC
      Ben  works 2h
           07:45-07:55  break
           07:55-08:00  taking over LC
           08:00-09:55  LC

    """
  expect_draft(shift, draft)
}

test "time off duty counts toward a full break, on both sides of it" with scenarios {
  shift = """
    shift 23:00-02:30
    max-work 2h
    min-break 30m
    handover 5m
    position LC 23:00-00:00 00:30-02:30
    controller Ana LC
    duty Ana 23:00-00:10 00:20-02:30
    """
  draft = """
    Draft rotation for 23:00-02:30

    Every open position is covered.

    BOARD ("A > B" is a handover from A to B, and "A + T" is A instructing T)
      From   LC
      23:00  Ana
      00:00  -
      00:30  Ana

    CONTROLLERS
      Ana  works 3h
           23:00-00:00  LC
           00:00-00:10  break
           00:20-00:30  break
           00:30-02:30  LC

    """
  expect_draft(shift, draft)
}

test "a rest that's a minute short is standing by, on both sides of time off duty" with scenarios {
  shift = """
    shift 06:00-08:00
    max-work 2h
    min-break 30m
    handover 5m
    position LC 06:00-07:00 07:29-08:00
    controller Ana LC
    duty Ana 06:00-07:10 07:20-08:00
    """
  draft = """
    Draft rotation for 06:00-08:00

    Every open position is covered.

    BOARD ("A > B" is a handover from A to B, and "A + T" is A instructing T)
      From   LC
      06:00  Ana
      07:00  -
      07:29  Ana

    CONTROLLERS
      Ana  works 1h31m
           06:00-07:00  LC
           07:00-07:10  standing by
           07:20-07:29  standing by
           07:29-08:00  LC

    """
  expect_draft(shift, draft)
}

test "only a short rest between two spells of work is standing by" with scenarios {
  shift = """
    shift 06:00-08:10
    max-work 2h
    min-break 30m
    handover 5m
    position LC 06:01-07:00 07:20-08:01
    controller Ana LC
    controller Tim
    duty Tim 07:00-07:10
    """
  draft = """
    Draft rotation for 06:00-08:10

    Every open position is covered.

    BOARD ("A > B" is a handover from A to B, and "A + T" is A instructing T)
      From   LC
      06:00  -
      06:01  Ana
      07:00  -
      07:20  Ana
      08:01  -

    CONTROLLERS
      Ana  works 1h40m
           06:00-06:01  break
           06:01-07:00  LC
           07:00-07:20  standing by
           07:20-08:01  LC
           08:01-08:10  break
      Tim  works 0m
           07:00-07:10  break

    """
  expect_draft(shift, draft)
}

test "the draft and its exit code cover only now onward" with scenarios {
  shift = """
    shift 06:00-09:00
    max-work 2h
    min-break 30m
    handover 5m
    position LC 06:00-07:00 08:10-09:00
    position GC 06:00-07:00
    traffic 06:00-09:00 LC 1 GC 1
    combine LC GC below 5
    controller Ana LC
    controller Ben GC
    duty Ben 06:00-08:00
    now 08:00
    """
  draft = """
    Draft rotation for 08:00-09:00

    Every open position is covered.

    BOARD ("A > B" is a handover from A to B, and "A + T" is A instructing T)
      From   LC   GC
      08:00  -    -
      08:10  Ana  -

    CONTROLLERS
      Ana  works 50m
           08:00-08:10  break
           08:10-09:00  LC
      Ben  works 0m

    QUIET ENOUGH TO MERGE
      LC+GC  below 5  08:00-09:00

    """
  expect_draft(shift, draft)
}

test "work before the shift counts toward a limit, but not toward the total" with scenarios {
  shift = """
    shift 00:10-02:00
    max-work 2h
    min-break 30m
    handover 5m
    position LC
    max-time LC 90m
    controller Ana LC
    worked Ana LC 23:10-00:10
    """
  draft = """
    Draft rotation for 00:10-02:00

    NEEDS ANOTHER PERSON
      00:40-01:15  LC  35m

    BOARD ("A > B" is a handover from A to B, and "A + T" is A instructing T)
      From   LC
      00:10  Ana
      00:40  GAP
      01:10  GAP > Ana
      01:15  Ana

    RELIEFS
      01:10-01:15  Ana takes LC from whoever fills the gap

    CONTROLLERS
      Ana  works 1h20m
           00:10-00:40  LC
           00:40-01:10  break
           01:10-01:15  taking over LC
           01:15-02:00  LC

    """
  expect_draft(shift, draft, exit_code: 1)
}

test "a logged merge that has to end at now keeps the position that's listed first" with scenarios {
  shift = """
    shift 06:00-11:00
    max-work 2h
    min-break 30m
    handover 5m
    position LC
    position GC
    traffic 06:00-10:00 LC 4 GC 3
    traffic 10:00-11:00 LC 20 GC 15
    combine LC GC below 10
    controller Ana LC GC
    controller Dee GC
    now 10:00
    worked Dee GC 07:00-09:40
    worked Ana LC 09:00-10:00
    worked Ana GC 09:40-10:00
    """
  draft = """
    Draft rotation for 10:00-11:00

    NEEDS ANOTHER PERSON
      10:00-10:15  GC  15m

    BOARD ("A > B" is a handover from A to B, and "A + T" is A instructing T)
      From   LC   GC
      10:00  Ana  GAP
      10:10  Ana  GAP > Dee
      10:15  Ana  Dee

    RELIEFS
      10:10-10:15  Dee takes GC from whoever fills the gap

    CONTROLLERS
      Ana  works 2h
           10:00-11:00  LC
      Dee  works 3h30m
           10:00-10:10  break
           10:10-10:15  taking over GC
           10:15-11:00  GC

    QUIET ENOUGH TO MERGE
      LC+GC  below 10  never

    """
  expect_draft(shift, draft, exit_code: 1)
}

test "of two lines that clash, the later is named" with scenarios {
  shift = """
    shift 06:00-12:00
    max-work 2h
    min-break 30m
    handover 5m
    position LC
    controller Ana LC
    controller Ben LC
    now 10:00
    worked Ben LC 06:30-08:30
    worked Ana LC 08:29-10:00
    """
  expect_refusal(shift, "line 10: Ben is in charge of LC for part of 08:29-10:00")
}

const logged_until_ten = """
  shift 06:00-12:00
  max-work 2h
  min-break 30m
  handover 5m
  position LC
  controller Ana LC
  controller Ben LC
  duty Ana 06:00-10:40
  duty Ben 06:00-08:30 10:20-12:00
  now 10:00
  worked Ben LC 06:30-08:30
  sat Ana LC 08:25-08:30
  worked Ana LC 08:30-10:00
  """

test "a logged handover counts toward the next break" with scenarios {
  draft = """
    Draft rotation for 10:00-12:00

    Every open position is covered.

    BOARD ("A > B" is a handover from A to B, and "A + T" is A instructing T)
      From   LC
      10:00  Ana
      10:20  Ana > Ben
      10:25  Ben

    RELIEFS
      10:20-10:25  Ben takes LC from Ana, who takes a break

    CONTROLLERS
      Ana  works 2h
           10:00-10:25  LC
           10:25-10:40  break
      Ben  works 3h40m
           10:20-10:25  taking over LC
           10:25-12:00  LC

    """
  expect_draft(logged_until_ten, draft)
}

test "someone who goes home at now leaves a gap, and has only their total" with scenarios {
  shift = """
    shift 06:00-12:00
    max-work 2h
    min-break 30m
    handover 5m
    position LC
    controller Ana LC
    controller Ben LC
    duty Ana 06:00-10:00
    worked Ben LC 07:50-09:50
    sat Ana LC 09:45-09:50
    worked Ana LC 09:50-10:00
    now 10:00
    """
  draft = """
    Draft rotation for 10:00-12:00

    NEEDS ANOTHER PERSON
      10:00-10:25  LC  25m

    BOARD ("A > B" is a handover from A to B, and "A + T" is A instructing T)
      From   LC
      10:00  GAP
      10:20  GAP > Ben
      10:25  Ben

    RELIEFS
      10:20-10:25  Ben takes LC from whoever fills the gap

    CONTROLLERS
      Ana  works 15m
      Ben  works 3h40m
           10:00-10:20  break
           10:20-10:25  taking over LC
           10:25-12:00  LC

    """
  expect_draft(shift, draft, exit_code: 1)
}

test "a session carries on, and logged time counts toward hours and rests" with scenarios {
  shift = """
    shift 08:00-10:30
    max-work 2h
    min-break 30m
    handover 5m
    position LC 08:00-09:50 10:10-10:30
    position GC
    controller Ana GC
    controller Ben LC
    controller Tim
    instructor Ana GC
    practice Ben LC 2h
    training Tim GC 90m
    now 10:00
    worked Ben LC 07:00-08:20 09:00-09:50
    worked Ana GC 09:00-10:00
    sat Tim GC 09:00-10:00
    """
  draft = """
    Draft rotation for 10:00-10:30

    Every open position is covered.

    BOARD ("A > B" is a handover from A to B, and "A + T" is A instructing T)
      From   LC   GC
      10:00  -    Ana + Tim
      10:10  Ben  Ana + Tim

    CONTROLLERS
      Ana  works 1h30m
           10:00-10:30  GC, instructing Tim
      Ben  works 1h30m
           10:00-10:10  standing by
           10:10-10:30  LC
      Tim  works 1h30m
           10:00-10:30  training on GC

    HOURS WANTED
      Ben  practice  LC  1h30m of 2h     30m short
      Tim  training  GC  1h30m of 1h30m  met

    """
  expect_draft(shift, draft)
}

test "a handover under way carries on, and its relief has its whole times" with scenarios {
  shift = """
    shift 08:30-11:00
    max-work 2h
    min-break 30m
    handover 5m
    position LC
    controller Ana LC
    controller Ben LC
    duty Ana 08:30-10:03
    now 10:00
    worked Ana LC 08:30-10:00
    sat Ben LC 09:58-10:00
    """
  draft = """
    Draft rotation for 10:00-11:00

    Every open position is covered.

    BOARD ("A > B" is a handover from A to B, and "A + T" is A instructing T)
      From   LC
      10:00  Ana > Ben
      10:03  Ben

    RELIEFS
      09:58-10:03  Ben takes LC from Ana, who goes off duty

    CONTROLLERS
      Ana  works 1h33m
           10:00-10:03  LC
      Ben  works 1h02m
           10:00-10:03  taking over LC
           10:03-11:00  LC

    """
  expect_draft(shift, draft)
}

test "--log prints the logged and the drafted work, in place of the draft" with scenarios {
  log = """
    now 11:00
    worked Ben LC 06:30-08:30
    sat Ana LC 08:25-08:30
    worked Ana LC 08:30-10:25
    sat Ben LC 10:20-10:25
    worked Ben LC 10:25-11:00

    """
  expect_log(logged_until_ten, "11:00", log)
}

test "--log has the draft's exit code, even for a gap after its time" with scenarios {
  with_tool(() => {
    expect run_command("shift.txt --log 07:00")
      == CommandResult { exit_code: 1, stdout: "now 07:00\nworked Ana LC 06:00-07:00\n" }
  })
}

test "--log refuses any other time" with scenarios {
  time = each("06:00", "09:01", "soon")
  with_tool(() => {
    expect run_command("shift.txt --log {time}")
      == refusal("--log needs a time after 06:00 and by 09:00, not '{time}'")
  })
}

test "a wrong no-relief line is refused by its number" with scenarios {
  shift = small_shift.replace("09:00", "08:00").replace("20m", "30m")
  expect_refusal(
    shift + "no-relief GC 07:00-07:30\n",
    "line 7: no earlier line declares the position 'GC'",
  )
  expect_refusal(shift + "no-relief LC 07:30-08:01\n", "line 7: 07:30-08:01 isn't within the shift")
}

test "a handover may start just as a rush ends" with scenarios {
  shift = """
    shift 06:00-09:00
    max-work 2h
    min-break 30m
    handover 5m
    position LC
    no-relief LC 07:04-07:53
    controller Ana LC
    controller Ben LC
    duty Ana 06:00-07:58
    duty Ben 07:00-09:00
    """
  draft = """
    Draft rotation for 06:00-09:00

    Every open position is covered.

    BOARD ("A > B" is a handover from A to B, and "A + T" is A instructing T)
      From   LC
      06:00  Ana
      07:53  Ana > Ben
      07:58  Ben

    RELIEFS
      07:53-07:58  Ben takes LC from Ana, who goes off duty

    CONTROLLERS
      Ana  works 1h58m
           06:00-07:58  LC
      Ben  works 1h07m
           07:00-07:53  break
           07:53-07:58  taking over LC
           07:58-09:00  LC

    """
  expect_draft(shift, draft)
}

test "a gap lasts until there's room for a handover between rushes" with scenarios {
  shift = """
    shift 23:00-02:00
    max-work 2h
    min-break 30m
    handover 5m
    position LC
    no-relief LC 23:45-00:10 00:14-00:30
    no-relief LC 00:20-00:40
    controller Ana LC
    duty Ana 23:50-02:00
    """
  draft = """
    Draft rotation for 23:00-02:00

    NEEDS ANOTHER PERSON
      23:00-00:45  LC  1h45m

    BOARD ("A > B" is a handover from A to B, and "A + T" is A instructing T)
      From   LC
      23:00  GAP
      00:40  GAP > Ana
      00:45  Ana

    RELIEFS
      00:40-00:45  Ana takes LC from whoever fills the gap

    CONTROLLERS
      Ana  works 1h20m
           23:50-00:40  break
           00:40-00:45  taking over LC
           00:45-02:00  LC

    """
  expect_draft(shift, draft, exit_code: 1)
}

test "a position opens during a rush, and a trainee comes and goes" with scenarios {
  shift = """
    shift 06:00-08:00
    max-work 2h
    min-break 30m
    handover 5m
    position LC 06:30-07:45
    no-relief LC 06:15-08:00
    controller Ana LC
    controller Tim
    duty Tim 07:00-07:30
    instructor Ana LC
    training Tim LC 30m
    """
  draft = """
    Draft rotation for 06:00-08:00

    Every open position is covered.

    BOARD ("A > B" is a handover from A to B, and "A + T" is A instructing T)
      From   LC
      06:00  -
      06:30  Ana
      07:00  Ana + Tim
      07:30  Ana
      07:45  -

    CONTROLLERS
      Ana  works 1h15m
           06:00-06:30  break
           06:30-07:00  LC
           07:00-07:30  LC, instructing Tim
           07:30-07:45  LC
           07:45-08:00  break
      Tim  works 30m
           07:00-07:30  training on LC

    HOURS WANTED
      Tim  training  LC  30m of 30m  met

    """
  expect_draft(shift, draft)
}

test "a position is split off from one that's in a rush" with scenarios {
  shift = """
    shift 06:00-08:00
    max-work 2h
    min-break 30m
    handover 5m
    position LC
    position GC
    traffic 06:00-07:00 LC 4 GC 3
    traffic 07:00-08:00 LC 30 GC 25
    combine LC GC below 10
    no-relief LC 06:45-07:45
    controller Ana LC GC
    controller Ben GC
    duty Ben 06:55-08:00
    """
  draft = """
    Draft rotation for 06:00-08:00

    Every open position is covered.

    BOARD ("A > B" is a handover from A to B, and "A + T" is A instructing T)
      From   LC   GC
      06:00  Ana  Ana
      06:55  Ana  Ana > Ben
      07:00  Ana  Ben

    RELIEFS
      06:55-07:00  Ben takes GC from Ana, who keeps LC

    CONTROLLERS
      Ana  works 2h
           06:00-07:00  LC+GC
           07:00-08:00  LC
      Ben  works 1h05m
           06:55-07:00  taking over GC
           07:00-08:00  GC

    QUIET ENOUGH TO MERGE
      LC+GC  below 10  06:00-07:00

    """
  expect_draft(shift, draft)
}

test "a handover under way in a rush starts afresh after it" with scenarios {
  shift = """
    shift 08:30-11:00
    max-work 2h
    min-break 30m
    handover 5m
    position LC
    no-relief LC 09:50-10:17
    controller Ana LC
    controller Ben LC
    duty Ana 08:30-10:22
    now 10:00
    worked Ana LC 08:30-10:00
    sat Ben LC 09:58-10:00
    """
  draft = """
    Draft rotation for 10:00-11:00

    Every open position is covered.

    BOARD ("A > B" is a handover from A to B, and "A + T" is A instructing T)
      From   LC
      10:00  Ana
      10:17  Ana > Ben
      10:22  Ben

    RELIEFS
      10:17-10:22  Ben takes LC from Ana, who goes off duty

    CONTROLLERS
      Ana  works 1h52m
           10:00-10:22  LC
      Ben  works 45m
           10:00-10:17  standing by
           10:17-10:22  taking over LC
           10:22-11:00  LC

    """
  expect_draft(shift, draft)
}

test "a relief comes early, to end just as a rush starts" with scenarios {
  shift = """
    shift 06:00-09:00
    max-work 2h
    min-break 30m
    handover 5m
    position LC
    no-relief LC 07:12-08:30
    controller Ana LC
    controller Ben LC
    duty Ana 06:00-08:00
    duty Ben 07:07-09:00
    """
  draft = """
    Draft rotation for 06:00-09:00

    Every open position is covered.

    BOARD ("A > B" is a handover from A to B, and "A + T" is A instructing T)
      From   LC
      06:00  Ana
      07:07  Ana > Ben
      07:12  Ben

    RELIEFS
      07:07-07:12  Ben takes LC from Ana, who takes a break

    CONTROLLERS
      Ana  works 1h12m
           06:00-07:12  LC
           07:12-08:00  break
      Ben  works 1h53m
           07:07-07:12  taking over LC
           07:12-09:00  LC

    """
  expect_draft(shift, draft)
}

test "a duty line that overlaps an earlier one is refused" with scenarios {
  shift = """
    shift 07:00-09:00
    max-work 2h
    min-break 30m
    handover 5m
    position LC
    controller Dee LC
    duty Dee 07:00-09:00
    now 08:00
    worked Dee LC 07:00-08:00
    duty Dee 07:00-08:00
    """
  message = "Dee already has duty for part of 07:00-08:00, so change the earlier duty line instead"
  expect_refusal(shift, "line 10: {message}", options: each("", "--log 08:30"))
}

test "duty lines that touch add up, and so do the periods of one line" with scenarios {
  shift = """
    shift 23:00-01:00
    max-work 2h
    min-break 30m
    handover 5m
    position LC
    controller Dee LC
    duty Dee 00:00-00:40 00:30-01:00
    duty Dee 23:00-00:00
    """
  draft = """
    Draft rotation for 23:00-01:00

    Every open position is covered.

    BOARD ("A > B" is a handover from A to B, and "A + T" is A instructing T)
      From   LC
      23:00  Dee

    CONTROLLERS
      Dee  works 2h
           23:00-01:00  LC

    """
  expect_draft(shift, draft)
}

test "when a merge of three ends, two are kept if another line allows them" with scenarios {
  shift = """
    shift 06:00-08:00
    max-work 2h
    min-break 30m
    handover 5m
    position LC
    position GC
    position CD
    traffic 06:00-07:00 LC 2 GC 2 CD 1
    traffic 07:00-08:00 LC 4 GC 30 CD 1
    combine LC GC CD below 10
    combine LC CD below 10
    controller Ana LC GC CD
    no-relief CD 07:03-08:00
    """
  draft = """
    Draft rotation for 06:00-08:00

    NEEDS ANOTHER PERSON
      07:00-08:00  GC  1h

    BOARD ("A > B" is a handover from A to B, and "A + T" is A instructing T)
      From   LC   GC   CD
      06:00  Ana  Ana  Ana
      07:00  Ana  GAP  Ana

    CONTROLLERS
      Ana  works 2h
           06:00-07:00  LC+GC+CD
           07:00-08:00  LC+CD

    QUIET ENOUGH TO MERGE
      LC+GC+CD  below 10  06:00-07:00
      LC+CD     below 10  06:00-08:00

    """
  expect_draft(shift, draft, exit_code: 1)
}

test "someone rests and comes back to a gap, and isn't given other work to join two"
    with scenarios {
  shift = """
    shift 06:00-09:00
    max-work 2h
    min-break 30m
    handover 5m
    position LC
    position GC
    max-time GC 1h
    controller Ana LC
    controller Ben LC
    controller Cy LC GC
    duty Ana 06:00-07:35
    duty Ben 07:30-09:00
    no-relief LC 08:30-09:00
    """
  draft = """
    Draft rotation for 06:00-09:00

    NEEDS ANOTHER PERSON
      07:00-07:35  GC  35m
      08:30-09:00  GC  30m

    BOARD ("A > B" is a handover from A to B, and "A + T" is A instructing T)
      From   LC         GC
      06:00  Ana        Cy
      07:00  Ana        GAP
      07:30  Ana > Ben  GAP > Cy
      07:35  Ben        Cy
      08:30  Ben        GAP

    RELIEFS
      07:30-07:35  Ben takes LC from Ana, who goes off duty
      07:30-07:35  Cy takes GC from whoever fills the gap

    CONTROLLERS
      Ana  works 1h35m
           06:00-07:35  LC
      Ben  works 1h30m
           07:30-07:35  taking over LC
           07:35-09:00  LC
      Cy   works 2h
           06:00-07:00  GC
           07:00-07:30  break
           07:30-07:35  taking over GC
           07:35-08:30  GC
           08:30-09:00  break

    """
  expect_draft(shift, draft, exit_code: 1)
}

test "a handover carries on to save a minute, though that makes one more gap" with scenarios {
  shift = """
    shift 12:00-13:20
    max-work 20m
    min-break 1m
    handover 10m
    position GC
    controller Ana GC
    now 12:18
    sat Ana GC 12:09-12:18
    """
  draft = """
    Draft rotation for 12:18-13:20

    NEEDS ANOTHER PERSON
      12:18-12:19  GC  1m
      12:29-12:40  GC  11m
      12:50-13:01  GC  11m
      13:11-13:20  GC  9m

    BOARD ("A > B" is a handover from A to B, and "A + T" is A instructing T)
      From   GC
      12:18  GAP > Ana
      12:19  Ana
      12:29  GAP
      12:30  GAP > Ana
      12:40  Ana
      12:50  GAP
      12:51  GAP > Ana
      13:01  Ana
      13:11  GAP

    RELIEFS
      12:09-12:19  Ana takes GC from whoever fills the gap
      12:30-12:40  Ana takes GC from whoever fills the gap
      12:51-13:01  Ana takes GC from whoever fills the gap

    CONTROLLERS
      Ana  works 1h
           12:18-12:19  taking over GC
           12:19-12:29  GC
           12:29-12:30  break
           12:30-12:40  taking over GC
           12:40-12:50  GC
           12:50-12:51  break
           12:51-13:01  taking over GC
           13:01-13:11  GC
           13:11-13:20  break

    """
  expect_draft(shift, draft, exit_code: 1)
}

test "a merged desk is handed over whole, though part of it closes early" with scenarios {
  draft = """
    Draft rotation for 06:00-08:30

    Every open position is covered.

    BOARD ("A > B" is a handover from A to B, and "A + T" is A instructing T)
      From   LC         GC         CD
      06:00  Ana        Ana        Ana
      06:50  Ana > Ben  Ana > Ben  Ana > Ben
      06:55  Ben        Ben        Ben
      07:15  Ben        Ben        -
      07:25  Ben > Ana  Ben        -
      07:30  Ana        Ben        -

    RELIEFS
      06:50-06:55  Ben takes LC+GC+CD from Ana, who takes a break
      07:25-07:30  Ana takes LC from Ben, who keeps GC

    CONTROLLERS
      Ana  works 2h
           06:00-06:55  LC+GC+CD
           06:55-07:25  break
           07:25-07:30  taking over LC
           07:30-08:30  LC
      Ben  works 1h40m
           06:50-06:55  taking over LC+GC+CD
           06:55-07:15  LC+GC+CD
           07:15-07:30  LC+GC
           07:30-08:30  GC

    QUIET ENOUGH TO MERGE
      LC+GC+CD  below 10  06:00-07:30

    """
  expect_draft(partly_closing_desk + "duty Ben 06:50-08:30\nno-relief GC 07:20-08:30", draft)
}

test "--log has the whole of a merged desk handed over" with scenarios {
  log = """
    now 07:25
    worked Ana LC 06:00-06:55
    worked Ana GC 06:00-06:55
    worked Ana CD 06:00-06:55
    sat Ben LC 06:50-06:55
    sat Ben GC 06:50-06:55
    sat Ben CD 06:50-06:55
    worked Ben LC 06:55-07:25
    worked Ben GC 06:55-07:25
    worked Ben CD 06:55-07:15

    """
  expect_log(partly_closing_desk + "duty Ben 06:50-08:30", "07:25", log)
}

test "a covered draft that's replanned from its own log keeps the rest of its rotation"
    with scenarios {
  shift = """
    shift 06:00-08:30
    max-work 2h
    handover 5m
    min-break 15m
    position LC
    position GC
    position CD 07:15-08:30
    traffic 06:00-08:30 GC 7 CD 7
    combine GC CD below 15
    controller Ana LC GC
    controller Ben LC CD
    controller Cy LC GC
    practice Ben CD 90m
    training Cy CD 60m
    now 06:16
    worked Ana LC 06:00-06:16
    worked Cy GC 06:00-06:16
    sat Ben LC 06:15-06:16
    """
  draft = """
    Draft rotation for 06:16-08:30

    Every open position is covered.

    BOARD ("A > B" is a handover from A to B, and "A + T" is A instructing T)
      From   LC         GC        CD
      06:16  Ana > Ben  Cy        -
      06:20  Ben        Cy        -
      06:35  Ben        Cy > Ana  -
      06:40  Ben        Ana       -
      06:55  Ben > Cy   Ana       -
      07:00  Cy         Ana       -
      07:15  Cy         Ana       Ben

    RELIEFS
      06:15-06:20  Ben takes LC from Ana, who takes a break
      06:35-06:40  Ana takes GC from Cy, who takes a break
      06:55-07:00  Cy takes LC from Ben, who takes a break

    CONTROLLERS
      Ana  works 2h15m
           06:16-06:20  LC
           06:20-06:35  break
           06:35-06:40  taking over GC
           06:40-08:30  GC
      Ben  works 2h
           06:16-06:20  taking over LC
           06:20-07:00  LC
           07:00-07:15  break
           07:15-08:30  CD
      Cy   works 2h15m
           06:16-06:40  GC
           06:40-06:55  break
           06:55-07:00  taking over LC
           07:00-08:30  LC

    HOURS WANTED
      Ben  practice  CD  1h15m of 1h30m  15m short
      Cy   training  CD  0m of 1h        1h short

    QUIET ENOUGH TO MERGE
      GC+CD  below 15  06:16-08:30

    """
  expect_draft(shift, draft)
}
