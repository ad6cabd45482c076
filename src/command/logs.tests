// What logged work counts toward, and what `--log` prints.
import server/scenarios
import /src/main { expect_draft, expect_log, small_shift }

const logged_until_ten = """
  shift 06:00-12:00
  max-work 2h
  min-break 30m
  handover 5m
  position LC
  controller Ana LC
  controller Ben LC
  duty Ana 06:00-10:40
  duty Ben 06:00-08:30 10:20-12:00
  now 10:00
  worked Ben LC 06:30-08:30
  sat Ana LC 08:25-08:30
  worked Ana LC 08:30-10:00
  """

test "a logged handover counts toward the next break" with scenarios {
  draft = """
    Draft rotation for 10:00-12:00

    Every open position is covered.

    BOARD ("A > B" is a handover from A to B, and "A + T" is A instructing T)
      From   LC
      10:00  Ana
      10:20  Ana > Ben
      10:25  Ben

    RELIEFS
      10:20-10:25  Ben takes LC from Ana, who takes a break

    CONTROLLERS
      Ana  works 2h
           10:00-10:25  LC
           10:25-10:40  break
      Ben  works 3h40m
           10:20-10:25  taking over LC
           10:25-12:00  LC

    """
  expect_draft(logged_until_ten, draft)
}

test "work before the shift counts toward a limit, but not toward the total" with scenarios {
  shift = """
    shift 00:10-02:00
    max-work 2h
    min-break 30m
    handover 5m
    position LC
    max-time LC 90m
    controller Ana LC
    worked Ana LC 23:10-00:10
    """
  draft = """
    Draft rotation for 00:10-02:00

    NEEDS ANOTHER PERSON
      00:40-01:15  LC  35m

    BOARD ("A > B" is a handover from A to B, and "A + T" is A instructing T)
      From   LC
      00:10  Ana
      00:40  GAP
      01:10  GAP > Ana
      01:15  Ana

    RELIEFS
      01:10-01:15  Ana takes LC from whoever fills the gap

    CONTROLLERS
      Ana  works 1h20m
           00:10-00:40  LC
           00:40-01:10  break
           01:10-01:15  taking over LC
           01:15-02:00  LC

    """
  expect_draft(shift, draft, exit_code: 1)
}

test "a session carries on, and logged time counts toward hours and rests" with scenarios {
  shift = """
    shift 08:00-10:30
    max-work 2h
    min-break 30m
    handover 5m
    position LC 08:00-09:50 10:10-10:30
    position GC
    controller Ana GC
    controller Ben LC
    controller Tim
    instructor Ana GC
    practice Ben LC 2h
    training Tim GC 90m
    now 10:00
    worked Ben LC 07:00-08:20 09:00-09:50
    worked Ana GC 09:00-10:00
    sat Tim GC 09:00-10:00
    """
  draft = """
    Draft rotation for 10:00-10:30

    Every open position is covered.

    BOARD ("A > B" is a handover from A to B, and "A + T" is A instructing T)
      From   LC   GC
      10:00  -    Ana + Tim
      10:10  Ben  Ana + Tim

    CONTROLLERS
      Ana  works 1h30m
           10:00-10:30  GC, instructing Tim
      Ben  works 1h30m
           10:00-10:10  standing by
           10:10-10:30  LC
      Tim  works 1h30m
           10:00-10:30  training on GC

    HOURS WANTED
      Ben  practice  LC  1h30m of 2h     30m short
      Tim  training  GC  1h30m of 1h30m  met

    """
  expect_draft(shift, draft)
}

test "--log prints the logged and the drafted work, in place of the draft" with scenarios {
  log = """
    now 11:00
    worked Ben LC 06:30-08:30
    sat Ana LC 08:25-08:30
    worked Ana LC 08:30-10:25
    sat Ben LC 10:20-10:25
    worked Ben LC 10:25-11:00

    """
  expect_log(logged_until_ten, "11:00", log)
}

test "--log has the draft's exit code, even for a gap after its time" with scenarios {
  expect_log(small_shift, "07:00", "now 07:00\nworked Ana LC 06:00-07:00\n", exit_code: 1)
}
