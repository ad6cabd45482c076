// What the command drafts around `no-relief` periods.
import server/scenarios
import /src/main { expect_draft, expect_log, expect_refusal }

test "a relief comes early, to end just as a rush starts" with scenarios {
  shift = """
    shift 06:00-09:00
    max-work 2h
    min-break 30m
    handover 5m
    position LC
    no-relief LC 07:12-08:30
    controller Ana LC
    controller Ben LC
    duty Ana 06:00-08:00
    duty Ben 07:07-09:00
    """
  draft = """
    Draft rotation for 06:00-09:00

    Every open position is covered.

    BOARD ("A > B" is a handover from A to B, and "A + T" is A instructing T)
      From   LC
      06:00  Ana
      07:07  Ana > Ben
      07:12  Ben

    RELIEFS
      07:07-07:12  Ben takes LC from Ana, who takes a break

    CONTROLLERS
      Ana  works 1h12m
           06:00-07:12  LC
           07:12-08:00  break
      Ben  works 1h53m
           07:07-07:12  taking over LC
           07:12-09:00  LC

    """
  expect_draft(shift, draft)
}

test "a handover may start just as a rush ends" with scenarios {
  shift = """
    shift 06:00-09:00
    max-work 2h
    min-break 30m
    handover 5m
    position LC
    no-relief LC 07:04-07:53
    controller Ana LC
    controller Ben LC
    duty Ana 06:00-07:58
    duty Ben 07:00-09:00
    """
  draft = """
    Draft rotation for 06:00-09:00

    Every open position is covered.

    BOARD ("A > B" is a handover from A to B, and "A + T" is A instructing T)
      From   LC
      06:00  Ana
      07:53  Ana > Ben
      07:58  Ben

    RELIEFS
      07:53-07:58  Ben takes LC from Ana, who goes off duty

    CONTROLLERS
      Ana  works 1h58m
           06:00-07:58  LC
      Ben  works 1h07m
           07:00-07:53  break
           07:53-07:58  taking over LC
           07:58-09:00  LC

    """
  expect_draft(shift, draft)
}

test "a gap lasts until there's room for a handover between rushes" with scenarios {
  shift = """
    shift 23:00-02:00
    max-work 2h
    min-break 30m
    handover 5m
    position LC
    no-relief LC 23:45-00:10 00:14-00:30
    no-relief LC 00:20-00:40
    controller Ana LC
    duty Ana 23:50-02:00
    """
  draft = """
    Draft rotation for 23:00-02:00

    NEEDS ANOTHER PERSON
      23:00-00:45  LC  1h45m

    BOARD ("A > B" is a handover from A to B, and "A + T" is A instructing T)
      From   LC
      23:00  GAP
      00:40  GAP > Ana
      00:45  Ana

    RELIEFS
      00:40-00:45  Ana takes LC from whoever fills the gap

    CONTROLLERS
      Ana  works 1h20m
           23:50-00:40  break
           00:40-00:45  taking over LC
           00:45-02:00  LC

    """
  expect_draft(shift, draft, exit_code: 1)
}

test "a position opens during a rush, and a trainee comes and goes" with scenarios {
  shift = """
    shift 06:00-08:00
    max-work 2h
    min-break 30m
    handover 5m
    position LC 06:30-07:45
    no-relief LC 06:15-08:00
    controller Ana LC
    controller Tim
    duty Tim 07:00-07:30
    instructor Ana LC
    training Tim LC 30m
    """
  draft = """
    Draft rotation for 06:00-08:00

    Every open position is covered.

    BOARD ("A > B" is a handover from A to B, and "A + T" is A instructing T)
      From   LC
      06:00  -
      06:30  Ana
      07:00  Ana + Tim
      07:30  Ana
      07:45  -

    CONTROLLERS
      Ana  works 1h15m
           06:00-06:30  break
           06:30-07:00  LC
           07:00-07:30  LC, instructing Tim
           07:30-07:45  LC
           07:45-08:00  break
      Tim  works 30m
           07:00-07:30  training on LC

    HOURS WANTED
      Tim  training  LC  30m of 30m  met

    """
  expect_draft(shift, draft)
}

test "a position is split off from one that's in a rush" with scenarios {
  shift = """
    shift 06:00-08:00
    max-work 2h
    min-break 30m
    handover 5m
    position LC
    position GC
    traffic 06:00-07:00 LC 4 GC 3
    traffic 07:00-08:00 LC 30 GC 25
    combine LC GC below 10
    no-relief LC 06:45-07:45
    controller Ana LC GC
    controller Ben GC
    duty Ben 06:55-08:00
    """
  draft = """
    Draft rotation for 06:00-08:00

    Every open position is covered.

    BOARD ("A > B" is a handover from A to B, and "A + T" is A instructing T)
      From   LC   GC
      06:00  Ana  Ana
      06:55  Ana  Ana > Ben
      07:00  Ana  Ben

    RELIEFS
      06:55-07:00  Ben takes GC from Ana, who keeps LC

    CONTROLLERS
      Ana  works 2h
           06:00-07:00  LC+GC
           07:00-08:00  LC
      Ben  works 1h05m
           06:55-07:00  taking over GC
           07:00-08:00  GC

    QUIET ENOUGH TO MERGE
      LC+GC  below 10  06:00-07:00

    """
  expect_draft(shift, draft)
}

test "a handover under way in a rush starts afresh after it" with scenarios {
  shift = """
    shift 08:30-11:00
    max-work 2h
    min-break 30m
    handover 5m
    position LC
    no-relief LC 09:50-10:17
    controller Ana LC
    controller Ben LC
    duty Ana 08:30-10:22
    now 10:00
    worked Ana LC 08:30-10:00
    sat Ben LC 09:58-10:00
    """
  draft = """
    Draft rotation for 10:00-11:00

    Every open position is covered.

    BOARD ("A > B" is a handover from A to B, and "A + T" is A instructing T)
      From   LC
      10:00  Ana
      10:17  Ana > Ben
      10:22  Ben

    RELIEFS
      10:17-10:22  Ben takes LC from Ana, who goes off duty

    CONTROLLERS
      Ana  works 1h52m
           10:00-10:22  LC
      Ben  works 45m
           10:00-10:17  standing by
           10:17-10:22  taking over LC
           10:22-11:00  LC

    """
  expect_draft(shift, draft)
}

const rush_past_a_limit = """
  shift 06:00-09:00
  max-work 2h
  min-break 30m
  handover 5m
  position LC
  no-relief LC 07:30-08:15
  controller Ana LC
  controller Ben LC
  duty Ana 06:00-08:30
  duty Ben 07:26-09:00
  """

test "someone leaves in a rush for their limit, and the gap outlasts it" with scenarios {
  draft = """
    Draft rotation for 06:00-09:00

    NEEDS ANOTHER PERSON
      08:00-08:20  LC  20m

    BOARD ("A > B" is a handover from A to B, and "A + T" is A instructing T)
      From   LC
      06:00  Ana
      08:00  GAP
      08:15  GAP > Ben
      08:20  Ben

    RELIEFS
      08:15-08:20  Ben takes LC from whoever fills the gap

    CONTROLLERS
      Ana  works 2h
           06:00-08:00  LC
           08:00-08:30  break
      Ben  works 45m
           07:26-08:15  break
           08:15-08:20  taking over LC
           08:20-09:00  LC

    """
  expect_draft(rush_past_a_limit, draft, exit_code: 1)
}

test "--log leaves that gap out, and goes up to the shift's end but no further" with scenarios {
  log = """
    now 09:00
    worked Ana LC 06:00-08:00
    sat Ben LC 08:15-08:20
    worked Ben LC 08:20-09:00

    """
  expect_log(rush_past_a_limit, "09:00", log, exit_code: 1)
  message = "--log needs a time after 06:00 and by 09:00, not '09:01'"
  expect_refusal(rush_past_a_limit, message, options: "--log 09:01")
}

test "a handover that's already whole ends at now, even in a rush" with scenarios {
  shift = """
    shift 09:00-11:00
    max-work 2h
    min-break 30m
    handover 5m
    position LC
    no-relief LC 09:45-10:30
    controller Ana LC
    controller Ben LC
    duty Ana 09:00-10:00
    now 10:00
    worked Ana LC 09:00-10:00
    sat Ben LC 09:48-10:00
    """
  draft = """
    Draft rotation for 10:00-11:00

    Every open position is covered.

    BOARD ("A > B" is a handover from A to B, and "A + T" is A instructing T)
      From   LC
      10:00  Ben

    RELIEFS
      09:55-10:00  Ben takes LC from Ana, who goes off duty

    CONTROLLERS
      Ana  works 1h
      Ben  works 1h12m
           10:00-11:00  LC

    """
  expect_draft(shift, draft)
}
