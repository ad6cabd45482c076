// How the command takes up a shift at `now`.
import server/scenarios
import /src/main { expect_draft }

test "the draft and its exit code cover only now onward" with scenarios {
  shift = """
    shift 06:00-09:00
    max-work 2h
    min-break 30m
    handover 5m
    position LC 06:00-07:00 08:10-09:00
    position GC 06:00-07:00
    traffic 06:00-09:00 LC 1 GC 1
    combine LC GC below 5
    controller Ana LC
    controller Ben GC
    duty Ben 06:00-08:00
    now 08:00
    """
  draft = """
    Draft rotation for 08:00-09:00

    Every open position is covered.

    BOARD ("A > B" is a handover from A to B, and "A + T" is A instructing T)
      From   LC   GC
      08:00  -    -
      08:10  Ana  -

    CONTROLLERS
      Ana  works 50m
           08:00-08:10  break
           08:10-09:00  LC
      Ben  works 0m

    QUIET ENOUGH TO MERGE
      LC+GC  below 5  08:00-09:00

    """
  expect_draft(shift, draft)
}

test "someone who goes home at now leaves a gap, and has only their total" with scenarios {
  shift = """
    shift 06:00-12:00
    max-work 2h
    min-break 30m
    handover 5m
    position LC
    controller Ana LC
    controller Ben LC
    duty Ana 06:00-10:00
    worked Ben LC 07:50-09:50
    sat Ana LC 09:45-09:50
    worked Ana LC 09:50-10:00
    now 10:00
    """
  draft = """
    Draft rotation for 10:00-12:00

    NEEDS ANOTHER PERSON
      10:00-10:25  LC  25m

    BOARD ("A > B" is a handover from A to B, and "A + T" is A instructing T)
      From   LC
      10:00  GAP
      10:20  GAP > Ben
      10:25  Ben

    RELIEFS
      10:20-10:25  Ben takes LC from whoever fills the gap

    CONTROLLERS
      Ana  works 15m
      Ben  works 3h40m
           10:00-10:20  break
           10:20-10:25  taking over LC
           10:25-12:00  LC

    """
  expect_draft(shift, draft, exit_code: 1)
}

test "a handover under way carries on, and its relief has its whole times" with scenarios {
  shift = """
    shift 08:30-11:00
    max-work 2h
    min-break 30m
    handover 5m
    position LC
    controller Ana LC
    controller Ben LC
    duty Ana 08:30-10:03
    now 10:00
    worked Ana LC 08:30-10:00
    sat Ben LC 09:58-10:00
    """
  draft = """
    Draft rotation for 10:00-11:00

    Every open position is covered.

    BOARD ("A > B" is a handover from A to B, and "A + T" is A instructing T)
      From   LC
      10:00  Ana > Ben
      10:03  Ben

    RELIEFS
      09:58-10:03  Ben takes LC from Ana, who goes off duty

    CONTROLLERS
      Ana  works 1h33m
           10:00-10:03  LC
      Ben  works 1h02m
           10:00-10:03  taking over LC
           10:03-11:00  LC

    """
  expect_draft(shift, draft)
}

test "a covered draft that's replanned from its own log keeps the rest of its rotation"
    with scenarios {
  shift = """
    shift 06:00-08:30
    max-work 2h
    handover 5m
    min-break 15m
    position LC
    position GC
    position CD 07:15-08:30
    traffic 06:00-08:30 GC 7 CD 7
    combine GC CD below 15
    controller Ana LC GC
    controller Ben LC CD
    controller Cy LC GC
    practice Ben CD 90m
    training Cy CD 60m
    now 06:16
    worked Ana LC 06:00-06:16
    worked Cy GC 06:00-06:16
    sat Ben LC 06:15-06:16
    """
  draft = """
    Draft rotation for 06:16-08:30

    Every open position is covered.

    BOARD ("A > B" is a handover from A to B, and "A + T" is A instructing T)
      From   LC         GC        CD
      06:16  Ana > Ben  Cy        -
      06:20  Ben        Cy        -
      06:35  Ben        Cy > Ana  -
      06:40  Ben        Ana       -
      06:55  Ben > Cy   Ana       -
      07:00  Cy         Ana       -
      07:15  Cy         Ana       Ben

    RELIEFS
      06:15-06:20  Ben takes LC from Ana, who takes a break
      06:35-06:40  Ana takes GC from Cy, who takes a break
      06:55-07:00  Cy takes LC from Ben, who takes a break

    CONTROLLERS
      Ana  works 2h15m
           06:16-06:20  LC
           06:20-06:35  break
           06:35-06:40  taking over GC
           06:40-08:30  GC
      Ben  works 2h
           06:16-06:20  taking over LC
           06:20-07:00  LC
           07:00-07:15  break
           07:15-08:30  CD
      Cy   works 2h15m
           06:16-06:40  GC
           06:40-06:55  break
           06:55-07:00  taking over LC
           07:00-08:30  LC

    HOURS WANTED
      Ben  practice  CD  1h15m of 1h30m  15m short
      Cy   training  CD  0m of 1h        1h short

    QUIET ENOUGH TO MERGE
      GC+CD  below 15  06:16-08:30

    """
  expect_draft(shift, draft)
}
