// What the command drafts to avoid a gap, or to keep one short.
import server/scenarios
import /src/main { expect_draft }

test "someone rests and comes back to a gap, and isn't given other work to join two"
    with scenarios {
  shift = """
    shift 06:00-09:00
    max-work 2h
    min-break 30m
    handover 5m
    position LC
    position GC
    max-time GC 1h
    controller Ana LC
    controller Ben LC
    controller Cy LC GC
    duty Ana 06:00-07:35
    duty Ben 07:30-09:00
    no-relief LC 08:30-09:00
    """
  draft = """
    Draft rotation for 06:00-09:00

    NEEDS ANOTHER PERSON
      07:00-07:35  GC  35m
      08:30-09:00  GC  30m

    BOARD ("A > B" is a handover from A to B, and "A + T" is A instructing T)
      From   LC         GC
      06:00  Ana        Cy
      07:00  Ana        GAP
      07:30  Ana > Ben  GAP > Cy
      07:35  Ben        Cy
      08:30  Ben        GAP

    RELIEFS
      07:30-07:35  Ben takes LC from Ana, who goes off duty
      07:30-07:35  Cy takes GC from whoever fills the gap

    CONTROLLERS
      Ana  works 1h35m
           06:00-07:35  LC
      Ben  works 1h30m
           07:30-07:35  taking over LC
           07:35-09:00  LC
      Cy   works 2h
           06:00-07:00  GC
           07:00-07:30  break
           07:30-07:35  taking over GC
           07:35-08:30  GC
           08:30-09:00  break

    """
  expect_draft(shift, draft, exit_code: 1)
}

test "a handover carries on to save a minute, though that makes one more gap" with scenarios {
  shift = """
    shift 12:00-13:20
    max-work 20m
    min-break 1m
    handover 10m
    position GC
    controller Ana GC
    now 12:18
    sat Ana GC 12:09-12:18
    """
  draft = """
    Draft rotation for 12:18-13:20

    NEEDS ANOTHER PERSON
      12:18-12:19  GC  1m
      12:29-12:40  GC  11m
      12:50-13:01  GC  11m
      13:11-13:20  GC  9m

    BOARD ("A > B" is a handover from A to B, and "A + T" is A instructing T)
      From   GC
      12:18  GAP > Ana
      12:19  Ana
      12:29  GAP
      12:30  GAP > Ana
      12:40  Ana
      12:50  GAP
      12:51  GAP > Ana
      13:01  Ana
      13:11  GAP

    RELIEFS
      12:09-12:19  Ana takes GC from whoever fills the gap
      12:30-12:40  Ana takes GC from whoever fills the gap
      12:51-13:01  Ana takes GC from whoever fills the gap

    CONTROLLERS
      Ana  works 1h
           12:18-12:19  taking over GC
           12:19-12:29  GC
           12:29-12:30  break
           12:30-12:40  taking over GC
           12:40-12:50  GC
           12:50-12:51  break
           12:51-13:01  taking over GC
           13:01-13:11  GC
           13:11-13:20  break

    """
  expect_draft(shift, draft, exit_code: 1)
}

test "a trainee leaves a session to cover a position" with scenarios {
  shift = """
    shift 06:00-07:30
    max-work 2h
    min-break 30m
    handover 5m
    position LC
    position GC
    controller Ana GC
    controller Ben LC
    controller Tim LC
    duty Ben 06:00-07:00
    instructor Ana GC
    training Tim GC 2h
    """
  draft = """
    Draft rotation for 06:00-07:30

    Every open position is covered.

    BOARD ("A > B" is a handover from A to B, and "A + T" is A instructing T)
      From   LC         GC
      06:00  Ben        Ana + Tim
      06:55  Ben > Tim  Ana
      07:00  Tim        Ana

    RELIEFS
      06:55-07:00  Tim takes LC from Ben, who goes off duty

    CONTROLLERS
      Ana  works 1h30m
           06:00-06:55  GC, instructing Tim
           06:55-07:30  GC
      Ben  works 1h
           06:00-07:00  LC
      Tim  works 1h30m
           06:00-06:55  training on GC
           06:55-07:00  taking over LC
           07:00-07:30  LC

    HOURS WANTED
      Tim  training  GC  55m of 2h  1h05m short

    """
  expect_draft(shift, draft)
}
