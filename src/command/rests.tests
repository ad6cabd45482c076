// What the command calls a break, and what it calls standing by.
import server/scenarios
import /src/main { expect_draft }

test "someone who starts rested is on a break until their first work" with scenarios {
  shift = """
    shift 06:00-09:00
    max-work 2h
    min-break 30m
    handover 5m
    position LC 06:20-08:20
    controller Ana LC
    """
  draft = """
    Draft rotation for 06:00-09:00

    Every open position is covered.

    BOARD ("A > B" is a handover from A to B, and "A + T" is A instructing T)
      From   LC
      06:00  -
      06:20  Ana
      08:20  -

    CONTROLLERS
      Ana  works 2h
           06:00-06:20  break
           06:20-08:20  LC
           08:20-09:00  break

    """
  expect_draft(shift, draft)
}

test "someone who comes on duty just before a handover is on a break until then" with scenarios {
  shift = """
    shift 06:00-09:55
    max-work 2h
    min-break 30m
    handover 5m
    position LC
    controller Ana LC
    controller Ben LC
    duty Ana 06:00-08:00
    duty Ben 07:45-09:55
    """
  draft = """
    Draft rotation for 06:00-09:55

    Every open position is covered.

    BOARD ("A > B" is a handover from A to B, and "A + T" is A instructing T)
      From   LC
      06:00  Ana
      07:55  Ana > Ben
      08:00  Ben

    RELIEFS
      07:55-08:00  Ben takes LC from Ana, who goes off duty

    CONTROLLERS
      Ana  works 2h
           06:00-08:00  LC
      Ben  works 2h
           07:45-07:55  break
           07:55-08:00  taking over LC
           08:00-09:55  LC

    """
  expect_draft(shift, draft)
}

test "time off duty counts toward a full break, on both sides of it" with scenarios {
  shift = """
    shift 23:00-02:30
    max-work 2h
    min-break 30m
    handover 5m
    position LC 23:00-00:00 00:30-02:30
    controller Ana LC
    duty Ana 23:00-00:10 00:20-02:30
    """
  draft = """
    Draft rotation for 23:00-02:30

    Every open position is covered.

    BOARD ("A > B" is a handover from A to B, and "A + T" is A instructing T)
      From   LC
      23:00  Ana
      00:00  -
      00:30  Ana

    CONTROLLERS
      Ana  works 3h
           23:00-00:00  LC
           00:00-00:10  break
           00:20-00:30  break
           00:30-02:30  LC

    """
  expect_draft(shift, draft)
}

test "a rest that's a minute short is standing by, on both sides of time off duty" with scenarios {
  shift = """
    shift 06:00-08:00
    max-work 2h
    min-break 30m
    handover 5m
    position LC 06:00-07:00 07:29-08:00
    controller Ana LC
    duty Ana 06:00-07:10 07:20-08:00
    """
  draft = """
    Draft rotation for 06:00-08:00

    Every open position is covered.

    BOARD ("A > B" is a handover from A to B, and "A + T" is A instructing T)
      From   LC
      06:00  Ana
      07:00  -
      07:29  Ana

    CONTROLLERS
      Ana  works 1h31m
           06:00-07:00  LC
           07:00-07:10  standing by
           07:20-07:29  standing by
           07:29-08:00  LC

    """
  expect_draft(shift, draft)
}

test "only a short rest between two spells of work is standing by" with scenarios {
  shift = """
    shift 06:00-08:10
    max-work 2h
    min-break 30m
    handover 5m
    position LC 06:01-07:00 07:20-08:01
    controller Ana LC
    controller Tim
    duty Tim 07:00-07:10
    """
  draft = """
    Draft rotation for 06:00-08:10

    Every open position is covered.

    BOARD ("A > B" is a handover from A to B, and "A + T" is A instructing T)
      From   LC
      06:00  -
      06:01  Ana
      07:00  -
      07:20  Ana
      08:01  -

    CONTROLLERS
      Ana  works 1h40m
           06:00-06:01  break
           06:01-07:00  LC
           07:00-07:20  standing by
           07:20-08:01  LC
           08:01-08:10  break
      Tim  works 0m
           07:00-07:10  break

    """
  expect_draft(shift, draft)
}
