// Lines that the command refuses, and some like them that it accepts.
import server/scenarios
import /src/main { expect_draft, expect_refusal, small_shift }

test "a duty line that overlaps an earlier one is refused" with scenarios {
  shift = """
    shift 07:00-09:00
    max-work 2h
    min-break 30m
    handover 5m
    position LC
    controller Dee LC
    duty Dee 07:00-09:00
    now 08:00
    worked Dee LC 07:00-08:00
    duty Dee 07:00-08:00
    """
  message = "Dee already has duty for part of 07:00-08:00, so change the earlier duty line instead"
  expect_refusal(shift, "line 10: {message}", options: each("", "--log 08:30"))
}

test "duty lines that touch add up, and so do the periods of one line" with scenarios {
  shift = """
    shift 23:00-01:00
    max-work 2h
    min-break 30m
    handover 5m
    position LC
    controller Dee LC
    duty Dee 00:00-00:40 00:30-01:00
    duty Dee 23:00-00:00
    """
  draft = """
    Draft rotation for 23:00-01:00

    Every open position is covered.

    BOARD ("A > B" is a handover from A to B, and "A + T" is A instructing T)
      From   LC
      23:00  Dee

    CONTROLLERS
      Dee  works 2h
           23:00-01:00  LC

    """
  expect_draft(shift, draft)
}

test "a wrong no-relief line is refused by its number" with scenarios {
  shift = small_shift.replace("09:00", "08:00").replace("20m", "30m")
  expect_refusal(
    shift + "no-relief GC 07:00-07:30\n",
    "line 7: no earlier line declares the position 'GC'",
  )
  expect_refusal(shift + "no-relief LC 07:30-08:01\n", "line 7: 07:30-08:01 isn't within the shift")
}

test "of two lines that clash, the later is named" with scenarios {
  shift = """
    shift 06:00-12:00
    max-work 2h
    min-break 30m
    handover 5m
    position LC
    controller Ana LC
    controller Ben LC
    now 10:00
    worked Ben LC 06:30-08:30
    worked Ana LC 08:29-10:00
    """
  expect_refusal(shift, "line 10: Ben is in charge of LC for part of 08:29-10:00")
}
