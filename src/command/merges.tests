// What the command drafts when merged positions are split or handed over.
import server/scenarios
import /src/examples { partly_closing_desk }
import /src/main { expect_draft, expect_log }

test "when a merge of three ends, two are kept if another line allows them" with scenarios {
  shift = """
    shift 06:00-08:00
    max-work 2h
    min-break 30m
    handover 5m
    position LC
    position GC
    position CD
    traffic 06:00-07:00 LC 2 GC 2 CD 1
    traffic 07:00-08:00 LC 4 GC 30 CD 1
    combine LC GC CD below 10
    combine LC CD below 10
    controller Ana LC GC CD
    no-relief CD 07:03-08:00
    """
  draft = """
    Draft rotation for 06:00-08:00

    NEEDS ANOTHER PERSON
      07:00-08:00  GC  1h

    BOARD ("A > B" is a handover from A to B, and "A + T" is A instructing T)
      From   LC   GC   CD
      06:00  Ana  Ana  Ana
      07:00  Ana  GAP  Ana

    CONTROLLERS
      Ana  works 2h
           06:00-07:00  LC+GC+CD
           07:00-08:00  LC+CD

    QUIET ENOUGH TO MERGE
      LC+GC+CD  below 10  06:00-07:00
      LC+CD     below 10  06:00-08:00

    """
  expect_draft(shift, draft, exit_code: 1)
}

test "a logged merge that has to end at now keeps the position that's listed first" with scenarios {
  shift = """
    shift 06:00-11:00
    max-work 2h
    min-break 30m
    handover 5m
    position LC
    position GC
    traffic 06:00-10:00 LC 4 GC 3
    traffic 10:00-11:00 LC 20 GC 15
    combine LC GC below 10
    controller Ana LC GC
    controller Dee GC
    now 10:00
    worked Dee GC 07:00-09:40
    worked Ana LC 09:00-10:00
    worked Ana GC 09:40-10:00
    """
  draft = """
    Draft rotation for 10:00-11:00

    NEEDS ANOTHER PERSON
      10:00-10:15  GC  15m

    BOARD ("A > B" is a handover from A to B, and "A + T" is A instructing T)
      From   LC   GC
      10:00  Ana  GAP
      10:10  Ana  GAP > Dee
      10:15  Ana  Dee

    RELIEFS
      10:10-10:15  Dee takes GC from whoever fills the gap

    CONTROLLERS
      Ana  works 2h
           10:00-11:00  LC
      Dee  works 3h30m
           10:00-10:10  break
           10:10-10:15  taking over GC
           10:15-11:00  GC

    QUIET ENOUGH TO MERGE
      LC+GC  below 10  never

    """
  expect_draft(shift, draft, exit_code: 1)
}

test "a merged desk is handed over whole, though part of it closes early" with scenarios {
  draft = """
    Draft rotation for 06:00-08:30

    Every open position is covered.

    BOARD ("A > B" is a handover from A to B, and "A + T" is A instructing T)
      From   LC         GC         CD
      06:00  Ana        Ana        Ana
      06:50  Ana > Ben  Ana > Ben  Ana > Ben
      06:55  Ben        Ben        Ben
      07:15  Ben        Ben        -
      07:25  Ben > Ana  Ben        -
      07:30  Ana        Ben        -

    RELIEFS
      06:50-06:55  Ben takes LC+GC+CD from Ana, who takes a break
      07:25-07:30  Ana takes LC from Ben, who keeps GC

    CONTROLLERS
      Ana  works 2h
           06:00-06:55  LC+GC+CD
           06:55-07:25  break
           07:25-07:30  taking over LC
           07:30-08:30  LC
      Ben  works 1h40m
           06:50-06:55  taking over LC+GC+CD
           06:55-07:15  LC+GC+CD
           07:15-07:30  LC+GC
           07:30-08:30  GC

    QUIET ENOUGH TO MERGE
      LC+GC+CD  below 10  06:00-07:30

    """
  expect_draft(partly_closing_desk + "duty Ben 06:50-08:30\nno-relief GC 07:20-08:30", draft)
}

test "--log has the whole of a merged desk handed over" with scenarios {
  log = """
    now 07:25
    worked Ana LC 06:00-06:55
    worked Ana GC 06:00-06:55
    worked Ana CD 06:00-06:55
    sat Ben LC 06:50-06:55
    sat Ben GC 06:50-06:55
    sat Ben CD 06:50-06:55
    worked Ben LC 06:55-07:25
    worked Ben GC 06:55-07:25
    worked Ben CD 06:55-07:15

    """
  expect_log(partly_closing_desk + "duty Ben 06:50-08:30", "07:25", log)
}

test "a merge ends at its traffic limit, and doesn't resume without a figure" with scenarios {
  shift = """
    shift 06:00-07:30
    max-work 2h
    min-break 30m
    handover 5m
    position LC
    position GC
    traffic 06:00-06:40 LC 5 GC 4
    traffic 06:40-07:00 LC 5 GC 5
    traffic 07:00-07:30 LC 1
    combine LC GC below 10
    controller Ana LC GC
    """
  draft = """
    Draft rotation for 06:00-07:30

    NEEDS ANOTHER PERSON
      06:40-07:30  GC  50m

    BOARD ("A > B" is a handover from A to B, and "A + T" is A instructing T)
      From   LC   GC
      06:00  Ana  Ana
      06:40  Ana  GAP

    CONTROLLERS
      Ana  works 1h30m
           06:00-06:40  LC+GC
           06:40-07:30  LC

    QUIET ENOUGH TO MERGE
      LC+GC  below 10  06:00-06:40

    """
  expect_draft(shift, draft, exit_code: 1)
}

test "a merge that ends as a rush starts keeps that position" with scenarios {
  shift = """
    shift 06:00-07:00
    max-work 2h
    min-break 30m
    handover 5m
    position LC
    position GC
    traffic 06:00-06:40 LC 5 GC 4
    traffic 06:40-07:00 LC 5 GC 30
    combine LC GC below 10
    no-relief GC 06:40-07:00
    controller Ana LC GC
    """
  draft = """
    Draft rotation for 06:00-07:00

    NEEDS ANOTHER PERSON
      06:40-07:00  LC  20m

    BOARD ("A > B" is a handover from A to B, and "A + T" is A instructing T)
      From   LC   GC
      06:00  Ana  Ana
      06:40  GAP  Ana

    CONTROLLERS
      Ana  works 1h
           06:00-06:40  LC+GC
           06:40-07:00  GC

    QUIET ENOUGH TO MERGE
      LC+GC  below 10  06:00-06:40

    """
  expect_draft(shift, draft, exit_code: 1)
}
