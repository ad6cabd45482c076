import ./examples { draw, shift_from, usual_limits }
import ./planner

test "the time is after now, and may be the shift's end" {
  night = shift_from("shift 22:00-06:00\n{usual_limits}position LC\nnow 23:00")
  expect ["23:01", "24:00", "6:00"].map(time => end_minute(night, time)) == [61, 120, 480]
  expect end_minute(night, each("23:00", "22:59", "22:00", "06:01", "", "11", "25:00")) is none
  expect end_minute(shift_from("shift 06:00-06:00\n{usual_limits}position LC"), "06:00") == 24 * 60
}

test "lines are whole, and sorted by start, then controller, then position" {
  shift = shift_from("""
    shift 00:00-00:06
    max-work 1h
    min-break 3m
    handover 2m
    position LC
    position GC
    controller Zoe LC GC
    controller Ben LC GC
    controller Abe
    instructor Zoe GC
    training Abe GC 1h
    now 00:01
    sat Abe GC 23:59-00:01
    worked Ben LC 00:00-00:01 23:59-00:00 23:59-00:01
    worked Zoe GC 23:59-00:01
    sat Ben GC 23:59-00:00
    sat Zoe LC 23:59-00:00
    """)
  rotation = rotation.approve(shift, shift.log + draw(["BB...", "AAAAA ..... CC.CC"]))
  expected = """
    now 00:05
    sat Zoe LC 23:59-00:00
    worked Zoe GC 23:59-00:05
    worked Ben LC 23:59-00:03
    sat Ben GC 23:59-00:00
    sat Abe GC 23:59-00:03
    sat Abe GC 00:04-00:05

    """
  expect render(rotation, 6) == expected
}

test "the log goes back 24 hours at most, and is sorted as it's cut" {
  file = """
    shift 06:00-06:00
    max-work 48h
    min-break 20m
    handover 5m
    position LC
    position GC 06:00-06:01
    controller Ana LC GC
    controller Ben LC GC

    """
  log = "now 17:00\nworked Ben LC 18:00-17:00\nworked Ana GC 18:00-18:30 19:00-21:00\nduty Ana 06:00-07:00"
  rotation = planner.plan(shift_from(file + log), 1)
  printed = render(rotation, end_minute(rotation.shift, "20:00") else panic("it's in the shift"))
  expect printed == "now 20:00\nworked Ana GC 20:00-21:00\nworked Ben LC 20:00-20:00\n"
  expect shift_from(file + printed).log.count(row => row[0].responsible == 1) == 24 * 60
}
