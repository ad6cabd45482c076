import ./examples { draw }
import ./shift_file

const tower = """
  shift 00:00-00:08
  max-work 6m
  min-break 2m
  handover 2m
  position LC
  position GC 00:00-00:06
  controller A LC GC
  controller B LC GC
  controller C GC

  """

// Returns the rule that's broken, given these lines after those of `tower`.
fn violation(lc: Str, gc: Str = "........", facts: Str = "") -> Violation? {
  shift = shift_file.parse(tower + facts) catch e { panic("{e.message}") }
  _ = approve(shift, draw([lc, gc])) catch broken { return broken }
  none
}

test "a relief with a whole handover is approved, and so is a gap" {
  expect violation("AAAABBBB ..BB....", "CCCCCC..") is none
  expect violation("AA...BBB ...BB...") is none
}

test "every minute and position needs a seat" {
  expect approve(shift_file.parse(tower), draw(["........"])) fails :wrong_shape
  expect approve(shift_file.parse(tower), []) fails :wrong_shape
}

test "only someone who is qualified and on duty may work, and only where it's open" {
  expect violation(each("CC......", "AA...... CC......", "ZZ......", "AA...... AA......")) == :unfit
  expect violation("AAAA....", facts: "duty A 00:00-00:03") == :unfit
  expect violation("........", "....CCC. ..CC....") == :unfit
}

test "a handover can't be skipped, cut short or done by someone else" {
  lc = each("AAAABBBB", "AAAABBBB ...B....", "AAAABBBB .BB.....", "AAA.BBBB", ".B...... B.......")
  expect violation(lc) == :short_handover
  expect violation("........", "AAAABB.. ..CC....") == :short_handover
}

test "a handover can't begin before a gap and end in it" {
  expect violation("AAA.BBBB ..BB....") == :short_handover
}

test "nobody starts taking a position back in the minute that they leave it" {
  expect violation(each("AABBAA.. BBAA....", "AA..AA.. ..AA....")) == :taken_straight_back
  log = "now 00:02\nworked A LC 00:00-00:02"
  expect violation("AA..AA.. ..AA....", facts: log) == :taken_straight_back
  expect violation(each("AABBBA.. BB.AA...", "AA...A.. ...AA...")) is none
}

test "nobody works or learns two positions at once" {
  expect violation("AA......", each("AA......", "CCA..... AA......")) == :bad_merge
}

test "positions merge only while their total traffic is known to be below the limit" {
  facts = "combine LC GC below 10\ntraffic 00:00-00:02 LC 5 GC 4\n"
  expect violation("AAA.....", "AA......", facts) is none
  later = each("", "traffic 00:02-00:08 LC 0", "traffic 00:02-00:08 LC 5 GC 5")
  expect violation("AAA.....", "AAA.....", facts + later) == :bad_merge
}

test "handover minutes count toward both people's limits" {
  expect violation("AAAAAAAB .....BB.") == :overworked
  expect violation("AAABBBBB .BB.....") == :overworked
  expect violation("AAAABBBB ..BB....", facts: "max-time LC 5m") == :overstayed
  expect violation("AAAABBBB ..BB....", facts: "max-time LC 6m") is none
}

const lessons = "instructor A LC\ntraining C LC 1h\n"

test "a trainee needs an instructor in charge at every minute" {
  expect violation("AAAABBBB ..BB.... CCCC....", facts: lessons) is none
  lc = each(
    "AAAABBBB ..BB.... CCCCC...",
    "BBBBAAAA ..AA.... ...CC...",
    "AA...... ........ CCC.....",
    "AA...... ........ BB......",
  )
  expect violation(lc, facts: lessons) == :bad_training
}

test "a trainee is on duty, and neither of the pair has another position" {
  lc = "AA...... ........ CC......"
  expect violation(lc, facts: lessons + "duty C 00:01-00:08") == :bad_training
  quiet = "combine LC GC below 1\ntraffic 00:00-00:08 LC 0 GC 0"
  expect violation(lc, each("AA......", "CC......"), lessons + quiet) == :bad_training
}

test "training counts as work" {
  expect violation("....AAAA ..AA.... ....CCCC", "CCC.....", lessons) == :overworked
}

test "nothing is drafted before now, and nobody just walks onto an open position then" {
  expect violation("....AAAA ..AA....", facts: "now 00:02") is none
  expect violation("...AAAA. .AA.....", facts: "now 00:02") == :changed_log
  expect violation("..AAAA..", facts: "now 00:02") == :short_handover
}

test "the log may break any rule, but the draft can't change it or add to the harm" {
  facts = "now 00:04\nworked A LC 00:00-00:04\nworked A GC 00:00-00:04\nmax-time GC 2m"
  expect violation("AAAAAA..", "AAAA....", facts) is none
  expect violation("AAAAAA..", "AAA.....", facts) == :changed_log
  expect violation("AAAAAAA.", "AAAA....", facts) == :overworked
  expect violation("AAAA....", "AAAAA...", facts) == :overstayed
  expect violation("AAAAA...", "AAAAA...", facts) == :bad_merge
}

test "whoever is logged in charge at the shift's start has to hand over" {
  facts = "worked A LC 23:59-00:00"
  expect violation("AAABB.... .BB......", ".........", facts) is none
  expect violation("ABB......", ".........", facts) == :short_handover
}

test "minutes sat count toward a limit, and only the log can have them" {
  shift = shift_file.parse(tower + "now 00:02\nsat A LC 00:00-00:02\nmax-time LC 3m")
  expect approve(shift, shift.log + draw(["...... AA....", "......"])) fails :overstayed
  expect approve(shift, shift.log + shift.log + draw(["....", "...."])) fails :unfit
}

test "minutes sat count toward a handover, if they're with the same giver" {
  shift = shift_file.parse(tower + "now 00:02\nworked A LC 00:00-00:02\nsat B LC 00:01-00:02")
  _ = approve(shift, shift.log + draw(["ABB... B.....", "......"]))
  hasty = each("BBB...", ".BB... B.....", "ABB...")
  expect approve(shift, shift.log + draw([hasty, "......"])) fails :short_handover
}

test "a handover may touch a rush of its position, but have no minute in it" {
  lc = each("AAAABBBB ..BB....", "AA..BBBB ..BB....")
  expect violation(lc, facts: "no-relief LC 00:00-00:02 00:04-00:08") is none
  expect violation(lc, facts: "no-relief GC 00:00-00:08") is none
  period = each("00:00-00:03", "00:03-00:04", "00:00-00:08")
  expect violation(lc, facts: "no-relief LC {period}") == :handover_in_rush
}

test "a rush may have logged handovers, and trainees who come and go" {
  facts = "no-relief LC 00:00-00:08\n"
  expect violation("AAAAAA.. ........ ..CC....", facts: facts + lessons) is none
  log = "now 00:02\nworked A LC 00:00-00:02\nsat B LC 00:00-00:02"
  shift = shift_file.parse(tower + facts + log)
  _ = approve(shift, shift.log + draw(["BBB...", "......"]))
}
