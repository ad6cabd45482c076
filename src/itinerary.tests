import ./examples { draw, shift_from }

const tower = """
  shift 00:00-00:10
  max-work 1h
  min-break 3m
  handover 1m
  position LC
  position GC
  traffic 00:00-00:10 LC 1 GC 1
  combine LC GC below 5
  controller A LC GC
  controller B LC GC
  controller C GC

  """

fn drawn(lc: Str, gc: Str, facts: Str = "") -> Rotation {
  rotation.approve(shift_from(tower + facts), draw([lc, gc]))
}

fn lines(entries: [Entry]) -> List<Text> {
  entries.map(entry => "{entry.span.start}-{entry.span.end} {entry.text}")
}

test "a chain reads as one relief that frees the next" {
  chain = drawn("AAAABBBBBB ...B......", "BBBCCCCCCC ..C.......", "duty A 00:00-00:04")
  expect lines(reliefs(chain))
    == ["2-3 C takes GC from B, who moves on to LC", "3-4 B takes LC from A, who goes off duty"]

  expect lines(day(chain, 0)) == ["0-4 LC"]
  expect lines(day(chain, 1)) == ["0-3 GC", "3-4 taking over LC", "4-10 LC"]
}

test "a merged desk is named whole, and a short pause isn't called a break" {
  merged = drawn("AAAAABBBBB ....B.....", "BBAAABBBAA .A..B..A..")
  expect lines(reliefs(merged)) == [
    "1-2 A takes GC from B, who stands by",
    "4-5 B takes LC+GC from A, who stands by",
    "7-8 A takes GC from B, who keeps LC",
  ]

  expect lines(day(merged, 0)) == [
    "0-1 LC",
    "1-2 LC, taking over GC",
    "2-5 LC+GC",
    "5-7 standing by",
    "7-8 taking over GC",
    "8-10 GC",
  ]
}

test "training shows in both people's days" {
  lesson =
    drawn("AAAAAABBBB .....B.... CCC.......", "..........", "instructor A LC\ntraining C LC 3m")
  expect lines(reliefs(lesson)) == ["5-6 B takes LC from A, who takes a break"]
  expect lines(day(lesson, 0)) == ["0-3 LC, instructing C", "3-6 LC", "6-10 break"]
  expect lines(day(lesson, 2)) == ["0-3 training on LC", "3-10 break"]
}
