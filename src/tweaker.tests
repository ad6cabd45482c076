import ./examples { shift_from, usual_limits }
import ./tactic { Tactic }

// Whatever else a shift has, the search has to be able to make every choice that it could use.
test "tweaks can change each part of a tactic" {
  merge = each("", "combine LC GC below 5")
  learners = each("", "practice Ana LC 1h\npractice Ben GC 1h")
  log = each("", "now 06:30\nsat Ben LC 06:29-06:30")
  rush = each("", "no-relief GC 07:00-07:15")
  closing = each("", "06:00-07:30")
  shift = shift_from("""
    shift 06:00-08:00
    {usual_limits}
    position LC
    position GC {closing}
    controller Ana LC GC
    controller Ben LC GC
    {[merge, learners, log, rush].join("\n")}
    """)

  tweaker = Tweaker(shift)
  expect tweaker.bag.count(kind => kind is :lead) >= 3

  var rng = random.new(0)
  tactics = List.filled_by(1000, _ => {
    var tactic = Tactic.plain(shift)
    tactic.apply(tweaker.draw(edit rng))
    tactic
  })

  for one in 0..2 {
    expect tactics.any(tactic => tactic.leads[one] > tactic.leads[1 - one])
    expect tactics.any(tactic => tactic.favor[one] > tactic.favor[1 - one])
  }

  expect tactics.any(tactic => tactic.leads.all(lead => lead > 0))
  expect tactics.any(tactic => tactic.shortest_stint > 1)
  expect tactics.any(tactic => not tactic.keeps_round_times)
  expect tactics.any(tactic => not tactic.seeks_hours)
  expect tactics.any(tactic => not tactic.trains)
  expect tactics.any(tactic => tactic.uses_stand_ins)
  expect tactics.any(tactic => tactic.moves_on)
  expect tactics.any(tactic => not tactic.cuts_breaks)
  expect merge == "" or tactics.any(tactic => tactic.prefers_merges)
  expect merge == "" or tactics.any(tactic => tactic.splits_desks)
  expect learners == "" or tactics.any(tactic => tactic.takes_turns)
  expect log == "" or tactics.any(tactic => not tactic.dropped.is_empty())
  expect rush == "" or tactics.any(tactic => not tactic.foresees_rushes)
  expect closing == "" or tactics.any(tactic => tactic.frees_for_rest)
}
