import ./examples { partly_closing_desk, shift_from, usual_limits }
import ./worlds { SmallWorld }

fn plan_for(hours: Str, facts: Str) -> Rotation {
  plan(shift_from("shift {hours}\n{usual_limits}{facts}"), 2)
}

// Says who is responsible for a position from `now` on, as in "Ana 120, GAP 25".
fn stints(rotation: Rotation, position: Int) -> Text {
  runs = rotation.rows[rotation.shift.now()..].chunks_by(row => row[position].responsible)
  runs
    .map(run => {
      name = if run[0][position].responsible is some(who) {
        rotation.shift.controllers[who].name[..]
      } else {
        "GAP"
      }

      "{name} {run.size}"
    })
    .join(", ")
}

test "two people take turns at one position" {
  rotation = plan_for("06:00-09:55", "position LC\ncontroller Ana LC\ncontroller Ben LC")
  expect ["Ana 120, Ben 115", "Ben 120, Ana 115"].has(stints(rotation, 0))
}

test "someone who is alone still gets a break, and a handover after it" {
  rotation = plan_for("06:00-10:20", "position LC\ncontroller Ana LC")
  expect stints(rotation, 0) == "Ana 120, GAP 25, Ana 115"
}

test "a gap lasts for a whole handover, even if the relief is only a minute late" {
  facts = "position LC\ncontroller Ana LC\ncontroller Ben LC\nduty Ben 07:56-09:00"
  expect stints(plan_for("06:00-09:00", facts), 0) == "Ana 120, GAP 5, Ben 55"
}

test "nobody leaves a position before their time there is up" {
  rotation = plan_for("06:00-08:20", "position LC\nmax-time LC 1h\ncontroller Ana LC")
  expect stints(rotation, 0) == "Ana 60, GAP 25, Ana 55"
}

test "a position stays empty if nobody is qualified" {
  rotation =
    plan_for("06:00-07:00", "position LC\nposition GC\ncontroller Ana GC\ncontroller Ben GC")
  expect stints(rotation, 0) == "GAP 60"
}

// Only Ben can follow Ana, only Cy can follow Ben, and only Dee can follow Cy.
const ladder = """
  position LC
  position GC
  position CD
  controller Ana LC
  controller Ben LC GC
  controller Cy GC CD
  controller Dee CD

  """

test "a chain of reliefs frees the only person who is qualified" {
  rotation = plan_for("06:00-08:00", ladder + "duty Ana 06:00-07:00\nduty Dee 06:45-08:00")
  expect stints(rotation, 2) == "Cy 50, Dee 70"
  expect stints(rotation, 1) == "Ben 55, Cy 65"
  expect stints(rotation, 0) == "Ana 60, Ben 60"
}

// A search can make up for a chain that starts late by trying earlier reliefs, but only by luck.
test "a chain starts in time without a search" {
  duties = "duty Ana 06:00-07:00\nduty Dee 06:45-08:00"
  shift = shift_from("shift 06:00-08:00\n{usual_limits}{ladder}{duties}")
  outlook = Outlook(shift)
  expect draft(outlook, Strategy.uniform(outlook, Tactic.plain(shift)).tactics).is_fully_covered()
}

test "a chain frees someone to open a position" {
  facts = ladder.replace("position LC", "position LC 07:00-08:00").replace("Ana LC", "Ana")
  expect plan_for("06:00-08:00", facts + "duty Dee 06:50-08:00").is_fully_covered()
}

test "the first people are placed so that every position is covered" {
  facts = "position LC\nposition GC\ncontroller Ana LC GC\ncontroller Ben LC"
  rotation = plan_for("06:00-07:00", facts)
  expect stints(rotation, 0) == "Ben 60" and stints(rotation, 1) == "Ana 60"
}

// With one spare person, each of the others needs a break and a handover while the spare works,
// and the spare needs a handover to leave too.
test "one spare person is enough exactly when the breaks fit in the work limit" {
  positions = each(1..=5)
  names = List.filled_by(positions, position => "P{position}")
  var facts = "shift 06:00-12:00\nmin-break 15m\nhandover 3m\n"
  for name in names { facts.add("position {name}\n") }
  for who in 0..=positions { facts.add("controller C{who} {names.join(" ")}\n") }

  needed = positions * (15 + 3) + 3
  expect plan(shift_from(facts + "max-work {needed}m"), 2).is_fully_covered()
  expect not plan(shift_from(facts + "max-work {needed - 1}m"), 1).is_fully_covered()
}

test "someone is rested early for a time when nobody else can work" {
  facts = "position LC\ncontroller Ana LC\ncontroller Ben LC\nduty Ben 07:00-08:05"
  expect plan_for("06:00-10:00", facts).is_fully_covered()
}

test "a break isn't cut short for the handover that an opening doesn't need" {
  shift = shift_from("""
    shift 06:00-10:00
    max-work 2h
    min-break 10m
    handover 10m
    position CD 07:20-08:20
    position LC
    controller Ana LC
    controller Ben LC CD
    duty Ben 06:50-09:10
    """)
  expect plan(shift, 8).is_fully_covered()
}

test "someone who leaves before a break is due can still stand in for it" {
  facts = "position LC\ncontroller Ana LC\ncontroller Ben LC\nduty Ben 07:10-07:40"
  expect stints(plan_for("06:00-09:30", facts), 0) == "Ana 75, Ben 25, Ana 110"
}

test "work is shared evenly" {
  rotation = plan_for("06:00-09:00", "position LC\ncontroller Ana LC\ncontroller Ben LC")
  worked = [0, 1].map(who => rotation.rows.count(row => row[0].has(who)))
  expect worked.sorted() == [90, 95]
}

const two_positions = "position LC\nposition GC\ncombine LC GC below 10\ncontroller Ana LC GC\n"

test "a merge ends when traffic reaches the limit" {
  traffic = "traffic 06:00-06:40 LC 5 GC 4\ntraffic 06:40-07:00 LC 5 GC 5\n"
  alone = plan_for("06:00-07:00", two_positions + traffic)
  expect stints(alone, 0) == "Ana 60" and stints(alone, 1) == "Ana 40, GAP 20"

  // The position that's split off is the one that the relief can work.
  helped =
    plan_for("06:00-07:00", two_positions + traffic + "controller Ben LC\nduty Ben 06:35-07:00")
  expect stints(helped, 0) == "Ana 40, Ben 20" and stints(helped, 1) == "Ana 60"
}

test "a gap lasts for a whole handover when a merge ends just too soon" {
  facts = "traffic 06:00-06:40 LC 5 GC 4\ncontroller Ben GC\nduty Ben 06:37-07:00"
  expect stints(plan_for("06:00-07:00", two_positions + facts), 1) == "Ana 40, GAP 5, Ben 15"
}

test "a quiet spell gives two people their breaks" {
  facts = two_positions + "controller Ben LC GC\n"
  expect plan_for("06:00-09:55", facts + "traffic 07:25-08:30 LC 3 GC 3").is_fully_covered()
  expect not plan_for("06:00-09:55", facts).is_fully_covered()
}

test "a chain can relieve a merged desk" {
  facts = """
    position LC
    position GC
    position CD
    traffic 06:00-08:00 GC 1 CD 1
    combine GC CD below 5
    controller Ana LC
    controller Ben LC GC CD
    controller Cy GC CD
    duty Ana 06:00-07:00
    duty Cy 06:50-08:00
    """
  expect plan_for("06:00-08:00", facts).is_fully_covered()
}

// Only Ben can follow Ana, and he has GC and CD until someone comes.
const ben_is_merged = """
  position LC
  position GC
  position CD
  traffic 06:00-08:00 LC 1 GC 1 CD 1
  combine GC CD below 5
  controller Ana LC
  controller Ben LC GC CD
  controller Dee CD
  duty Ana 06:00-07:00
  duty Dee 06:30-08:00

  """

test "a chain can share out a merged desk between two people" {
  facts = ben_is_merged + "controller Cy GC\nduty Cy 06:30-08:00"
  expect plan_for("06:00-08:00", facts).is_fully_covered()
}

test "someone can give up part of a merged desk, to merge the rest with another position" {
  expect plan_for("06:00-08:00", ben_is_merged + "combine LC GC below 5").is_fully_covered()
}

test "a desk that partly closes early is covered, whenever its relief comes on duty" {
  arrival = each("06:00", "06:30", "06:40")
  rush = each("", "no-relief GC 07:20-08:30")
  shift = shift_from(partly_closing_desk + "duty Ben {arrival}-08:30\n{rush}")
  expect plan(shift, default_searches).is_fully_covered()
}

fn minutes_in_charge(rotation: Rotation, who: Int, position: Int) -> Int {
  rotation.rows.count(row => row[position].responsible == who)
}

test "someone who needs practice is favored, even if nobody needs relief" {
  facts = "position LC\ncontroller Ana LC\ncontroller Ben LC\npractice Ben LC 2h\n"
  expect stints(plan_for("06:00-07:30", facts), 0) == "Ben 90"
  expect stints(plan_for("06:00-07:30", facts + "duty Ben 06:30-07:30"), 0) == "Ana 35, Ben 55"
}

test "a chain frees someone for practice" {
  facts = ladder + "duty Dee 06:30-07:30\npractice Ben LC 40m"
  rotation = plan_for("06:00-07:30", facts)
  expect rotation.is_fully_covered() and minutes_in_charge(rotation, 1, 0) >= 40
}

test "someone who can practice later makes way for someone who can't" {
  facts = """
    position LC
    controller Ana LC
    controller Ben LC
    duty Ana 06:10-07:00
    practice Ana LC 30m
    practice Ben LC 1h
    """
  rotation = plan_for("06:00-08:00", facts)
  expect minutes_in_charge(rotation, 0, 0) >= 30 and minutes_in_charge(rotation, 1, 0) >= 60
}

test "practice never costs cover" {
  facts = "position LC\nposition GC\ncontroller Ana LC GC\ncontroller Ben GC\npractice Ana GC 9h"
  rotation = plan_for("06:00-07:30", facts)
  expect stints(rotation, 0) == "Ana 90" and stints(rotation, 1) == "Ben 90"
}

fn minutes_trained(rotation: Rotation, who: Int) -> Int {
  rotation.rows.count(row => row.any(seat => seat.trainee == who))
}

const pupil = "controller Tim\ntraining Tim GC 3h\n"

test "a trainee gets their hours, over several sessions with an instructor" {
  facts = "position LC\nposition GC\n{pupil}controller Ana LC GC\ncontroller Ben LC GC\ncontroller Cy LC GC\n"
  taught = plan_for("06:00-11:00", facts + "instructor Cy GC")
  expect taught.is_fully_covered() and minutes_trained(taught, 0) == 180
  expect minutes_trained(plan_for("06:00-11:00", facts + "instructor Cy LC"), 0) == 0
}

test "a quiet position stays apart for training" {
  facts =
    two_positions + "{pupil}controller Ben LC\ninstructor Ana GC\ntraffic 06:00-07:00 LC 1 GC 1"
  expect minutes_trained(plan_for("06:00-07:00", facts), 1) == 60
}

test "a merged desk is split so that its instructor can teach" {
  facts = """
    controller Ben LC
    duty Ben 06:15-08:00
    instructor Ana GC
    traffic 06:00-08:00 LC 1 GC 1
    """
  expect minutes_trained(plan_for("06:00-08:00", two_positions + pupil + facts), 1) == 100
}

test "someone else's practice doesn't keep the instructor away" {
  facts = """
    controller Ana GC
    controller Ben GC
    duty Ana 06:15-08:00
    instructor Ana GC
    practice Ben GC 10h
    """

  // Five minutes more would fit, but they aren't worth cutting Ben's stint to twenty.
  expect minutes_trained(plan_for("06:00-08:00", "position GC\n" + pupil + facts), 0) == 95
}

test "a trainee who has to leave goes before one who can wait" {
  facts = """
    position GC
    controller Tim
    controller Uma
    controller Ana GC
    duty Uma 06:00-07:00
    instructor Ana GC
    training Tim GC 1h
    training Uma GC 1h
    """
  rotation = plan_for("06:00-08:00", facts)
  expect minutes_trained(rotation, 0) == 60 and minutes_trained(rotation, 1) == 60
}

test "a trainee who is qualified elsewhere leaves training to cover" {
  facts = """
    position LC
    position GC
    controller Tim LC
    controller Ana GC
    controller Ben LC
    duty Ben 06:00-07:00
    instructor Ana GC
    training Tim GC 2h
    """
  rotation = plan_for("06:00-07:30", facts)
  expect stints(rotation, 0) == "Ben 60, Tim 30" and minutes_trained(rotation, 0) == 55
}

test "a position that was already open is a gap until someone has had a handover" {
  facts = "position LC\nposition GC 07:00-08:00\ncontroller Ana LC\ncontroller Ben GC\nnow 07:00"
  rotation = plan_for("06:00-08:00", facts)
  expect stints(rotation, 0) == "GAP 5, Ana 55" and stints(rotation, 1) == "Ben 60"
  expect stints(plan_for("07:00-08:00", facts), 0) == "Ana 60"
}

const ana_and_ben = "position LC\ncontroller Ana LC\ncontroller Ben LC\n"

test "whoever is logged in charge stays, even where the position would just be opening" {
  facts = ana_and_ben + "worked Ana LC 06:50-07:00\nnow 07:00\npractice Ben LC 2h"
  expect stints(plan_for(each("06:00-08:00", "07:00-08:00"), facts), 0) == "Ana 5, Ben 55"
  late_opening = facts.replace("position LC", "position LC 07:00-08:00")
  expect stints(plan_for("06:00-08:00", late_opening), 0) == "Ana 5, Ben 55"
}

test "someone who is at or past a limit leaves at now, even at the shift's start" {
  log = each("05:00-07:00", "03:00-07:00", "05:00-06:00 06:19-07:00")
  rotation =
    plan_for(each("06:00-08:00", "07:00-08:00"), ana_and_ben + "now 07:00\nworked Ana LC {log}")
  expect stints(rotation, 0) == "GAP 5, Ben 55"
}

test "a break that began in the log carries on" {
  facts = "position LC\ncontroller Ana LC\nnow 08:00\nworked Ana LC 05:50-07:50"
  expect stints(plan_for("06:00-09:00", facts), 0) == "GAP 15, Ana 45"
}

test "someone who overstayed at one position can still work another" {
  facts = """
    position LC
    position GC
    max-time LC 30m
    controller Ana LC GC
    now 07:00
    worked Ana LC 06:00-07:00
    worked Ana GC 06:00-07:00
    """
  rotation = plan_for("06:00-07:15", facts)
  expect stints(rotation, 0) == "GAP 15" and stints(rotation, 1) == "Ana 15"
}

test "logged work counts toward an even share, but only within the shift" {
  facts = ana_and_ben + "now 08:00\nworked "
  expect stints(plan_for("06:00-09:00", facts + "Ana LC 06:00-07:00"), 0) == "GAP 5, Ben 55"
  expect stints(plan_for("06:00-09:00", facts + "Ben LC 06:00-07:00"), 0) == "GAP 5, Ana 55"
  early = facts + "Ana LC 02:00-06:10\nworked Ben LC 06:10-06:40"
  expect stints(plan_for("06:00-09:00", early), 0) == "GAP 5, Ana 55"
}

test "logged time counts toward practice, but only within the shift" {
  facts = ana_and_ben + "practice Ben LC 1h\nnow 08:00\nworked Ben LC "
  expect stints(plan_for("06:00-09:00", facts + "06:00-07:00"), 0) == "GAP 5, Ana 55"
  expect stints(plan_for("06:00-09:00", facts + "05:05-06:05"), 0) == "GAP 5, Ben 55"
}

test "minutes sat count toward a limit, but taking over isn't practice" {
  facts =
    "position LC\ncontroller Ana LC\nnow 07:00\nsat Ana LC 06:00-06:30\nworked Ana LC 06:30-07:00"
  expect stints(plan_for("06:00-08:10", facts), 0) == "Ana 60, GAP 10"
  facts_with_practice = ana_and_ben + "practice Ben LC 1h\nnow 08:00\nsat Ben LC 06:00-07:00"
  expect stints(plan_for("06:00-09:00", facts_with_practice), 0) == "GAP 5, Ben 55"
}

const lesson =
  "position GC\n{pupil}controller Ana GC\ninstructor Ana GC\nnow 09:00\nworked Ana GC 08:55-09:00\n"

test "a session carries on until the trainee's limit or hours are reached" {
  expect minutes_trained(plan_for("06:00-09:45", lesson + "sat Tim GC 07:30-09:00"), 0) == 30
  earlier = "sat Tim GC 05:00-08:00 08:20-09:00"
  expect minutes_trained(plan_for("06:00-09:45", lesson + earlier), 0) == 20
}

test "a session that has stopped starts again only after a full break" {
  expect minutes_trained(plan_for("06:00-10:00", lesson + "sat Tim GC 08:30-08:59"), 0) == 41
}

test "of two trainees who were logged together, one who is able to carries on" {
  facts =
    lesson + "controller Uma\ntraining Uma GC 1h\nsat Tim GC 07:00-09:00\nsat Uma GC 08:50-09:00"
  rotation = plan_for("06:00-09:15", facts)
  expect minutes_trained(rotation, 0) == 0 and minutes_trained(rotation, 2) == 15
}

// The draft of 10:00-10:30 for Ana and Ben, after these lines.
fn from_ten(log: Str) -> Rotation { plan_for("08:00-10:30", "{ana_and_ben}now 10:00\n{log}") }

const ana_since_nine = "worked Ana LC 09:00-10:00\n"

test "a handover carries on, and a whole one ends at now" {
  expect stints(from_ten(ana_since_nine + "sat Ben LC 09:58-10:00"), 0) == "Ana 3, Ben 27"
  whole = each("sat Ben LC 09:55-10:00", "sat Ben LC 09:30-10:00\nduty Ana 08:00-10:00")
  expect stints(from_ten(ana_since_nine + whole), 0) == "Ben 30"
}

test "only unbroken minutes up to now count, with the same giver" {
  broken = "sat Ben LC 09:50-09:58 09:59-10:00"
  expect stints(from_ten(ana_since_nine + broken), 0) == "Ana 4, Ben 26"
  expect stints(from_ten("sat Ben LC 09:50-09:59\nduty Ana 08:00-10:00"), 0) == "GAP 5, Ben 25"
  expect stints(from_ten("worked Ana LC 09:00-09:58\nsat Ben LC 09:50-10:00"), 0) == "GAP 3, Ben 27"
}

test "a handover starts afresh in the gap if its giver can't stay to its end" {
  log = ana_since_nine + "sat Ben LC 09:58-10:00\nduty Ana 08:00-"
  expect stints(from_ten(log + "10:00"), 0) == "GAP 5, Ben 25"
  expect stints(from_ten(log + "10:02"), 0) == "Ana 2, GAP 5, Ben 23"
}

test "a handover is dropped if its taker can't stay" {
  log = each("sat Ben LC 08:00-10:00", "sat Ben LC 09:58-10:00\nduty Ben 08:00-10:03")
  expect stints(from_ten(ana_since_nine + log), 0) == "Ana 30"
}

test "a handover is dropped if its taker is needed elsewhere" {
  log = "position GC 10:00-10:30\ncontroller Cy LC GC\nsat Cy LC {each("09:55", "09:58")}-10:00\n"
  rotation = from_ten(ana_since_nine + log)
  expect rotation.is_fully_covered() and stints(rotation, 1) == "Cy 30"
}

test "of two people who sat at a position, the one who can cover it carries on" {
  log = "controller Cy LC\nsat Ben LC 09:56-10:00\nsat Cy LC 09:58-10:00\nduty Ana 08:00-10:03\n"
  expect stints(from_ten(ana_since_nine + log + "duty Ben 08:00-10:02"), 0) == "Ana 3, Cy 27"
}

test "a merged desk's handovers carry on, even if they end at different times" {
  facts = """
    controller Ben LC GC
    traffic 06:00-07:00 LC 1 GC 1
    duty Ana 06:00-06:33
    now 06:30
    worked Ana LC 06:00-06:30
    worked Ana GC 06:00-06:30
    sat Ben LC 06:28-06:30
    sat Ben GC 06:27-06:30
    """
  rotation = plan_for("06:00-07:00", two_positions + facts)
  expect stints(rotation, 0) == "Ana 3, Ben 27" and stints(rotation, 1) == "Ana 2, Ben 28"
}

test "a whole handover frees its giver for another, but never makes a busy merge" {
  facts = """
    duty Ana 06:00-07:00
    now 07:00
    worked Ana LC 06:00-07:00
    worked Ben GC 06:00-07:00
    worked Dee CD 06:00-07:00
    sat Ben LC 06:55-07:00

    """
  freed = plan_for("06:00-07:30", ladder + facts + "sat Cy GC 06:55-07:00")
  expect stints(freed, 0) == "Ben 30" and stints(freed, 1) == "Cy 30"
  kept = plan_for("06:00-07:30", ladder + facts + "duty Cy 06:00-07:00")
  expect stints(kept, 0) == "GAP 30" and stints(kept, 1) == "Ben 30"
}

test "a handover under way is dropped only if it needs a drafted minute in a rush" {
  log = ana_since_nine + "sat Ben LC 09:58-10:00\nno-relief LC "
  expect stints(from_ten(log + "09:00-10:00 10:03-10:30"), 0) == "Ana 3, Ben 27"
  expect stints(from_ten(log + each("09:00-10:30", "10:02-10:30")), 0) == "Ana 30"
  whole = ana_since_nine + "sat Ben LC 09:55-10:00\nno-relief LC 09:30-10:30"
  expect stints(from_ten(whole), 0) == "Ben 30"
}

test "a rush keeps nobody past a limit or their duty, and the gap outlasts it" {
  (limit, expected) = each(
    ("", "Ana 120, GAP 20, Ben 40"),
    ("max-time LC 100m", "Ana 100, GAP 40, Ben 40"),
    ("duty Ana 06:00-07:45", "Ana 105, GAP 35, Ben 40"),
  )
  facts = ana_and_ben + "duty Ben 07:26-09:00\nno-relief LC 07:30-08:15\n{limit}"
  expect stints(plan_for("06:00-09:00", facts), 0) == expected
}

test "someone else may reopen a position that closes during a rush" {
  facts = ana_and_ben.replace("position LC", "position LC 06:00-06:30 06:31-07:00")
  rotation = plan_for(
    "06:00-07:00",
    facts + "duty Ana 06:00-06:30\nduty Ben 06:31-07:00\nno-relief LC 06:00-07:00",
  )
  expect rotation.is_fully_covered()
}

test "when a merge ends, its controller keeps the position that's in a rush" {
  facts = two_positions + "traffic 06:00-06:40 LC 5 GC 4\nno-relief GC "
  rotation = plan_for("06:00-07:00", facts + each("06:30-06:41", "06:40-06:50"))
  expect stints(rotation, 0) == "Ana 40, GAP 20" and stints(rotation, 1) == "Ana 60"
}

test "with both positions in a rush or neither, the merge ends with the first kept" {
  rushes = each("06:30-06:50\nno-relief LC 06:30-06:50", "06:30-06:40 06:41-06:50")
  facts = two_positions + "traffic 06:00-06:40 LC 5 GC 4\nno-relief GC {rushes}"
  rotation = plan_for("06:00-07:00", facts)
  expect stints(rotation, 0) == "Ana 60" and stints(rotation, 1) == "Ana 40, GAP 20"
}

test "of a logged desk that's too busy, a rush is kept with whatever may be worked beside it" {
  facts = """
    position LC
    position GC
    position CD
    traffic 06:00-07:00 GC 1 CD 1
    combine GC CD below 5
    no-relief CD 06:00-06:30
    controller Ana LC GC CD
    worked Ana LC 05:50-06:00
    worked Ana GC 05:50-06:00
    worked Ana CD 05:50-06:00
    """
  rotation = plan_for("06:00-07:00", facts)
  expect [0, 1, 2].map(position => stints(rotation, position)) == ["GAP 60", "Ana 60", "Ana 60"]
}

fn draft_without_search(hours: Str, facts: Str) -> Rotation {
  shift = shift_from("shift {hours}\n{usual_limits}{facts}")
  draft(Outlook(shift), List.filled(block_count(shift), Tactic.plain(shift)))
}

test "a relief comes before rushes with no room for a handover between them, without a search" {
  rushes = each("07:12-08:30", "07:40-07:56 07:12-07:40", "07:12-07:30 07:34-07:52 07:56-08:30")
  rotation = draft_without_search("06:00-09:00", ana_and_ben + "no-relief LC {rushes}")
  expect stints(rotation, 0) == "Ana 72, Ben 108"
}

test "a chain starts early for a rush at one of its links, without a search" {
  facts = "duty Ana 06:00-07:00\nduty Dee 06:10-08:00\nno-relief GC 06:31-07:30"
  rotation = draft_without_search("06:00-08:00", ladder + facts)
  expect stints(rotation, 2) == "Cy 26, Dee 94"
  expect stints(rotation, 1) == "Ben 31, Cy 89"
  expect stints(rotation, 0) == "Ana 60, Ben 60"
}

// If Ben took over before the rush, his own break would leave a gap of 25 minutes.
test "a relief waits until after a rush if that leaves less to fill" {
  facts = ana_and_ben + "no-relief LC 07:00-08:01\nduty Ana 06:00-08:00"
  expect stints(plan_for("06:00-10:00", facts), 0) == "Ana 120, GAP 6, Ben 114"
}

// If Ben had LC during its rush, nobody could open CD.
test "a merge that ends during a rush needn't be split before it" {
  facts = """
    traffic 06:00-07:00 LC 5 GC 4
    position CD 06:30-06:55
    controller Ben LC GC CD
    duty Ben 06:05-08:00
    no-relief LC 06:15-08:00
    """
  rotation = plan_for("06:00-08:00", two_positions + facts)
  expect rotation.is_fully_covered() and stints(rotation, 0) == "Ana 120"
}

test "of two equal gaps, the one that would break up a rush is filled, whatever the comfort" {
  facts = """
    position LC
    position GC
    controller Ana LC
    controller Ben GC
    controller Cy LC GC
    duty Ana 06:00-08:00
    duty Ben 06:00-08:00
    duty Cy 07:20-08:15

    """
  (rush, other) = each(("LC", "GC"), ("GC", "LC"))
  lines = "no-relief {rush} 07:30-08:15\npractice Cy {other} 1h"
  expect plan_for("06:00-08:15", facts + lines).gaps(Int(rush == "GC")).is_empty()
}

test "a position isn't passed back and forth to join two gaps" {
  facts = """
    position LC
    position GC
    max-time GC 1h
    controller Ana LC
    controller Ben LC
    controller Cy LC GC
    """
  limits = usual_limits.replace("20m", "30m")
  rotation = plan(shift_from("shift 06:00-09:00\n{limits}{facts}"), default_searches)
  expect stints(rotation, 1) == "Cy 60, GAP 35, Cy 55, GAP 30"
  expect minutes_in_charge(rotation, 2, 0) == 0
}

// At 07:55, relieving GC instead would leave the same 35 minutes as one gap.
test "someone back from a break fills a gap, rather than relieve a colleague for no fewer minutes" {
  facts = """
    position LC
    position GC
    max-time LC 45m
    no-relief LC 07:35-07:55
    controller Ana LC GC
    controller Ben LC GC
    """
  rotation = plan_for("06:00-08:10", facts)
  gaps = (rotation.gaps(0) + rotation.gaps(1)).map(gap => rotation.shift.format_span(gap))
  expect gaps == ["06:45-06:55", "07:35-08:00", "08:00-08:10"]
}

// The check allows a handover that leads nowhere, but it would waste someone's time.
fn expect_handovers_to_finish(rotation: Rotation) {
  for minute, row in rotation.rows {
    for position, seat in row {
      who = seat.incoming else continue
      expect rotation.rows[minute + 1][position].has(who)
    }
  }
}

test "every shift gets a rotation that passes the check" (small: SmallWorld) {
  expect_handovers_to_finish(plan(shift_from(small.world().file()), 1))
}

// A draft from tactics that a search might settle on, at a small part of a search's cost. A search
// drops nearly all the drafts that it tries, so it would hide a tactic that breaks a rule.
pub fn any_draft(shift: Shift, edit rng: random.Rng) -> Rotation {
  start = if rng.chance(0.5) { Tactic.plain(shift) } else { Tactic.eager(shift) }
  tweaker = Tweaker(shift)
  var tactics = List.filled(block_count(shift), start)
  for block in 0..tactics.size {
    rest = tweaked(tactics[block..], edit rng, tweaker)
    tactics.truncate(block)
    tactics.append(rest)
  }

  draft(Outlook(shift), tactics)
}

test "no tactic breaks a rule on a small shift" (small: SmallWorld, seed: Int) {
  var rng = random.new(seed)
  expect_handovers_to_finish(any_draft(shift_from(small.world().file()), edit rng))
}

test "no tactic breaks a rule on a shift of ordinary length" (seed: Int) {
  var rng = random.new(seed)
  shift = shift_from(worlds.ordinary_world(edit rng).file())
  for _ in 0..3 { expect_handovers_to_finish(any_draft(shift, edit rng)) }
}

test "no tactic breaks a rule after any log" (small: SmallWorld, seed: Int) {
  var rng = random.new(seed)
  for _ in 0..20 {
    var world = small.world()
    world.add_any_log(edit rng)
    expect_handovers_to_finish(any_draft(shift_from(world.file()), edit rng))
  }
}

test "no tactic breaks a rule around any rushes" (small: SmallWorld, seed: Int) {
  var rng = random.new(seed)
  for _ in 0..20 {
    var world = small.world()
    world.add_any_rushes(edit rng)
    if rng.chance(0.5) { world.add_any_log(edit rng) }
    expect_handovers_to_finish(any_draft(shift_from(world.file()), edit rng))
  }
}

test "work that a full break has wiped out before the shift changes no draft" (small: SmallWorld) {
  file = small.world().file() + "controller Old P0\n"
  logged = plan(shift_from(file + "worked Old P0 21:03-23:20"), 1)
  expect logged.rows[logged.shift.now()..] == plan(shift_from(file), 1).rows[..]
}
