// These tests break each rule in `State.rules` on purpose. The mutations never do, so nothing else
// would notice if a rule were weakened or removed.
import ../share/game { Phase, Seat }
import ../share/marks { Spot }
import ./family { saved_duffel }

// The coat as it is when it has just reached this phase.
fn moved_to(phase: Phase, waited: Duration = 2h) -> Coat {
  Coat { ..saved_duffel(phase), phase_began: Moment.epoch() + waited }
}

fn moved_by(user_id: Text, phase: Phase, waited: Duration) -> Coat {
  closer_id = if phase is :revealed { some(user_id) } else { none }
  Coat { ..moved_to(phase, waited: waited), closer_id }
}

fn holding(coat: Coat) -> State {
  var db = State {}
  db.coats.put("duffel", coat)
  db
}

// Returns the name of the first rule that `user_id` would break by this edit.
fn broken_rule(
  before: State,
  user_id: Str,
  role: Int = 0,
  waited: Duration = 2h,
  make_edit: fn(edit State),
) -> Text? {
  var after = copy before, tx = saved_state.fake_tx(user_id, Moment.epoch() + waited, role)
  make_edit(edit after)
  saved_state.run_rules(before, after, edit tx)
  tx.broken_rule.map(rule => Text("{rule.text()}"))
}

fn broken_by_change(user_id: Str, was: Coat, now: Coat) -> Text? {
  broken_rule(holding(was), user_id, db => db.coats.put("duffel", now))
}

test "only staff can set someone else's name" {
  expect broken_rule(State {}, "ann", db => db.names.put("ann", "Ann")) is none
  expect broken_rule(State {}, "bo", db => db.names.put("ann", "Ann")) is not none
  expect broken_rule(State {}, "bo", Role.staff.rank(), db => db.names.put("ann", "Ann")) is none
}

test "only the host arranges a coat" {
  rule = "only the host arranges a coat"
  pair = saved_duffel(:gathering, ["ann", "bo"])
  expect broken_rule(State {}, "gran", db => db.coats.put("duffel", saved_duffel(:gathering, [])))
    is none
  expect broken_rule(State {}, "bo", db => db.coats.put("duffel", pair)) == rule
  expect broken_rule(holding(pair), "bo", db => db.coats.remove("duffel")) == rule
  expect broken_by_change("gran", pair, saved_duffel(:gathering, ["bo", "ann"])) is none
  expect broken_by_change("cy", pair, saved_duffel(:gathering, ["ann", "bo", "cy"])) is none
  expect broken_by_change("bo", pair, saved_duffel(:gathering, ["ann"])) is none
  expect broken_by_change("bo", pair, saved_duffel(:gathering, ["bo", "ann"])) == rule
  expect broken_by_change("bo", pair, saved_duffel(:gathering, ["bo"])) == rule
  expect broken_by_change("bo", pair, Coat { ..pair, host_id: "bo" }) == rule
  expect broken_by_change("bo", saved_duffel(:gathering), saved_duffel(:wearing(0))) == rule
}

test "a cousin changes nothing about a coat but their own place" {
  pair = saved_duffel(:gathering, ["ann", "bo"])
  changed = each(
    Coat { ..pair, name: "Parka" },
    Coat { ..pair, cloth: :moss },
    Coat { ..pair, winters: 2 },
    Coat { ..pair, invitation: "easy" },
  )

  expect broken_by_change("bo", pair, changed) == "only the host arranges a coat"
  expect broken_by_change("gran", pair, changed) is none
}

test "nobody is given a place by someone else" {
  rule = "nobody is given a place by someone else"
  alone = saved_duffel(:gathering, ["ann"])
  expect broken_by_change("gran", alone, saved_duffel(:gathering, ["ann", "gran"])) is none
  expect broken_by_change("gran", alone, saved_duffel(:gathering, ["ann", "bo"])) == rule
  expect broken_by_change("gran", alone, saved_duffel(:gathering, ["bo"])) == rule
  expect broken_rule(State {}, "gran", db => db.coats.put("duffel", alone)) == rule
}

test "nobody gets more than 500 coats, but anyone may keep those that they have" {
  count = each(499, 500, 501)
  rule: Text? = if count >= 500 { "nobody gets more than 500 coats" } else { none }
  anns = Coat { ..saved_duffel(:gathering, []), host_id: "ann", invitation: "new" }
  var before = holding(saved_duffel(:gathering, []))
  for i in 0..count { before.coats.put("{i}", Coat { ..anns, invitation: "{i}" }) }

  expect broken_rule(before, "ann", db => db.coats.put("parka", anns)) == rule
  expect broken_rule(before, "ann", db => db.coats.put("duffel", saved_duffel(:gathering, ["ann"])))
    == rule
  expect broken_rule(before, "ann", db => db.coats.put("0", anns)) is none
}

test "the order is fixed once the coat is handed over" {
  rule = "the order is fixed once the coat is handed over"
  worn = saved_duffel(each(Phase.wearing(0), :voting, :revealed))
  expect broken_by_change("gran", worn, Coat { ..worn, cousins: worn.cousins.reversed() }) == rule
  expect broken_by_change("gran", worn, Coat { ..worn, winters: 2 }) == rule
  expect broken_rule(holding(worn), "gran", db => db.coats.remove("duffel")) == rule
}

test "a coat is handed over in the order that was set" {
  worn = moved_to(:wearing(0))
  expect broken_by_change("gran", saved_duffel(:gathering), worn) is none
  expect broken_by_change("gran", saved_duffel(:gathering, worn.cousins.reversed()), worn)
    == "the order is fixed once the coat is handed over"
}

test "the coat only goes forward, a step at a time" {
  jumps: List<(Phase, Phase)> = [
    (:gathering, :wearing(1)),
    (:wearing(1), :wearing(0)),
    (:wearing(1), :wearing(3)),
    (:wearing(3), :voting),
    (:wearing(4), :wearing(5)),
    (:wearing(4), :revealed),
    (:attic, :wearing(4)),
    (:attic, :revealed),
    (:voting, :attic),
    (:revealed, :voting),
  ]

  for (from, to) in jumps {
    expect broken_by_change("gran", saved_duffel(from), saved_duffel(to))
      == "the coat only goes forward"
  }
}

test "nobody is left behind within an hour, or within 24 by someone who wears the coat" {
  rule = "nobody is left behind before their time is up"
  (from, to) = each(
    (Phase.wearing(1), Phase.wearing(2)),
    (Phase.attic, Phase.voting),
    (Phase.voting, Phase.revealed),
  )
  waits: List<(Text, Text, Duration)> = [
    ("gran", "gran", 1h),
    ("gran", "cy", 24h),
    ("gran", "bo", 24h),
    ("cy", "cy", 24h),
  ]
  for (host_id, user_id, wait) in waits {
    var before = marked(from)
    before.coats.put("duffel", Coat { ..saved_duffel(from), host_id })
    for waited in [wait - 1ms, wait] {
      moved = Coat { ..moved_by(user_id, to, waited), host_id }
      broken = broken_rule(before, user_id, waited: waited, db => db.coats.put("duffel", moved))
      expect if waited < wait { broken == rule } else { broken is none }
    }
  }

  late = moved_by("mal", to, 48h)
  expect broken_rule(marked(from), "mal", waited: 48h, db => db.coats.put("duffel", late)) == rule
  backdated = moved_to(each(from, to), waited: 1m)
  expect broken_rule(marked(from), "gran", db => db.coats.put("duffel", backdated)) == rule
}

test "a coat records who really closed its vote, and nobody changes that" {
  rule = "a coat records who really closed its vote"
  by_di = moved_by("di", :revealed, 24h)
  forged = Coat { ..by_di, closer_id: each(none, "gran", "ed") }
  before = marked(:voting)
  expect broken_rule(before, "di", waited: 24h, db => db.coats.put("duffel", by_di)) is none
  expect broken_rule(before, "di", waited: 24h, db => db.coats.put("duffel", forged)) == rule
  expect broken_by_change("gran", by_di, forged) == rule
  expect broken_by_change("di", saved_duffel(:voting), Coat {
    ..saved_duffel(:voting),
    closer_id: "di",
  }) == rule
}

// ## Turns

const stain = Mark { kind: :stain, dye: :ink, spot: :hood, description: "A stain" }

fn tell(edit db: State, about: Turn, seat: Seat, owner: Str) {
  db.tales.put(("duffel", about, seat), Private(owner, Tale { ticket: owner, text: "A tale" }))
}

// Ann has left her mark, and told its story.
fn marked(phase: Phase) -> State {
  var db = holding(saved_duffel(phase))
  db.marks.put(("duffel", 0), stain)
  tell(edit db, 0, 0, "ann")
  db
}

// Takes Bo's turn, with a tale for each of these marks and seats.
fn broken_by_turn(user_id: Str, told: [(Turn, Seat)], passes_on: Bool = true) -> Text? {
  broken_rule(marked(:wearing(1)), user_id, db => {
    db.marks.put(("duffel", 1), Mark { ..stain, spot: :left_cuff })
    for (about, seat) in told { tell(edit db, about, seat, user_id) }
    if passes_on { db.coats.put("duffel", moved_to(:wearing(2))) }
  })
}

test "nothing is changed or taken back" {
  (rule, before) = ("nothing is changed or taken back", marked(:wearing(1)))
  expect broken_rule(before, "ann", db => db.marks.remove(("duffel", 0))) == rule
  expect broken_rule(before, "bo", db => tell(edit db, 0, 0, "bo")) == rule
}

test "only the wearer writes, about marks that they may" {
  rule = "outside the attic, only the wearer writes, about marks that they may"
  expect broken_by_turn("bo", [(0, 1), (1, 1)]) is none
  expect broken_by_turn("cy", [(0, 1), (1, 1)]) == rule
  expect broken_by_turn("bo", [(0, 2), (1, 1)]) == rule
  expect broken_by_turn("bo", [(3, 1), (1, 1)]) == rule
  expect broken_rule(marked(:wearing(1)), "bo", db => tell(edit db, 0, 1, "bo")) == rule
}

test "a turn is a mark, its story and one invention" {
  rule = "a turn is a mark, its story and one invention"
  expect broken_by_turn("bo", [(0, 1)]) == rule
  expect broken_by_turn("bo", [(1, 1)]) == rule
  expect broken_by_turn("bo", [(0, 1), (1, 1)], passes_on: false) == rule
}

test "a turn has no second invention, and no tale in another's name" {
  var before = marked(:wearing(2))
  before.marks.put(("duffel", 1), Mark { ..stain, spot: :left_cuff })
  cases: List<(List<Turn>, Text, Text?)> = [
    ([0, 2], "cy", none),
    ([0, 1, 2], "cy", "a turn is a mark, its story and one invention"),
    ([0, 2], "di", "outside the attic, only the wearer writes, about marks that they may"),
  ]

  for (told, owner, rule) in cases {
    broken = broken_rule(before, "cy", db => {
      db.marks.put(("duffel", 2), Mark { ..stain, spot: :right_cuff })
      for about in told { tell(edit db, about, 2, owner) }
      db.coats.put("duffel", moved_to(:wearing(3)))
    })

    expect broken == rule
  }
}

test "a cousin owes no invention once they've explained every mark but their own" {
  var db = marked(:wearing(6))
  db.marks.put(("duffel", 1), Mark { ..stain, spot: :left_cuff })
  expect db.owes_invention("duffel", 6)
  tell(edit db, 0, 1, "bo")
  expect not db.owes_invention("duffel", 6) and db.owes_invention("duffel", 7)
}

// ## The attic

test "not even the host changes whether a coat goes to the attic" {
  rule = "whether a coat goes to the attic never changes"
  without = saved_duffel(each(Phase.gathering, :wearing(0)))
  expect broken_by_change("gran", without, Coat { ..without, has_attic: true }) == rule
  expect broken_by_change("gran", Coat { ..without, has_attic: true }, without) == rule
}

test "a coat goes to the attic just if it has one, a mark and no turn left" {
  (has_attic, has_marks, turn) = (each(false, true), each(false, true), each(3, 4))
  var before = if has_marks { marked(:wearing(turn)) } else { State {} }
  before.coats.put("duffel", Coat { ..saved_duffel(:wearing(turn)), has_attic })
  for next in [Phase.attic, :voting] {
    moved = Coat { ..moved_to(next), has_attic }
    is_right = turn == 4 and (next is :attic) == (has_attic and has_marks)
    broken = broken_rule(before, "gran", db => db.coats.put("duffel", moved))
    expect if is_right { broken is none } else { broken == "the coat only goes forward" }
  }
}

fn attic_with(finished: List<Seat>) -> Coat {
  Coat { ..saved_duffel(:attic), has_attic: true, finished }
}

// Each cousin has left a mark, and nobody has invented anything.
fn in_attic(finished: List<Seat> = []) -> State {
  var db = holding(attic_with(finished))
  for seat in seats {
    db.marks.put(("duffel", seat), Mark { ..stain, spot: Spot.all[seat] })
  }

  db
}

test "in the attic, cousins explain each other's marks" {
  rule = "in the attic, cousins explain each other's marks"
  expect broken_rule(in_attic(), "bo", db => tell(edit db, each(0, 4), 1, "bo")) is none
  expect broken_rule(in_attic(), "bo", db => tell(edit db, 1, 1, "bo")) == rule
  expect broken_rule(in_attic(), "bo", db => tell(edit db, 5, 1, "bo")) == rule
  expect broken_rule(in_attic(), "bo", db => tell(edit db, 0, 2, "bo")) == rule
  expect broken_rule(in_attic(finished: [1]), "bo", db => tell(edit db, 0, 1, "bo")) == rule
  expect broken_rule(in_attic(), "gran", db => tell(edit db, 0, 1, "gran")) == rule
  expect broken_rule(in_attic(), "bo", db => tell(edit db, 0, 1, "cy")) == rule
  expect broken_rule(in_attic(), "ann", db => db.marks.put(("duffel", 5), Mark {
    ..stain,
    spot: :left_cuff,
  })) == "a turn is a mark, its story and one invention"
}

test "nobody has more than three inventions a winter" {
  var before = in_attic()
  for about in [0, 1, 2] { tell(edit before, about, 0, "ann") }
  expect broken_rule(before, "ann", db => tell(edit db, 3, 0, "ann")) is none
  tell(edit before, 3, 0, "ann")
  expect broken_rule(before, "ann", db => tell(edit db, 4, 0, "ann"))
    == "nobody has more than three inventions a winter"
}

test "finishing in the attic is final" {
  expect broken_by_change(each("bo", "gran"), attic_with([1, 2]), attic_with([2]))
    == "finishing in the attic is final"
}

test "nobody stops a cousin who has more to write" {
  rule = "nobody stops a cousin who has more to write"
  expect broken_rule(in_attic(), "bo", db => db.coats.put("duffel", attic_with([1]))) is none
  expect broken_rule(in_attic(), each("gran", "cy"), db => db.coats.put("duffel", attic_with([1])))
    == rule
  early = Coat { ..saved_duffel(:gathering, []), finished: [1] }
  expect broken_rule(State {}, "gran", db => db.coats.put("duffel", early)) == rule

  // Only Ann has left a mark, so she has none to explain.
  var before = marked(:wearing(4))
  before.coats.put("duffel", Coat { ..saved_duffel(:wearing(4)), has_attic: true })
  opened = Coat { ..moved_to(:attic), has_attic: true, finished: [0] }
  expect broken_rule(before, "gran", db => db.coats.put("duffel", opened)) is none
  expect broken_rule(before, "gran", db => db.coats.put("duffel", Coat {
    ..opened,
    finished: [0, 4],
  })) == rule
}

test "on its first day, a cousin can't close the attic while anyone hasn't finished" {
  rule = "nobody is left behind before their time is up"
  voting = Coat { ..moved_to(:voting), has_attic: true, finished: seats }
  expect broken_by_change("ed", attic_with([0, 1, 2, 3]), voting) is none
  expect broken_by_change("ed", attic_with([0, 1, 2]), Coat { ..voting, finished: [0, 1, 2, 4] })
    == rule
  expect broken_by_change("ed", attic_with([]), Coat {
    ..attic_with([4]),
    phase_began: voting.phase_began,
  }) == rule
}

// ## Votes

fn vote(edit db: State, owner: Str, voter: Seat, teller: Seat) {
  db.votes.put(("duffel", 0, voter), Private(owner, Vote { teller }))
}

// Votes on Ann's mark, for which Bo has invented a tale.
fn broken_by_vote(user_id: Str, voter: Seat, teller: Seat, phase: Phase = :voting) -> Text? {
  var before = marked(phase)
  tell(edit before, 0, 1, "bo")
  broken_rule(before, user_id, db => vote(edit db, user_id, voter, teller))
}

test "only cousins vote, while the vote is open" {
  rule = "only cousins vote, while the vote is open"
  expect broken_by_vote("cy", 2, each(0, 1)) is none
  expect broken_by_vote(each("gran", "di"), 2, 0) == rule
  expect broken_by_vote("cy", 2, 0, phase: each(Phase.wearing(2), :revealed)) == rule
  expect broken_rule(marked(:voting), "cy", db => vote(edit db, "di", 2, 0)) == rule
}

test "nobody votes on their own mark, or for their own tale" {
  expect broken_by_vote("ann", 0, 1) == "nobody votes on their own mark"
  expect broken_by_vote("bo", 1, each(1, 3)) == "a vote is for another cousin's tale"
}

test "a vote isn't changed" {
  var before = marked(:voting)
  vote(edit before, "cy", 2, 1)
  expect broken_rule(before, "cy", db => vote(edit db, "cy", 2, 0))
    == "nothing is changed or taken back"
}

test "on its first day, a cousin can't end the vote while anyone's is missing" {
  missing: Seat = each(1, 2, 3, 4)
  var before = marked(:voting)
  for voter in seats[1..] {
    if voter != missing { vote(edit before, "someone", voter, 0) }
  }

  expect broken_rule(before, "cy", db => db.coats.put("duffel", moved_to(:revealed)))
    == "nobody is left behind before their time is up"
  vote(edit before, "someone", missing, 0)
  expect broken_rule(before, "cy", db => db.coats.put("duffel", moved_to(:revealed))) is none
}
