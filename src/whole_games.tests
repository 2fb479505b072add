// Plays random games on the server and on a plain model, and compares the two. The model is written
// from the rules in README.md and NOTES.md, and calls none of the server's helpers.
import random
import server/scenarios
import ../share/game { Seat, Turn, Winters }
import ./attic
import ./family { Family, handed_over, names }
import ./main { play }
import ./results
import ./turns
import ./voting
import ./coats

data Told { about: Turn, teller: Seat, text: Text, is_true: Bool }
data Pick { voter: Seat, tale: Told }

data Model {
  tales: List<Told> = [],
  stopped: List<Seat> = [],
  picks: List<Pick> = [],
  closer: Text? = none,
}

fn Model.true_stories(self) -> List<Told> { @tales.filter(it => it.is_true) }

fn Model.marks_to_explain(self, seat: Seat) -> List<Turn> {
  marks = @true_stories().map(it => it.about)
  marks.filter(about => not @tales.any(it => it.about == about and it.teller == seat))
}

fn Model.inventions_left(self, winters: Winters, seat: Seat) -> Int {
  if @stopped.has(seat) { return 0 }
  written = @tales.count(it => it.teller == seat and not it.is_true)
  min(3 * winters - written, @marks_to_explain(seat).size)
}

fn Model.marks_to_vote_on(self, seat: Seat) -> List<Turn> {
  marks = @true_stories().filter(it => it.teller != seat).map(it => it.about)
  marks.filter(about => not @picks.any(it => it.tale.about == about and it.voter == seat))
}

// Out of ten.
type SkipChance = Int where 0 <= it <= 8

type AtticEnd = no_attic | all_finish | closed

test "a random game agrees with the model" (
  winters: Winters,
  skips: SkipChance,
  attic_end: AtticEnd,
  is_closed_early: Bool,
  seed: u32,
) with scenarios {
  set_time_limit(5m)
  play(() => play_both(winters, skips, attic_end, is_closed_early, seed))
}

test "so does a long game in which most turns are skipped" with scenarios {
  set_time_limit(5m)
  seed: u32 = each(1, 2, 3)
  attic_end = each(AtticEnd.all)
  play(() => play_both(3, 7, attic_end, false, seed))
}

fn play_both(
  winters: Winters,
  skips: SkipChance,
  attic_end: AtticEnd,
  is_closed_early: Bool,
  seed: u32,
) {
  var dice = random.new(seed), model = Model {}
  family = handed_over(winters: winters, has_attic: attic_end is not :no_attic)
  for turn in 0..winters * 5 {
    expect family.coat().phase == :wearing(turn)
    if dice.below(10) < skips {
      _ = wait_out_at_random(family, edit dice)
    } else {
      take_turn(family, edit model, edit dice, turn)
    }
  }

  if attic_end is not :no_attic and not model.tales.is_empty() {
    play_attic(family, edit model, edit dice, winters, attic_end is :closed)
  }

  votes_due = model.true_stories().size * 4
  votes_cast = if is_closed_early { votes_due / 2 } else { votes_due }
  while model.picks.size < votes_cast { try_a_vote(family, edit model, edit dice) }
  check_ballots(family, model)
  if is_closed_early or votes_due == 0 {
    closer = wait_out_at_random(family, edit dice)
    if votes_cast < votes_due { model.closer = closer }
  }

  check_results(family, model)
  check_cards(family, model)
}

// People try at random as time passes, until one may go on. Returns their name.
fn wait_out_at_random(family: Family, edit dice: random.Rng) -> Text {
  var waited = 0h
  for later in [59m, 1h, 23h + 59m, 24h] {
    scenarios.move_clock(later - waited)
    waited = later
    seat = dice.below(5)
    (person, name, wait) = if dice.below(3) == 0 {
      (copy family.host, Text("Gran"), 1h)
    } else {
      (copy family.cousins[seat], copy names[seat], 24h)
    }

    if waited >= wait {
      person.send(family.go_on_call())
      return name
    }

    expect person.send(family.go_on_call()) fails e and e.kind is :invalid
  }

  panic("anyone may go on after 24 hours")
}

// Tries each mark, and no mark, in a random order, until one is allowed.
fn take_turn(family: Family, edit model: Model, edit dice: random.Rng, turn: Turn) {
  seat: Seat = turn % 5
  allowed = model.marks_to_explain(seat)
  var tries: List<Turn?> = [none]
  for about in 0..=turn { tries.push(about) }
  dice.shuffle(edit tries)
  for tried in tries {
    is_allowed = if tried is some(about) { allowed.has(about) } else { allowed.is_empty() }
    if not is_allowed {
      expect family.wear(turn, about: tried) fails e and e.kind is :invalid
      continue
    }

    family.wear(turn, about: tried)
    model.tales.push(Told { about: turn, teller: seat, text: "Truth {turn}", is_true: true })
    if tried is some(about) {
      model.tales.push(Told { about, teller: seat, text: "Fib {turn}", is_true: false })
    }

    return
  }
}

// Cousins write and stop at random, until all have finished or someone closes the attic.
fn play_attic(
  family: Family,
  edit model: Model,
  edit dice: random.Rng,
  winters: Winters,
  may_close: Bool,
) {
  loop {
    left = List.filled_by(5, seat => model.inventions_left(winters, seat))
    if left.sum() == 0 { return }
    coat = family.coat()
    expect coat.phase is :attic
    expect coat.cousins.map(it => it.has_finished) == left.map(it => it == 0)
    if may_close and dice.below(10) == 0 {
      _ = wait_out_at_random(family, edit dice)
      return
    }

    seat: Seat = dice.below(5)
    try_in_attic(family, edit model, edit dice, seat, left[seat])
  }
}

// They may try any mark, but most of the tries are for one that they haven't explained.
fn try_in_attic(family: Family, edit model: Model, edit dice: random.Rng, seat: Seat, left: Int) {
  allowed: List<Turn> = if left > 0 { model.marks_to_explain(seat) } else { [] }
  share = family.cousins[seat].send(Server.attic.my_share(family.coat_id))
  expect share.marks == allowed and share.left == left

  is_aimed = left > 0 and dice.below(3) > 0
  about: Turn = if is_aimed { allowed[dice.below(allowed.size)] } else { dice.below(15) }
  if left > 0 and dice.below(12) == 0 {
    family.finish(seat)
    model.stopped.push(seat)
  } else if allowed.has(about) {
    family.invent(seat, [about])
    model.tales.push(Told { about, teller: seat, text: "{names[seat]} on {about}", is_true: false })
  } else {
    expect family.invent(seat, [about]) fails e and e.kind is :invalid
  }
}

// Anyone may try any tale, but half of the tries are for a vote that's still due.
fn try_a_vote(family: Family, edit model: Model, edit dice: random.Rng) {
  voter: Seat = dice.below(5)
  due = model.marks_to_vote_on(voter)
  coat = family.coat()
  expect coat.phase is :voting and coat.cousins[voter].votes_left == due.size
  expect coat.scores is none

  is_aimed = not due.is_empty() and dice.below(2) == 0
  candidates = model.tales.filter(it => not is_aimed or due.has(it.about))
  tale = candidates[dice.below(candidates.size)]
  if due.has(tale.about) and tale.teller != voter {
    family.vote(voter, tale.text)
    model.picks.push(Pick { voter, tale })
  } else {
    expect family.vote(voter, tale.text) fails e and e.kind is :forbidden | :invalid
  }
}

fn check_ballots(family: Family, model: Model) {
  for seat, cousin in family.cousins {
    own = model.tales.filter(it => it.teller == seat).map(it => (it.about, it.text))
    my_tales = cousin.send(Server.turns.my_tales(family.coat_id))
    expect my_tales.map(it => (it.about, Text(it.text))) == own.sorted()

    ballots = cousin.send(Server.voting.ballots(family.coat_id))
    expect ballots.filter(it => it.is_open).map(it => it.about) == model.marks_to_vote_on(seat)
    shown = ballots.flat_map(ballot => {
      ballot.choices.map(
        it => (ballot.about, Text(it.text), it.is_mine, ballot.picked == it.ticket)
      )
    })

    expected = model.tales.map(tale => {
      (tale.about, tale.text, tale.teller == seat, model.picks.has(Pick { voter: seat, tale }))
    })

    expect shown.sorted() == expected.sorted()
  }
}

fn check_results(family: Family, model: Model) {
  outcome = family.host.send(Server.results.of_coat(family.coat_id))
  expect outcome.closer == model.closer
  scorers = model.picks.map(it => names[if it.tale.is_true { it.voter } else { it.tale.teller }])
  expect outcome.standings.map(it => (it.name, it.points)).sorted()
    == names.map(name => (name, Int(scorers.count(it => it == name))))

  shown = outcome.chapters.flat_map(chapter => {
    chapter.tales.map(it => (chapter.about, it.teller, it.text, it.is_true, it.believers))
  })

  expected = model.tales.map(tale => {
    believers = model.picks.filter(it => it.tale == tale).map(it => it.voter).sorted()
    (tale.about, tale.teller, tale.text, tale.is_true, believers)
  })

  expect shown.sorted() == expected.sorted()
}

fn check_cards(family: Family, model: Model) {
  truths = List.filled_by(5, seat => model.picks.count(it => it.tale.is_true and it.voter == seat))
  fooled = List.filled_by(
    5,
    seat => model.picks.count(it => not it.tale.is_true and it.tale.teller == seat),
  )
  points = List.filled_by(5, seat => truths[seat] + fooled[seat])
  everyone: List<Seat> = [0, 1, 2, 3, 4]
  for seat, person in family.cousins + [copy family.host] {
    scores = person.send(Server.coats.mine())[0].scores
    expect (scores is none) == model.picks.is_empty()
    card = scores else continue
    expect card.top == points.max()
    expect card.leaders == everyone.filter(it => points[it] == points.max())
    expect card.mine?.truths == truths.get(seat) and card.mine?.fooled == fooled.get(seat)
  }
}
