import server/scenarios { checkpoint, wait }
import ./family { gathered, handed_over, in_attic, names, outgrown }
import ./main { play }

with scenarios

// Returns a name for each email that `step` causes, all of which have to have `words` in them.
fn mailed_by(words: Str, step: fn()) -> List<Text> {
  wait(1m)
  since = checkpoint()
  step()
  wait(1m)
  expect since.outgoing_calls("MAIL").all(call => call.body.contains(words))
  (names + ["Gran"]).flat_map(name => {
    since.outgoing_calls("MAIL {name}@example.com").map(_ => copy name)
  })
}

test "only the next wearer is emailed, with a link to the coat" {
  play(() => {
    family = gathered()
    expect mailed_by("https://app.example{family.address()}", () => family.hand_over()) == ["Ann"]
    expect mailed_by("handed down to you", () => family.wear(0)) == ["Bo"]
  })
}

test "everyone else is emailed when the vote opens" {
  play(() => {
    family = handed_over()
    family.wear_until(4)
    expect mailed_by("the vote is open", () => family.wear(4, about: 0))
      == ["Ann", "Bo", "Cy", "Di", "Gran"]
  })
}

test "the cousins are emailed when the attic opens, apart from whoever caused that" {
  play(() => {
    family = handed_over(has_attic: true)
    family.wear_until(4)
    words = "a last round of inventions"
    if each(true, false) {
      expect mailed_by(words, () => family.wear(4, about: 3)) == ["Ann", "Bo", "Cy", "Di"]
    } else {
      expect mailed_by(words, () => family.skip_turn()) == names
    }
  })
}

test "everyone but the last to finish in the attic is emailed when the vote opens" {
  play(() => {
    family = in_attic()
    expect mailed_by("the vote is open", () => {
      for seat in [4, 3, 1, 0, 2] { family.finish(seat) }
    }) == ["Ann", "Bo", "Di", "Ed", "Gran"]
  })
}

test "an email about the attic that was held up is dropped once the vote has opened" {
  play(() => {
    family = gathered(has_attic: true)
    scenarios.set_peer("smtp", :down)
    family.hand_over()
    family.wear_until(5)
    family.close_attic()
    expect mailed_by("the vote is open", end_outage) == names
  })
}

test "everyone but the last voter is emailed when the vote ends" {
  play(() => {
    family = outgrown()
    expect mailed_by("what really happened", () => family.vote_until(5))
      == ["Ann", "Bo", "Cy", "Ed", "Gran"]
  })
}

test "an email that was held up doesn't tell a skipped cousin that it's their turn" {
  play(() => {
    family = gathered()
    scenarios.set_peer("smtp", :down)
    family.hand_over()
    family.skip_turn()
    expect mailed_by("handed down to you", end_outage) == ["Bo"]
  })
}

test "however far a game gets while mail is down, only what's still true is sent" {
  play(() => {
    family = gathered()
    scenarios.set_peer("smtp", :down)
    family.hand_over()
    steps = each(0..=6)
    family.wear_until(min(steps, 5))
    match steps {
      5 => expect mailed_by("the vote is open", end_outage) == ["Ann", "Bo", "Cy", "Di", "Gran"]
      6 => {
        family.vote_until(5)
        expect mailed_by("what really happened", end_outage) == ["Ann", "Bo", "Cy", "Ed", "Gran"]
      }
      else => expect mailed_by("handed down to you", end_outage) == [names[steps]]
    }
  })
}

fn end_outage() {
  scenarios.set_peer("smtp", :ok)
  wait(20m)
}
