import tasks
import server/scenarios
import ./family { handed_over, outgrown }
import ./main { play }

with scenarios

test "there are no ballots and no votes until the coat is outgrown" {
  play(() => {
    family = handed_over()
    family.wear_until(4)
    too_soon = "The tales stay secret until the coat is outgrown."
    for person in [copy family.gran, copy family.cousins[1]] {
      expect person.send(Server.voting.ballots(family.coat_id)) fails e and e.message == too_soon
      expect person.send(Server.voting.cast(family.coat_id, 0, "")) fails e
        and e.message == too_soon
    }
  })
}

test "each mark's ballot has its true story and its inventions" {
  play(() => {
    family = outgrown()
    bos = family.cousins[1].send(Server.voting.ballots(family.coat_id))
    expect bos.map(it => it.choices.map(choice => choice.text).sorted().join(", "))
      == ["Fib 1, Fib 2, Truth 0", "Fib 3, Truth 1", "Truth 2", "Fib 4, Truth 3", "Truth 4"]
    expect bos.map(it => it.is_open) == [true, false, true, true, true]
    expect bos.flat_map(it => it.choices).filter(it => it.is_mine).map(it => it.text)
      == ["Fib 1", "Truth 1"]
    expect not family.gran.send(Server.voting.ballots(family.coat_id)).any(it => it.is_open)
  })
}

test "the order of a mark's tales follows neither their seats nor when they were written" {
  play(() => {
    family = handed_over(winters: 3)
    family.wear(0)
    for turn in 1..15 { family.wear(turn, about: turn - 1) }

    // In each of these twelve, the true story is the older tale, and is by the earlier seat.
    pairs = family.gran.send(Server.voting.ballots(family.coat_id)).filter(it => it.about % 5 < 4)
    expect 2 <= pairs.count(it => it.choices[0].text.starts_with("Truth")) <= 10
  })
}

test "a vote that the rules forbid is refused, with the reason" {
  play(() => {
    family = outgrown()
    expect family.vote(0, "Fib 1") fails e and e.message == "You can't vote on your own mark."
    expect family.vote(1, "Fib 1") fails e and e.message == "You can't pick your own tale."
    expect family.gran.send(family.vote_for("Truth 0")) fails e
      and e.message == "Only the five cousins vote."

    ticket = family.gran.send(Server.voting.ballots(family.coat_id))[2].choices[0].ticket
    for about in [0, 9] {
      expect family.cousins[1].send(Server.voting.cast(family.coat_id, about, ticket)) fails e
        and e.message == "That isn't one of this mark's tales."
    }

    family.vote(1, "Fib 2")
    expect family.vote(1, "Truth 0") fails e and e.message == "You've already voted on this mark."
  })
}

test "the vote ends when the last four are cast at once" {
  play(() => {
    family = outgrown()
    family.vote_until(4)
    expect family.coat().phase is :voting
    expect family.coat().cousins.map(it => it.votes_left) == [1, 1, 1, 1, 0]

    last = family.vote_for("Truth 4")
    replies = simulate(only: [], () => tasks.map_index(4, i => family.cousins[i].post_call(last)))
    expect replies.all(reply => reply.status() == 200) and family.coat().phase is :revealed
    expect family.cousins[0].send(last) fails e and e.message == "The vote has ended."
  })
}
