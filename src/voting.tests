import tasks
import test_tabs { css }
import server/scenarios { becomes_true, wait }
import ./family { handed_over, look_random, outgrown }
import ./main { play }

with scenarios

test "there are no ballots and no votes until the coat is outgrown" {
  play(() => {
    family = handed_over()
    family.wear_until(4)
    too_soon = "The tales stay secret until the coat is outgrown."
    for person in [copy family.host, copy family.cousins[1]] {
      expect person.send(Server.voting.ballots(family.coat_id)) fails e and e.message == too_soon
      expect person.send(Server.voting.cast(family.coat_id, 0, "")) fails e
        and e.message == too_soon
    }
  })
}

test "each mark's ballot has its true story and its inventions" {
  play(() => {
    family = outgrown()
    bos = family.cousins[1].send(Server.voting.ballots(family.coat_id))
    expect bos.map(it => it.choices.map(choice => choice.text).sorted().join(", "))
      == ["Fib 1, Fib 2, Truth 0", "Fib 3, Truth 1", "Truth 2", "Fib 4, Truth 3", "Truth 4"]
    expect bos.map(it => it.is_open) == [true, false, true, true, true]
    expect bos.flat_map(it => it.choices).filter(it => it.is_mine).map(it => it.text)
      == ["Fib 1", "Truth 1"]
    expect not family.host.send(Server.voting.ballots(family.coat_id)).any(it => it.is_open)
  })
}

test "the order of a mark's tales follows neither their seats nor when they were written" {
  play(() => {
    family = handed_over(winters: 3)
    family.wear(0)
    for turn in 1..15 { family.wear(turn, about: turn - 1) }

    // In each of these twelve, the true story is the older tale, and is by the earlier seat.
    pairs = family.host.send(Server.voting.ballots(family.coat_id)).filter(it => it.about % 5 < 4)
    expect 2 <= pairs.count(it => it.choices[0].text.starts_with("Truth")) <= 10
  })
}

test "a true story's ticket looks just like an invention's, and no two are related" {
  play(() => {
    family = handed_over(winters: 2)
    family.wear(0)
    for turn in 1..10 { family.wear(turn, about: turn - 1) }

    choices = family.host.send(Server.voting.ballots(family.coat_id)).flat_map(it => it.choices)
    for kind in ["Truth", "Fib"] {
      tickets = choices.filter(it => it.text.starts_with(kind)).map(it => it.ticket)
      expect look_random(tickets, digits: 32)
    }

    // If a turn's two tickets had a part in common, the true story would name the inventor.
    parts = choices.flat_map(it => List.filled_by(25, at => Text(it.ticket[at..at + 8])))
    expect Set.of(parts).size == 19 * 25
  })
}

test "a vote that the rules forbid is refused, with the reason" {
  play(() => {
    family = outgrown()
    expect family.vote(0, "Fib 1") fails e and e.message == "You can't vote on your own mark."
    expect family.vote(1, "Fib 1") fails e and e.message == "You can't pick your own tale."
    expect family.host.send(family.vote_call("Truth 0")) fails e
      and e.message == "Only the five cousins vote."

    ticket = family.host.send(Server.voting.ballots(family.coat_id))[2].choices[0].ticket
    for about in [0, 9] {
      expect family.cousins[1].send(Server.voting.cast(family.coat_id, about, ticket)) fails e
        and e.message == "That isn't one of this mark's tales."
    }

    family.vote(1, "Fib 2")
    expect family.vote(1, "Truth 0") fails e and e.message == "You've already voted on this mark."
  })
}

test "the vote ends when the last four are cast at once" {
  play(() => {
    family = outgrown()
    family.vote_until(4)
    expect family.coat().phase is :voting
    expect family.coat().cousins.map(it => it.votes_left) == [1, 1, 1, 1, 0]

    last = family.vote_call("Truth 4")
    replies = simulate(only: [], () => tasks.map_index(4, i => family.cousins[i].post_call(last)))
    expect replies.all(reply => reply.status() == 200) and family.coat().phase is :revealed
    expect family.cousins[0].send(last) fails e and e.message == "The vote has ended."
  })
}

// ## Through the page

test "a cousin is taken through each mark but their own" with test_tabs {
  play(() => {
    family = outgrown()
    (bo, gran) = (family.tab_of(1), family.host_tab())
    expect bo.texts(css(".tale q")).sorted() == ["Fib 1", "Fib 2", "Truth 0"]
    expect bo.texts(css(".tale:has(:disabled) q")) == ["Fib 1"]
    bo.click("Fib 2")

    // Someone else's vote doesn't disturb the choice that he's about to send.
    family.vote(3, "Truth 0")
    wait(2s)
    bo.click("That's the true story")
    expect bo.texts(css(".coat .ringed")) == ["3"] and bo.is_visible("3. Mark 2")
    expect bo.is_visible("There's only one tale to pick, so enjoy an easy point.")
    for text in ["Truth 2", "Fib 4", "Truth 4"] {
      bo.click(text)
      bo.click("That's the true story")
    }

    expect bo.is_visible("Your votes are in") and bo.is_checked("Fib 2")
    bo.click("Mark 2")
    expect bo.is_visible("You left this mark, so you sit this one out.")
    expect not bo.is_visible("That's the true story")
      and not gran.is_visible("That's the true story")

    turnout: List<Text> = ["4 to go", "Done", "4 to go", "3 to go", "4 to go"]
    expect becomes_true(2s, () => gran.texts(css(".turnout .badge")) == turnout)
  })
}

test "a host who only watches can tick no tale, and stays on the mark that she opened"
    with test_tabs {
  play(() => {
    family = outgrown()
    gran = family.host_tab()
    expect gran.is_visible("The cousins are voting")
    expect gran.texts(css(".options legend")) == ["One of these is the true story."]
    expect gran.texts(css(".options q")).sorted() == ["Fib 1", "Fib 2", "Truth 0"]
    expect gran.count(css(".options input:disabled")) == 3
    expect not gran.is_visible("That's the true story")

    gran.click("Mark 3")
    for text in ["Truth 0", "Truth 2"] { family.vote(1, text) }
    wait(2s)
    expect gran.is_visible("3. Mark 2") and gran.texts(css(".coat .ringed")) == ["3"]
    expect gran.texts(css("h3:has(+ .turnout)")) == ["The truth comes out when everyone has voted"]
    expect gran.texts(css(".turnout strong")) == ["Ann", "Bo", "Cy", "Di", "Ed"]
    expect gran.texts(css(".turnout .badge"))
      == ["4 to go", "2 to go", "4 to go", "4 to go", "4 to go"]
  })
}

test "a vote that another device has overtaken is refused, and the first stands" with test_tabs {
  play(() => {
    family = outgrown()
    laptop = family.tab_of(3)
    laptop.click("Fib 1")
    laptop.set_network(:late_request(2s))
    laptop.click("That's the true story")
    family.vote(3, "Truth 0")
    expect becomes_true(10s, () => laptop.screen().contains("You've already voted on this mark."))
    laptop.set_network(:ok)
    wait(5s)
    laptop.click(css("[role=tab]", showing: "Mark 1"))
    expect laptop.is_checked("Truth 0")
  })
}

test "a ballot shows the vote that was cast on another device, and not its own tick"
    with test_tabs {
  play(() => {
    family = outgrown()
    laptop = family.tab_of(0)
    laptop.click("Mark 4")
    laptop.click("Truth 3")
    laptop.click("Fib 4")
    family.vote(0, "Truth 3")
    expect becomes_true(2s, () => laptop.is_visible("You've voted on this mark."))
    expect laptop.is_checked("Truth 3")
  })
}
