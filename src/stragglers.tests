import tasks
import test_tabs { css }
import server/scenarios { becomes_true, checkpoint, wait }
import ./account { joined }
import ./family { Family, gathered, handed_over, hosted_by_ann, in_attic, outgrown, worn_by_gran }
import ./main { play }
import ./results

with scenarios

const not_a_day_yet = "Nobody has kept you waiting for 24 hours yet."

test "a host who doesn't wear the coat skips a turn once it's an hour old" {
  play(() => {
    family = gathered()
    too_soon = "Nobody has kept you waiting for an hour yet."
    wait(2h)
    expect family.host.send(family.go_on_call(from: :gathering)) fails e and e.message == too_soon
    family.hand_over()
    wait(59m)
    expect family.host.send(family.go_on_call(from: :wearing(0))) fails e and e.message == too_soon
    wait(1m)
    skipping = family.go_on_call(from: :wearing(0))
    expect family.cousins[1].send(skipping) fails e and e.message == not_a_day_yet
    family.host.send(skipping)

    expect family.host.send(family.go_on_call(from: :wearing(1))) fails e and e.message == too_soon
    expect family.wear(0) fails e and e.message == "That turn is over. The coat has moved on."
    expect family.wear(1, about: 0) fails e and e.kind is :invalid
    family.wear(1)
  })
}

test "the others can finish a coat whose host goes quiet on her turn" {
  play(() => {
    family = worn_by_gran()
    family.wear_until(4)
    ann = family.cousins[0]
    scenarios.move_clock(120h)
    ann.send(family.go_on_call())
    family.vote(0, "Truth 1")
    scenarios.move_clock(24h)
    ann.send(family.go_on_call())
    expect ann.send(Server.results.of_coat(family.coat_id)).chapters.size == 4
  })
}

test "a host who plays can't vote, and then close the vote while the rest sleep" {
  play(() => {
    family = worn_by_gran()
    family.wear_until(5)
    family.vote(4, "Truth 0")
    scenarios.move_clock(1h)
    expect family.host.send(family.go_on_call()) fails e and e.message == not_a_day_yet
  })
}

test "an hour into Bo's turn Gran may skip him, and after 24 so may Ann or Bo, but no stranger" {
  play(() => {
    (family, mal) = (handed_over(), joined("Mal"))
    scenarios.set_peer("smtp", :down)
    family.wear(0)
    (ann, bo, skipping) = (family.cousins[0], family.cousins[1], family.go_on_call())
    scenarios.move_clock(1h)
    expect ann.send(skipping) fails e and e.message == not_a_day_yet

    (skipper, later) = each((copy family.host, 0h), (copy ann, 23h), (copy bo, 23h))
    scenarios.move_clock(later)
    expect mal.send(skipping) fails e and e.message == "That coat isn't one of yours."
    skipper.send(skipping)
    expect family.coat().phase == :wearing(2)
  })
}

test "nobody goes on before the hand-over, or after the reveal" {
  play(() => {
    family = gathered()
    if each(false, true) {
      family.hand_over()
      family.wear_until(5)
      family.vote_until(5)
    }

    scenarios.move_clock(48h)
    for person in family.cousins + [copy family.host] {
      expect not person.send(Server.stragglers.is_overdue(family.coat_id))
      expect person.send(family.go_on_call()) fails e and e.kind is :invalid
    }
  })
}

test "when Di and Ed both skip Bo at once, one is told that the coat has moved on" {
  play(() => {
    family = handed_over()
    family.wear(0)
    scenarios.move_clock(24h)
    racing = family.cousins[3..].map(cousin => cousin.new_call(family.go_on_call()))
    replies = simulate(only: [], () => tasks.map_index(2, i => racing[i].send()))
    expect replies.count(reply => reply.status() == 200) == 1
    expect replies.count(reply => reply.contains("The coat has just moved on.")) == 1
    expect family.coat().phase == :wearing(2)
  })
}

test "a skip from an old screen doesn't cost the next cousin their turn" {
  play(() => {
    family = handed_over()
    family.wear(0)
    wait(2h)
    expect family.host.send(family.go_on_call(from: :wearing(0))) fails e
      and e.message.starts_with("There's no need.")
  })
}

test "when a turn races the host's skip, one wins and the next cousin keeps theirs" {
  play(() => {
    family = handed_over()
    scenarios.move_clock(1h)
    racing = [
      family.cousins[0].new_call(family.wear_call(0)),
      family.host.new_call(family.go_on_call(from: :wearing(0))),
    ]

    won = simulate(only: [], () => tasks.map_index(2, i => racing[i].send().status() == 200))
    expect won[0] != won[1] and family.coat().phase == :wearing(1)
    expect family.coat().marks.size == if won[0] { 1 } else { 0 }
  })
}

test "a vote that races the close scores just if it's accepted" {
  play(() => {
    family = outgrown()
    scenarios.move_clock(1h)
    racing = [
      family.cousins[4].new_call(family.vote_call("Fib 1")),
      family.host.new_call(family.go_on_call(from: :voting)),
    ]

    replies = simulate(only: [], () => tasks.map_index(2, i => racing[i].send()))
    is_counted = replies[0].status() == 200
    expect replies[1].status() == 200 and (is_counted or replies[0].contains("The vote has ended."))
    standings = family.host.send(Server.results.of_coat(family.coat_id)).standings
    expect standings.sum(it => it.points) == if is_counted { 1 } else { 0 }
  })
}

test "the attic's wait starts when it opens, and the vote's starts afresh when it's closed" {
  play(() => {
    family = in_attic()
    (di, closing) = (family.cousins[3], family.go_on_call())
    too_soon = "Nobody has kept you waiting for an hour yet."
    scenarios.move_clock(50m)
    family.invent(0, [4])
    family.finish(1)
    scenarios.move_clock(9m)
    expect family.host.send(closing) fails e and e.message == too_soon
    scenarios.move_clock(1m)
    expect di.send(closing) fails e and e.message == not_a_day_yet
    if each(true, false) {
      family.host.send(closing)
    } else {
      scenarios.move_clock(22h + 59m)
      expect di.send(closing) fails e and e.message == not_a_day_yet
      scenarios.move_clock(1m)
      di.send(closing)
    }

    expect family.tale_counts() == [3, 2, 1, 2, 2]
    scenarios.move_clock(59m)
    expect family.host.send(family.go_on_call()) fails e and e.message == too_soon
    scenarios.move_clock(1m)
    expect family.host.send(Server.stragglers.is_overdue(family.coat_id))
    expect family.host.send(closing) fails e and e.message.starts_with("There's no need.")
    family.vote_until(5)
    expect family.host.send(Server.results.of_coat(family.coat_id)).closer is none
  })
}

test "an invention that races the attic's close is on the ballot just if it's accepted" {
  play(() => {
    family = in_attic()
    scenarios.move_clock(1h)
    racing = [
      family.cousins[0].new_call(family.invent_call(0, 4)),
      family.host.new_call(family.go_on_call()),
    ]

    replies = simulate(only: [], () => tasks.map_index(2, i => racing[i].send()))
    is_saved = replies[0].status() == 200
    expect replies[1].status() == 200 and (is_saved or replies[0].contains("The attic isn't open."))
    expect family.tale_counts()[4] == if is_saved { 2 } else { 1 }
  })
}

test "the host skips Ed, and the vote ends without his mark" with test_tabs {
  play(() => {
    family = handed_over()
    family.wear_until(4)
    wait(59m)
    gran = family.host_tab()
    expect not gran.is_visible("Skip Ed's turn")
    wait(70s)
    gran.click("Skip Ed's turn")
    gran.click("Go on")
    expect gran.texts(css(".turnout .badge"))
      == ["3 to go", "3 to go", "3 to go", "3 to go", "4 to go"]
    family.vote_until(3)
    for voter in [0, 1, 2, 4] { family.vote(voter, "Truth 3") }
    expect becomes_true(5s, () => gran.is_visible("Cy keeps the coat!"))
  })
}

test "after 24 hours, Cy's open screen lets him skip a host who never came" with test_tabs {
  play(() => {
    family = hosted_by_ann()
    cy = family.tab_of(2)
    scenarios.move_clock(23h + 59m)
    wait(5s)
    expect not cy.is_visible("Skip Ann's turn")
    expect family.cousins[2].send(family.go_on_call()) fails e and e.message == not_a_day_yet

    wait(1m)
    since = checkpoint()
    cy.click("Skip Ann's turn")
    expect cy.is_visible("They'll leave no mark this winter, but can still vote.")
    cy.click("Go on")
    expect cy.is_visible("Bo has the coat") and not cy.is_visible("Skip Bo's turn")
    expect family.cousins[2].send(family.go_on_call()) fails e and e.message == not_a_day_yet
    wait(1m)
    expect since.outgoing_calls("MAIL").size == 1
    expect since.outgoing_calls("MAIL Bo@example.com").any(it => it.body.contains("down to you"))
  })
}

test "a late cousin may skip their own turn, or still finish it" with test_tabs {
  play(() => {
    family = handed_over()
    ann = family.tab_of(0)
    ann.type("What will the others see?", "Jam")
    ann.type("How it really got there", "A stolen tart")
    scenarios.move_clock(24h)
    wait(5s)
    is_skipping = each(true, false)
    if is_skipping {
      ann.click("Skip Ann's turn")
      expect ann.is_visible("You'll leave no mark this winter, but can still vote.")
      ann.click("Go on")
    } else {
      ann.click("Hand it down to Bo")
    }

    expect ann.is_visible("Bo has the coat") and family.coat().marks.is_empty() == is_skipping
  })
}

test "a host who watched the coat reach Bo can skip him at the first try" with test_tabs {
  play(() => {
    family = handed_over()
    gran = family.host_tab()
    family.wear(0)
    wait(2s)
    scenarios.move_clock(1h)
    wait(5s)
    gran.click("Skip Bo's turn")
    gran.click("Go on")
    expect family.coat().phase == :wearing(2)
  })
}

test "a question about skipping Ann is withdrawn if she takes her turn" with test_tabs {
  play(() => {
    family = handed_over()
    scenarios.move_clock(1h)
    gran = family.host_tab()
    gran.click("Skip Ann's turn")
    family.wear(0)
    expect becomes_true(
      5s,
      () => gran.is_visible("Bo has the coat") and not gran.is_visible("Go on"),
    )
  })
}

test "the offer to close the vote says why it's there, and asks first" with test_tabs {
  play(() => {
    family = outgrown()
    (gran, di) = (family.host_tab(), family.tab_of(3))
    to_host = "Everyone has been waiting for over an hour. As the host, you can move things along."
    for pause in [1h, 23h] {
      scenarios.move_clock(pause)
      wait(5s)
      expect gran.is_visible(to_host)
    }

    expect di.is_visible(
      "Everyone has been waiting for over 24 hours. Any cousin can move things along."
    )
    di.click("Close the vote")
    expect di.is_visible("Close the vote?")
    expect di.is_visible("Only the votes that are already in will count.")
    di.click("Cancel")
    wait(5s)
    expect family.coat().phase is :voting
  })
}

test "when the host closes the vote, the votes that are in still count" with test_tabs {
  play(() => {
    family = outgrown()
    family.vote(4, "Fib 1")
    wait(1h)
    gran = family.host_tab()
    gran.click("Close the vote")
    gran.click("Go on")
    expect gran.is_visible("Bo keeps the coat!") and gran.is_visible("A tall tale, invented by Cy")
    expect gran.texts(css("td.points")) == ["1", "0", "0", "0", "0"]
    expect gran.is_visible("Gran closed the vote early, with 19 votes missing.")
  })
}

test "the results name the cousin who closed the vote, and not the host" with test_tabs {
  play(() => {
    family = hosted_by_ann()
    family.wear_until(5)
    family.vote(0, "Truth 2")
    family.vote(4, "Fib 1")
    scenarios.move_clock(1h)
    ann = family.tab_of(0)
    expect ann.is_visible("Any cousin may close the vote after 24 hours.")
    expect family.cousins[0].send(family.go_on_call()) fails e and e.message == not_a_day_yet

    scenarios.move_clock(23h)
    di = family.tab_of(3)
    di.click("Close the vote")
    di.click("Go on")
    expect becomes_true(5s, () => ann.is_visible("Ann and Bo share the coat!"))
    expect ann.texts(css("td:first-child")) == ["1", "1", "3", "3", "3"]
    expect ann.texts(css("td.points")) == ["1", "1", "0", "0", "0"]
    expect ann.is_visible("Di closed the vote early, with 18 votes missing.")
  })
}

test "a coat that nobody wore can still be finished" with test_tabs {
  play(() => {
    family = handed_over()
    for turn in 0..5 {
      wait(1h)
      family.host.send(family.go_on_call(from: :wearing(turn)))
    }

    wait(1h)
    ann = family.tab_of(0)
    expect ann.is_visible("Nobody left a mark, so all that's left is to close the vote.")
    family.host.send(family.go_on_call(from: :voting))
    expect becomes_true(5s, () => ann.is_visible("Nobody scored"))
  })
}

test "wherever a host chooses whether to wear the coat, they're told of the wait" with test_tabs {
  set_time_limit(3m)
  play(() => {
    (has_attic, steps) = each(
      (false, "skip a turn or close the vote"),
      (true, "skip a turn, close the attic or close the vote"),
    )

    advice: Text =
      "If you wear the coat, you wait 24 hours to {steps}. If you don't, you wait an hour."
    family = gathered(count: 1, has_attic: has_attic)
    gran = family.host.open_tab("/")
    gran.click("Start a coat")
    if not has_attic { gran.click("Take it to the attic") }
    expect gran.is_visible(advice)

    gran.visit(family.address())
    expect gran.is_visible(advice) and not family.tab_of(0).is_visible(advice)
    gran.click("Take a place myself")
    removed = each("Gran", "Ann")
    gran.click("Remove {removed}")
    expect gran.has_text(css("dialog"), advice) == (removed == "Gran")
  })
}
