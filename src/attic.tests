import tasks
import test_tabs { BrowserTab, css, open_tab }
import server/scenarios { becomes_true, wait }
import ./account { joined }
import ./family { gathered, handed_over, in_attic, look_random, saved_duffel }
import ./main { play }
import ./results
import ./voting
import ./turns

with scenarios

// ## Getting there

test "when the last turn ends, taken or skipped, the coat goes to the attic if it has one" {
  play(() => {
    has_attic = each(true, false)
    family = handed_over(has_attic: has_attic)
    family.wear_until(4)
    if each(true, false) { family.wear(4, about: 3) } else { family.skip_turn() }
    expect family.coat().phase == if has_attic { :attic } else { :voting }
  })
}

test "a coat that was saved during Cy's turn, before there was an attic, goes to the vote" {
  var coat = saved_duffel(:wearing(2))
  for _ in 2..5 { coat = coat.moved_on(Moment.epoch(), true) }
  expect coat.phase is :voting
}

test "if all five turns are skipped, there's no attic" {
  play(() => {
    family = handed_over(has_attic: true)
    for _ in 0..5 { family.skip_turn() }
    expect family.coat().phase is :voting
  })
}

test "nobody gets a ballot, votes or adds a mark in the attic" {
  play(() => {
    family = in_attic()
    too_soon = "The tales stay secret until the vote opens."
    for person in family.cousins + [copy family.host] {
      expect person.send(Server.voting.ballots(family.coat_id)) fails e and e.message == too_soon
      expect person.send(Server.voting.cast(family.coat_id, 0, "ticket")) fails e
        and e.message == too_soon
      expect person.send(Server.results.of_coat(family.coat_id)) fails e and e.kind is :forbidden
      expect person.send(family.wear_call(5, about: 1)) fails e
        and e.message == "That turn is over. The coat has moved on."
    }
  })
}

test "the last wearer's button says where the coat goes, and the host then watches" with test_tabs {
  play(() => {
    family = handed_over(has_attic: true)
    family.wear_until(4)
    (ed, gran) = (family.tab_of(4), family.host_tab())
    ed.click(css("label", showing: "Mark 3"))
    ed.type("Invent how it got there", "A goat")
    ed.type("What will the others see?", "Jam")
    ed.type("How it really got there", "A stolen tart")
    ed.click("Take it to the attic")
    expect ed.texts(css(".tale > *"))
      == ["Your invention", "A goat", "Your true story", "A stolen tart"]

    expect becomes_true(2s, () => gran.is_visible("The coat is in the attic"))
    expect gran.count(css(".mark-title")) == 5 and gran.count(css("main :is(form, button)")) == 0
    expect not ["A goat", "stolen tart", "Fib", "Truth"].any(
      it => gran.received_text().contains(it)
    )
  })
}

// ## Writing

test "Ann can write three and the others two, about marks that they haven't explained" {
  play(() => {
    family = in_attic()
    expect family.shares() == [
      Share { marks: [1, 2, 3, 4], left: 3 },
      Share { marks: [2, 3, 4], left: 2 },
      Share { marks: [1, 3, 4], left: 2 },
      Share { marks: [0, 2, 4], left: 2 },
      Share { marks: [0, 1, 2], left: 2 },
    ]
    expect family.host.send(Server.attic.my_share(family.coat_id)) == Share {}

    // Bo has explained Ann's mark, the next is his own, and there's no mark 9.
    family.invent(1, [2])
    for about in [0, 1, 2, 9] {
      expect family.invent(1, [about]) fails e
        and e.message.starts_with("Choose another cousin's mark")
    }

    expect family.shares()[1] == Share { marks: [3, 4], left: 1 }
  })
}

test "neither the host nor a stranger writes in the attic" {
  play(() => {
    (family, mal) = (in_attic(), joined("Mal"))
    expect family.host.send(family.invent_call(0, 4)) fails e
      and e.message == "Only the five cousins write in the attic."
    expect mal.send(family.invent_call(0, 4)) fails e
      and e.message == "That coat isn't one of yours."
    expect family.host.send(Server.attic.finish(family.coat_id)) fails e and e.kind is :forbidden
    expect mal.send(Server.attic.my_share(family.coat_id)) fails e
      and e.message == "That coat isn't one of yours."
  })
}

test "an invention isn't blank, and has up to 600 characters" {
  play(() => {
    family = in_attic()
    (text, is_valid) = each((" ", false), ("é".repeat(601), false), ("é".repeat(600), true))
    body: Text =
      "\{\"coat_id\":\"{family.coat_id}\",\"telling\":\{\"about\":2,\"text\":\"{text}\"}}"
    reply = family.cousins[1].post("/_calls/attic/invent", body)
    expect if is_valid { reply.status() == 200 } else { reply.contains("up to 600 characters") }
    expect family.shares()[1].left == if is_valid { 1 } else { 2 }
  })
}

test "nobody writes there before the attic opens, after it closes, or on a coat without one" {
  play(() => {
    (has_attic, turns_taken) = each((true, 4), (true, 5), (false, 5))
    family = handed_over(has_attic: has_attic)
    family.wear_until(turns_taken)
    if family.coat().phase is :attic { family.close_attic() }
    expect family.shares().all(share => share == Share {})
    expect family.invent(0, [1]) fails e and e.message == "The attic isn't open."
    expect family.finish(0) fails e and e.message == "The attic isn't open."
  })
}

test "in three winters Ann can write seven and the others six, and her eighth is refused" {
  play(() => {
    family = handed_over(winters: 3, has_attic: true)
    for turn in 0..15 {
      family.wear(turn, about: if turn > 0 { some(turn - 1) } else { none })
    }

    expect family.shares().map(share => share.left) == [7, 6, 6, 6, 6]
    marks = family.shares()[0].marks
    expect marks == [1, 2, 3, 6, 7, 8, 11, 12, 13, 14]
    family.invent(0, marks[..7])
    expect family.invent(0, [12]) fails e and e.message == "You've finished in the attic."
  })
}

test "a ballot's tickets look alike, whether a tale is true, from a turn or from the attic" {
  play(() => {
    family = in_attic()
    family.invent(0, [1, 2, 4])
    family.invent(3, [0, 2])
    family.close_attic()
    choices = family.host.send(Server.voting.ballots(family.coat_id)).flat_map(it => it.choices)
    expect choices.size == 14 and look_random(choices.map(it => it.ticket), 32)
    expect look_random(choices.filter(it => it.text.contains(" on ")).map(it => it.ticket), 32)
  })
}

// ## Finishing

test "the vote opens with the last invention, and Ann can win with one of hers" {
  play(() => {
    family = in_attic()
    family.invent(0, [1, 2, 4])
    family.invent(1, [2, 4])
    family.invent(2, [3, 4])
    family.invent(3, [0, 2])
    family.invent(4, [1])
    expect family.coat().phase is :attic and family.finished() == ["Ann", "Bo", "Cy", "Di"]
    family.invent(4, [2])
    expect family.tale_counts() == [4, 4, 5, 3, 4]

    for about in 0..5 {
      for voter in 0..5 {
        if voter == about { continue }
        family.vote(voter, if about == 4 and voter > 0 { "Ann on 4" } else { "Truth {about}" })
      }
    }

    standings = family.host.send(Server.results.of_coat(family.coat_id)).standings
    expect standings.map(it => "{it.place} {it.name} {it.truths}+{it.fooled}={it.points}")
      == ["1 Ann 4+3=7", "2 Ed 4+0=4", "3 Bo 3+0=3", "3 Cy 3+0=3", "3 Di 3+0=3"]
  })
}

test "stopping is final, and the vote opens when the last cousin stops" {
  play(() => {
    family = in_attic()
    family.invent(0, [4])
    family.finish(0)
    expect family.invent(0, [2]) fails e and e.message == "You've finished in the attic."
    expect family.finish(0) fails e and e.message == "You've finished in the attic."
    expect family.shares()[0] == Share {} and family.finished() == ["Ann"]
    for seat in 1..5 {
      expect family.coat().phase is :attic
      family.finish(seat)
    }

    expect family.tale_counts() == [3, 2, 1, 2, 2]
  })
}

test "a skipped cousin has the same share, and one with no mark left has finished" {
  play(() => {
    family = handed_over(has_attic: true)
    family.wear(0)
    for _ in 0..2 { family.skip_turn() }
    family.wear(3, about: 0)
    family.skip_turn()
    expect family.shares().map(share => share.left) == [1, 2, 2, 0, 2]
    expect family.finished() == ["Di"]
    family.invent(0, [3])
    family.invent(1, [0])
    expect family.finished() == ["Ann", "Di"]
  })
}

test "of two inventions that are sent at once for the last of a share, just one is saved" {
  play(() => {
    family = in_attic()
    family.invent(1, [2])
    racing =
      [family.invent_call(1, 3), family.invent_call(1, 4)].map(it => family.cousins[1].new_call(it))
    replies = simulate(only: [], () => tasks.map_index(2, i => racing[i].send()))
    expect replies.count(reply => reply.status() == 200) == 1
    expect replies.count(reply => reply.contains("You've finished in the attic.")) == 1
    expect family.cousins[1].send(Server.turns.my_tales(family.coat_id)).size == 4
    expect family.finished() == ["Bo"]
  })
}

test "when all five finish at once, the vote opens once" {
  play(() => {
    family = in_attic()
    family.invent(4, [0])
    racing = family.cousins[..4].map(it => it.new_call(Server.attic.finish(family.coat_id)))
      + [family.cousins[4].new_call(family.invent_call(4, 1))]
    replies = simulate(only: [], () => tasks.map_index(5, i => racing[i].send()))
    expect replies.all(reply => reply.status() == 200)
    expect family.coat().phase is :voting and family.tale_counts() == [4, 3, 1, 2, 1]
  })
}

test "the last invention is saved once and opens the vote, even if the server or its disk fails" {
  set_time_limit(3m)
  play(() => {
    family = in_attic()
    for seat in [0, 2, 3, 4] { family.finish(seat) }
    family.invent(1, [2])
    bo = family.cousins[1].with_header("idempotency-key", "bos-invention")
    _ = simulate(() => bo.post_call(family.invent_call(1, 4)))
    bo.send(family.invent_call(1, 4))
    expect family.coat().phase is :voting and family.tale_counts() == [3, 2, 2, 2, 2]
  })
}

// ## Through the page

fn write(tab: BrowserTab, about: Turn, text: Str) {
  tab.click(css(".options label", showing: "Mark {about}"))
  tab.type("Invent how it got there", text)
}

test "Bo sees what he may explain, his own tales and how many are left, as he writes"
    with test_tabs {
  play(() => {
    family = in_attic()
    family.invent(0, [2])
    bo = family.tab_of(1)
    expect bo.is_visible("You can write 2 more inventions before the vote.")
    expect bo.texts(css(".options strong")) == ["3. Mark 2", "4. Mark 3", "5. Mark 4"]
    expect bo.texts(css(".coat .mark")) == ["1", "2", "3", "4", "5"]
    expect bo.texts(css(".tale > *")) == ["Your invention", "Fib 1", "Your true story", "Truth 1"]

    write(bo, 3, each(" ", "a".repeat(601)))
    bo.click("Send this invention")
    expect bo.is_visible("Tell the tale, in up to 600 characters.")
    write(bo, 3, "A goat")
    expect bo.texts(css(".coat .ringed")) == ["4"]
    bo.click("Send this invention")
    expect bo.is_visible("You can write 1 more invention before the vote.")
    expect bo.texts(css(".options strong")) == ["3. Mark 2", "5. Mark 4"]
    expect bo.value("Invent how it got there") == "" and bo.count(css(":checked")) == 0

    write(bo, 2, "A dragon")
    bo.click("Send this invention")
    expect bo.is_visible("You've finished in the attic") and bo.count(css("main form")) == 0
    expect bo.texts(css(".tale p")) == ["Fib 1", "Truth 1", "A dragon", "A goat"]
    expect not ["Ann on 2", "Truth 2", "Fib 2"].any(secret => bo.received_text().contains(secret))
  })
}

test "an invention is saved once if its reply is lost, and of two tabs' last ones just one is"
    with test_tabs {
  set_time_limit(3m)
  play(() => {
    family = in_attic()
    (gran, tabs) = (family.host_tab(), [family.tab_of(1), family.tab_of(1)])
    at_first = gran.screen()
    write(tabs[0], 2, "A goat")
    tabs[0].set_network(each(:lost_reply(1), :lost_request(1), :repeat(5s)))
    tabs[0].click("Send this invention")
    wait(45s)
    tabs[0].set_network(:ok)
    expect tabs.all(tab => tab.is_visible("You can write 1 more invention before the vote."))
    expect tabs[0].value("Invent how it got there") == "" and gran.screen() == at_first

    slow = each(0, 1)
    for i, tab in tabs { write(tab, 3 + i, "From tab {i}") }
    tabs[slow].set_network(:late_request(5s))
    tabs[slow].click("Send this invention")
    tabs[1 - slow].click("Send this invention")
    wait(45s)
    expect family.cousins[1].send(Server.turns.my_tales(family.coat_id)).map(it => it.text)
      == ["Fib 1", "Truth 1", "A goat", "From tab {1 - slow}"]
    expect gran.texts(css(".turnout .badge"))
      == ["Not yet", "Finished", "Not yet", "Not yet", "Not yet"]
    expect gran.screen().replace("Finished", "Not yet") == at_first
  })
}

test "That's all from me asks first, and the last to say it opens everyone's vote" with test_tabs {
  play(() => {
    family = in_attic()
    (ann, ed) = (family.tab_of(0), family.tab_of(4))
    write(ann, 4, "A goat")
    ann.click("That's all from me")
    ann.click("Cancel")
    expect family.finished().is_empty()
    ann.click("Send this invention")
    ann.click("That's all from me")
    ann.click("Finish")
    expect ann.is_visible("You've finished in the attic")

    write(ed, 2, "Never sent")
    for seat in 1..4 { family.finish(seat) }
    wait(2s)
    expect ed.texts(css(".turnout .badge"))
      == ["Finished", "Finished", "Finished", "Finished", "Not yet"]
    expect ed.value("Invent how it got there") == "Never sent"
    ed.click("That's all from me")
    ed.click("Finish")
    expect becomes_true(2s, () => ann.is_visible("Outgrown! What really happened?"))
    expect family.tale_counts() == [3, 2, 1, 2, 2]
  })
}

test "if another tab explains the mark that's picked, the text can go to another" with test_tabs {
  play(() => {
    family = in_attic()
    bo = family.tab_of(1)
    write(bo, 3, "A goat")
    family.invent(1, [3])
    wait(2s)
    bo.click("Send this invention")
    expect bo.count(css(".field-error, .form-error")) == 1 and family.finished().is_empty()
    bo.click(css(".options label", showing: "Mark 4"))
    bo.click("Send this invention")
    expect bo.texts(css(".tale p")) == ["Fib 1", "Truth 1", "Bo on 3", "A goat"]
  })
}

test "how to play mentions the attic, and so does a coat's screen just if it has one"
    with test_tabs {
  play(() => {
    has_attic = each(true, false)
    family = gathered(has_attic: has_attic)
    gran = family.host.open_tab("/")
    for tab in [
      open_tab("/"),
      copy gran,
      family.host.open_tab("/join/{family.coat().invitation}"),
    ] {
      expect tab.texts(css(".how-to-play h3"))
        == ["Inherit the coat", "Leave your mark", "Visit the attic", "Spot the truth"]
    }

    gran.visit(family.address())
    expect gran.screen().contains("makes up for it in the attic.") == has_attic
    expect gran.screen().contains("has no invention to score with") != has_attic
    family.hand_over()
    scenarios.move_clock(1h)
    wait(5s)
    expect gran.screen().contains("secret until it has been to the attic.") == has_attic
    gran.click("Skip Ann's turn")
    expect gran.has_text(css("dialog"), "can still invent in the attic, and vote.") == has_attic
  })
}
