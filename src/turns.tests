import tasks
import test_tabs { css }
import server/scenarios { wait }
import ./family { gathered, handed_over, mark_of }
import ./lineup
import ./main { play }

with scenarios

test "the coat goes round once for each winter, and is then outgrown" {
  play(() => {
    family = handed_over(winters: 3)
    for turn in 0..15 {
      expect family.coat().phase == :wearing(turn)
      family.wear(turn, about: if turn > 0 { some(turn - 1) } else { none })
    }

    expect family.coat().phase is :voting and family.coat().marks.size == 15
    expect family.wear(0, about: 1) fails e
      and e.message == "That turn is over. The coat has moved on."
  })
}

test "only the cousin who has the coat can wear it" {
  play(() => {
    family = gathered()
    first = family.wear_call(0)
    second = family.wear_call(1)
    not_yours = "It isn't your turn to wear the coat."
    expect family.cousins[0].send(first) fails e and e.message == not_yours
    family.hand_over()
    expect family.host.send(first) fails e and e.message == not_yours
    expect family.cousins[1].send(first) fails e and e.message == not_yours
    expect family.cousins[1].send(second) fails e and e.message == not_yours
  })
}

test "a wearer explains one mark of another cousin's that they haven't explained yet" {
  play(() => {
    family = handed_over(winters: 2)
    family.wear_until(5)
    family.wear(5, about: 4)

    // Bo left mark 1 and has explained mark 0. Mark 6 is his new one, and there's no mark 9.
    for about in [0, 1, 6, 9] {
      expect family.wear(6, about: about) fails e
        and e.message.starts_with("Choose another cousin's mark")
    }

    expect family.wear(6) fails e and e.message == "Explain one of the earlier marks first."
    family.wear(6, about: 2)
    mine = family.cousins[1].send(Server.turns.my_tales(family.coat_id))
    expect mine.map(it => it.text) == ["Fib 1", "Truth 1", "Fib 6", "Truth 6"]
    expect family.host.send(Server.turns.my_tales(family.coat_id)).is_empty()
  })
}

test "a place on the coat holds one mark" {
  play(() => {
    family = handed_over()
    family.wear(0)
    expect family.wear(1, about: 0, mark: mark_of(0)) fails e
      and e.message.starts_with("There's a mark there already.")
  })
}

test "a turn that's sent from two devices at once is taken once" {
  play(() => {
    family = handed_over()
    call = family.wear_call(0)
    replies = simulate(only: [], () => tasks.map_index(2, _ => family.cousins[0].post_call(call)))
    expect replies.count(reply => reply.contains("That turn is over.")) == 1
    expect family.coat().phase == :wearing(1)
  })
}

test "a turn is saved whole and once, even if the server crashes or its disk fails" {
  set_time_limit(3m)
  play(() => {
    family = handed_over()
    family.wear(0)
    bo = family.cousins[1].with_header("idempotency-key", "bos-turn")
    call = family.wear_call(1, about: 0)
    _ = simulate(() => bo.post_call(call))
    bo.send(call)
    expect family.coat().phase == :wearing(2) and family.coat().marks.size == 2
    expect family.cousins[1].send(Server.turns.my_tales(family.coat_id)).size == 2
  })
}

// ## Through the page

test "while others write, a cousin sees the marks and only their own tales" with test_tabs {
  play(() => {
    family = handed_over(winters: 2)
    family.wear_until(3)
    bo = family.tab_of(1)
    expect bo.is_visible("Di has the coat") and bo.is_visible("Winter 1 of 2")
    expect bo.texts(css(".relay [aria-current] b")) == ["Di"]
    expect bo.texts(css(".mark-title strong")) == ["1. Mark 0", "2. Mark 1", "3. Mark 2"]
    expect bo.texts(css(".mark-title small")) == [
      "Berry stain on the hood, from Ann",
      "Tomato patch on the left shoulder, from Bo",
      "Mustard rip on the right shoulder, from Cy",
    ]
    expect bo.texts(css(".tale > *")) == ["Your invention", "Fib 1", "Your true story", "Truth 1"]
    expect bo.received_text().contains("Fib 1")
    expect not ["Truth 0", "Fib 2", "Truth 2"].any(secret => bo.received_text().contains(secret))

    patch = css(".coat .mark", text: "2")
    expect bo.texts(css(".coat .mark")) == ["1", "2", "3"]
    expect bo.attribute(patch, "transform") == "translate(118 120)"
    expect bo.attribute(css(".coat .shape-patch"), "color") == "#c9302c"
  })
}

test "two cousins take their turns, and the second's screen follows the first's" with test_tabs {
  play(() => {
    family = handed_over()
    (ann, bo) = (family.tab_of(0), family.tab_of(1))
    expect not ann.is_visible("Invent how it got there")
    ann.click("Scorch")
    ann.click("Ink")
    ann.type("Where?", "Left cuff")
    expect ann.attribute(css(".coat .mark"), "transform") == "translate(63 300)"
    ann.type("What will the others see?", "A singed cuff")
    ann.type("How it really got there", "A sparkler")
    ann.click("Hand it down to Bo")
    expect ann.is_visible("Bo has the coat") and ann.is_visible("A sparkler")

    wait(2s)
    expect bo.is_visible("Ink scorch on the left cuff, from Ann")
    expect not bo.texts(css("option")).has("Left cuff") and bo.count(css(".free-spot")) == 14
    bo.click(css("label", showing: "A singed cuff"))
    expect bo.texts(css(".coat .ringed")) == ["1"]
    bo.type("Invent how it got there", "A dragon")
    bo.click(css(".free-spot[cx='254'][cy='328']"))
    bo.type("What will the others see?", "Jam")
    bo.type("How it really got there", "A stolen tart")
    bo.click("Hand it down to Cy")
    expect bo.texts(css(".tale p")) == ["A dragon", "A stolen tart"]
    expect bo.is_visible("Berry stain on the right pocket, from Bo")
  })
}

test "if nobody chooses, each mark is a berry stain, and they spread over the coat" with test_tabs {
  play(() => {
    family = handed_over()
    for seat in 0..5 {
      tab = family.tab_of(seat)
      if seat > 0 {
        tab.click(css("label", showing: "1. Jam"))
        tab.type("Invent how it got there", "A goat")
      }

      tab.type("What will the others see?", "Jam")
      tab.type("How it really got there", "A stolen tart")
      tab.click(css("form .primary"))
    }

    marks = family.coat().marks.map(it => it.mark)
    expect marks.all(it => it.kind is :stain and it.dye is :berry)
    expect marks.map(it => it.spot)
      == [:right_chest, :left_pocket, :right_shoulder, :right_pocket, :right_elbow]
  })
}

test "a wearer who has only their own mark to pick goes straight on to a new one" with test_tabs {
  play(() => {
    family = handed_over(winters: 2, has_attic: true)
    family.wear(0)
    for _ in 1..5 { family.skip_turn() }
    ann = family.tab_of(0)
    expect ann.texts(css(".options strong")) == ["1. Mark 0"]
    expect ann.is_disabled(css("[name=about]"))
    expect ann.is_visible("There's no mark for you to explain, so go straight on to your own.")
    expect not ann.is_visible("Invent how it got there")

    ann.type("What will the others see?", "Jam")
    ann.type("How it really got there", "A stolen tart")
    ann.click("Hand it down to Bo")
    expect ann.texts(css(".mark-title strong")) == ["1. Mark 0", "6. Jam"]
    expect ann.texts(css(".tale p")) == ["Truth 0", "A stolen tart"]
    expect ann.is_visible("Bo has the coat")
  })
}

test "the box for an invention says whose voice to copy, on a turn and in the attic"
    with test_tabs {
  play(() => {
    (turns_taken, seat, picked, maker) = each((2, 2, "2. Mark 1", "Bo"), (5, 3, "5. Mark 4", "Ed"))
    family = handed_over(has_attic: turns_taken == 5)
    family.wear_until(turns_taken)
    tab = family.tab_of(seat)
    reward = "Everyone who believes it earns you a point."
    expect tab.attribute("Invent how it got there", "placeholder")
      == "Tell it as your cousin would. {reward}"
    tab.click(css("label", showing: picked))
    expect tab.attribute("Invent how it got there", "placeholder")
      == "Tell it as {maker} would. {reward}"
  })
}

test "a tale that's too long is explained, and a turn's choices outlast a reload" with test_tabs {
  play(() => {
    family = handed_over()
    family.wear_until(2)
    cy = family.tab_of(2)
    cy.click(css("label", showing: "Mark 1"))
    cy.type("Invent how it got there", "A goat")
    cy.click("Rip")
    cy.type("Where?", "Front hem")
    cy.type("What will the others see?", "A long rip")
    cy.type("How it really got there", "a".repeat(601))
    cy.click("Hand it down to Di")
    expect cy.is_visible("Tell the tale, in up to 600 characters.")

    cy.type("How it really got there", "A fence")
    cy.reload()
    cy.click("Hand it down to Di")
    expect cy.is_visible("Berry rip on the front hem, from Cy")
    expect family.cousins[2].send(Server.turns.my_tales(family.coat_id))
      == [Telling { about: 1, text: "A goat" }, Telling { about: 2, text: "A fence" }]
  })
}

test "a turn outlasts a reload when its place was tapped on the coat" with test_tabs {
  play(() => {
    family = handed_over()
    ann = family.tab_of(0)
    ann.click("Rip")
    ann.type("What will the others see?", "A long rip")
    ann.click(css(".free-spot[cx='254'][cy='328']"))
    ann.type("How it really got there", "A fence")
    ann.reload()
    expect ann.value("How it really got there") == "A fence"
    ann.click("Hand it down to Bo")
    expect ann.is_visible("Berry rip on the right pocket, from Ann")
  })
}

test "a host's turn outlasts a reload when they've just handed the coat over" with test_tabs {
  play(() => {
    family = gathered(count: 4)
    gran = family.host_tab()
    gran.click("Copy")
    gran.click("Take a place myself")
    family.host.send(Server.lineup.set_order(family.coat_id, family.cousin_ids().reversed()))
    wait(2s)
    gran.click("Start the first winter")
    gran.click("Hand it over")
    gran.type("How it really got there", "A fence")
    gran.reload()
    expect gran.value("How it really got there") == "A fence"
  })
}

test "a turn is taken once, whatever the network does" with test_tabs {
  play(() => {
    family = handed_over()
    ann = family.tab_of(0)
    ann.type("What will the others see?", "Jam")
    ann.type("How it really got there", "A stolen tart")
    ann.set_network(each(:lost_request(1), :lost_reply(1), :repeat(5s)))
    ann.click("Hand it down to Bo")
    wait(45s)
    expect ann.is_visible("Bo has the coat") and family.coat().marks.size == 1
  })
}

test "the last wearer can't pick a mark that they've told of, and opens the vote" with test_tabs {
  play(() => {
    family = handed_over(winters: 2)
    family.wear_until(5)
    for turn in 5..9 { family.wear(turn, about: 4) }
    ed = family.tab_of(4)
    expect ed.is_visible("Winter 2 of 2")
    expect ed.texts(css("label:has(:disabled) strong")) == ["4. Mark 3", "5. Mark 4"]
    ed.click(css("label", showing: "Mark 8"))
    ed.type("Invent how it got there", "A goat")
    ed.type("What will the others see?", "Jam")
    ed.type("How it really got there", "A stolen tart")
    ed.click("Outgrow the coat")
    expect ed.is_visible("Outgrown! What really happened?") and ed.count(css("[role=tab]")) == 10
  })
}
