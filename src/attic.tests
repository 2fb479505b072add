import test_tabs { css }
import server/scenarios { becomes_true, wait }
import ./family { handed_over, in_attic, wearing }
import ./main { play }
import ./results
import ./turns
import ./voting

with scenarios

// ## Getting there

test "when the last turn ends, taken or skipped, the coat goes to the attic if it has one" {
  play(() => {
    has_attic = each(true, false)
    family = handed_over(has_attic: has_attic)
    family.wear_until(4)
    if each(true, false) { family.wear(4, about: 3) } else { family.skip() }
    expect family.coat().phase == if has_attic { :attic } else { :voting }
  })
}

test "if all five turns are skipped, there's no attic" {
  play(() => {
    family = handed_over(has_attic: true)
    for _ in 0..5 { family.skip() }
    expect family.coat().phase is :voting
  })
}

test "nobody gets a ballot, votes or adds a mark in the attic" {
  play(() => {
    family = in_attic()
    too_soon = "The tales stay secret until the vote opens."
    for person in family.cousins + [copy family.gran] {
      expect person.send(Server.voting.ballots(family.coat_id)) fails e and e.message == too_soon
      expect person.send(Server.voting.cast(family.coat_id, 0, "ticket")) fails e
        and e.message == too_soon
      expect person.send(Server.results.of_coat(family.coat_id)) fails e and e.kind is :forbidden
      expect person.send(Server.turns.wear(family.coat_id, wearing(5, 1))) fails e
        and e.message == "That turn is over. The coat has moved on."
    }
  })
}

test "the last wearer's button says where the coat goes, and the host then watches" with test_tabs {
  play(() => {
    family = handed_over(has_attic: true)
    family.wear_until(4)
    (ed, gran) = (family.tab_of(4), family.gran.open_tab(family.address()))
    ed.click(css("label", showing: "Mark 3"))
    ed.type("Invent how it got there", "A goat")
    ed.type("What will the others see?", "Jam")
    ed.type("How it really got there", "A stolen tart")
    ed.click("Take it to the attic")
    expect ed.texts(css(".tale > *"))
      == ["Your invention", "A goat", "Your true story", "A stolen tart"]

    expect becomes_true(2s, () => gran.is_visible("The coat is in the attic"))
    expect gran.count(css(".mark-title")) == 5 and gran.count(css("main :is(form, button)")) == 0
    expect not ["A goat", "stolen tart", "Fib", "Truth"].any(
      it => gran.received_text().contains(it)
    )
  })
}
