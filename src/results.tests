import test_tabs { css }
import server/scenarios { becomes_true, kill, start }
import ./family { handed_over, mark_of, outgrown, saved_duffel }
import ./main { play }
import ./voting

with scenarios

test "there are no results while a vote is missing, even for the host" {
  play(() => {
    family = outgrown()
    family.vote_until(4)
    for voter in 0..3 { family.vote(voter, "Truth 4") }
    for person in [copy family.host, copy family.cousins[4]] {
      expect person.send(Server.results.of_coat(family.coat_id)) fails e
        and e.message == "The truth only comes out when the vote has ended."
    }
  })
}

test "a coat that was closed early before closers were saved names its host" {
  var db = State {}
  db.names.put("gran", "Gran")
  db.marks.put(("duffel", 0), mark_of(0))
  db.coats.put("duffel", saved_duffel(:revealed))
  expect of_coat(backend.fake_user("di"), db, "duffel").closer == "Gran"
}

// These figures were worked out by hand from the beliefs in family.tests.
test "the last vote brings up the scores" with test_tabs {
  play(() => {
    family = outgrown()
    ann = family.tab_of(0)
    family.vote_until(5)
    expect becomes_true(2s, () => ann.is_visible("Cy and Ed share the coat!"))
    expect not ann.screen().contains("closed the vote early")
    expect ann.texts(css("thead th")) == ["#", "Cousin", "Truths", "Fooled others", "Points"]
    expect ann.texts(css("tbody td")) == [
      "1", "Cy", "3", "2", "5",
      "1", "Ed", "3", "2", "5",
      "3", "Di", "3", "1", "4",
      "4", "Ann", "3", "0", "3",
      "4", "Bo", "2", "1", "3",
    ]
  })
}

test "the history says who wrote and believed each tale, even after a restart" with test_tabs {
  play(() => {
    family = outgrown()
    family.vote_until(5)
    kill()
    start([])
    gran = family.host_tab()
    expect gran.texts(css(".chapter strong"))
      == ["1. Mark 0", "2. Mark 1", "3. Mark 2", "4. Mark 3", "5. Mark 4"]
    expect gran.texts(css(".tale > *")) == [
      "The truth, from Ann",
      "Truth 0",
      "+1 for Cy, who spotted it.",
      "Family legend, invented by Cy",
      "Fib 2",
      "+2 for Cy, who fooled Bo and Di.",
      "Family legend, invented by Bo",
      "Fib 1",
      "+1 for Bo, who fooled Ed.",
      "The truth, from Bo",
      "Truth 1",
      "+1 for Ann, Di and Ed, who spotted it.",
      "Family legend, invented by Di",
      "Fib 3",
      "+1 for Di, who fooled Cy.",
      "The truth, from Cy",
      "Truth 2",
      "+1 for Ann, Bo, Di and Ed, who spotted it.",
      "The truth, from Di",
      "Truth 3",
      "+1 for Cy and Ed, who spotted it.",
      "Family legend, invented by Ed",
      "Fib 4",
      "+2 for Ed, who fooled Ann and Bo.",
      "The truth, from Ed",
      "Truth 4",
      "+1 for Ann, Bo, Cy and Di, who spotted it.",
    ]
  })
}

test "a mark is ringed on the coat just while its card is pointed at" with test_tabs {
  play(() => {
    family = outgrown()
    family.vote_until(5)
    (ann, ringed) = (family.tab_of(0), css(".coat .ringed"))
    expect ann.is_visible("What really happened") and ann.texts(ringed) == []
    ann.hover(css(".chapter", showing: "3. Mark 2"))
    expect ann.texts(ringed) == ["3"]
    ann.hover(css("h1"))
    expect ann.texts(ringed) == []
  })
}

test "the longest game, with the longest tales, adds up and fits a phone" with test_tabs {
  set_time_limit(3m)
  play(() => {
    family = handed_over(winters: 3)
    family.wear(0)
    for turn in 1..15 {
      family.wear(turn, about: turn - 1, invention: "W".repeat(600))
    }

    // Ann falls for every invention that she can, and the others always find the truth.
    for voter, cousin in family.cousins {
      for ballot in cousin.send(Server.voting.ballots(family.coat_id)).filter(it => it.is_open) {
        by_length = ballot.choices.filter(it => not it.is_mine).sorted_by(it => it.text.size)
        choice = by_length[if voter == 0 { by_length.size - 1 } else { 0 }]
        cousin.send(Server.voting.cast(family.coat_id, ballot.about, choice.ticket))
      }
    }

    ann = family.tab_of(0)
    expect ann.is_visible("Cy, Di and Ed share the coat!")
    expect ann.texts(css("td.points")) == ["15", "15", "15", "12", "3"]
    ann.resize(375, 800)
    expect not ann.overflows_horizontally(css("html"))
    expect ann.bounding_boxes(css("td.points")).all(box => box.x + box.width <= 350.0)
    ann.resize(320, 800)
    expect ann.bounding_boxes(css("td.points")).all(box => box.x + box.width <= 295.0)
  })
}
