// The scores on the rack. The figures were worked out by hand.
import test_tabs { BrowserTab, css }
import server/scenarios { TestClient, kill, start, wait }
import ./account { joined, joined_as }
import ./coats { NewCoat }
import ./family { Family, duffel, gather, gathered, names, outgrown }
import ./lineup
import ./main { play }

with scenarios, test_tabs

// Casts all 20 votes. `fooled` pick this invention for the mark `about`, and the rest are right.
fn cast_votes(family: Family, fooled: [Int] = [], about: Int = 0, invention: Str = "") {
  for mark in 0..5 {
    for voter in 0..5 {
      if voter == mark { continue }
      text: Text = if mark == about and fooled.has(voter) { invention } else { "Truth {mark}" }
      family.vote(voter, text)
    }
  }
}

// Di and Ed fall for Bo's invention.
fn played_duffel() -> Family {
  family = outgrown()
  cast_votes(family, fooled: [3, 4], about: 0, invention: "Fib 1")
  family
}

fn outgrown_again(family: Family, has_attic: Bool = false) -> Family {
  outgrown_by(family.host, family.cousins, has_attic: has_attic)
}

fn outgrown_by(host: TestClient, cousins: List<TestClient>, has_attic: Bool = false) -> Family {
  family = gather(host, cousins, NewCoat { ..duffel, name: "Another coat", has_attic })
  family.hand_over()
  family.wear_until(5)
  family
}

// All that the rack says about scores, from top to bottom. The newest coat is first.
fn scores_in(tab: BrowserTab) -> List<Text> { tab.texts(css(".total, .scores p")) }

fn scores_of(person: TestClient) -> List<Text> {
  tab = person.open_tab("/")
  scores = scores_in(tab)
  tab.close()
  scores
}

// No score is saved, so a coat from an earlier release is counted as it is after this restart.
test "the rack gives a cousin's own points and the top score, even after a restart" {
  play(() => {
    family = played_duffel()
    if each(false, true) {
      kill()
      start([])
    }

    (seat, line, mine) = each(
      (0, "You have 4 points: 4 for truths and 0 for fooling others.", "You: 4 points"),
      (1, "You have 6 points: 4 for truths and 2 for fooling others.", "You: 6 points"),
      (2, "You have 4 points: 4 for truths and 0 for fooling others.", "You: 4 points"),
      (3, "You have 3 points: 3 for truths and 0 for fooling others.", "You: 3 points"),
      (4, "You have 3 points: 3 for truths and 0 for fooling others.", "You: 3 points"),
    )

    expect scores_of(family.cousins[seat]) == [line, mine, "Top score: Bo, 6"]
    expect scores_of(family.host) == ["Top score: Bo, 6"]
  })
}

test "a rack that's open keeps up, and names all who tie" {
  play(() => {
    family = played_duffel()
    bo = family.cousins[1].open_tab("/")
    cast_votes(outgrown_again(family))
    wait(2s)
    expect scores_in(bo) == [
      "You have 10 points: 8 for truths and 2 for fooling others.",
      "You: 4 points",
      "Top score: Ann, Bo, Cy, Di and Ed, 4",
      "You: 6 points",
      "Top score: Bo, 6",
    ]
  })
}

test "those who tie are named in the order that they wear the coat" {
  play(() => {
    family = gathered()
    family.host.send(Server.lineup.set_order(family.coat_id, family.cousin_ids().reversed()))
    reversed = Family { ..family, cousins: family.cousins.reversed() }
    reversed.hand_over()
    reversed.wear_until(5)
    for seat in [4, 1, 3] { reversed.vote(seat, "Truth 0") }
    reversed.close_vote()
    expect scores_of(family.host) == ["Top score: Di, Bo and Ann, 1"]
  })
}

test "a vote counts once the vote is closed early, and not while it's open" {
  play(() => {
    family = played_duffel()
    anorak = outgrown_again(family)
    (ann, di) = (family.cousins[0].open_tab("/"), family.cousins[3].open_tab("/"))
    before = [scores_in(ann), scores_in(di)]
    anorak.vote(0, "Fib 3")
    wait(2s)
    expect [scores_in(ann), scores_in(di)] == before

    anorak.close_vote()
    wait(2s)
    expect scores_in(ann) == [
      "You have 4 points: 4 for truths and 0 for fooling others.",
      "You: 0 points",
      "Top score: Di, 1",
      "You: 4 points",
      "Top score: Bo, 6",
    ]
    expect scores_in(di) == [
      "You have 4 points: 3 for truths and 1 for fooling others.",
      "You: 1 point",
      "Top score: Di, 1",
      "You: 3 points",
      "Top score: Bo, 6",
    ]
  })
}

test "the line is there for one point, and for none" {
  play(() => {
    family = outgrown()
    family.vote(0, "Fib 3")
    family.close_vote()
    expect scores_of(family.cousins[0])[0]
      == "You have 0 points: 0 for truths and 0 for fooling others."
    expect scores_of(family.cousins[3])[0]
      == "You have 1 point: 0 for truths and 1 for fooling others."
  })
}

test "an invention from the attic scores like any other" {
  play(() => {
    family = played_duffel()
    mac = outgrown_again(family, has_attic: true)
    mac.invent(0, [4])
    for seat in 0..5 { mac.finish(seat) }
    cast_votes(mac, fooled: [1, 2, 3], about: 4, invention: "Ann on 4")
    expect scores_of(family.cousins[0]) == [
      "You have 11 points: 8 for truths and 3 for fooling others.",
      "You: 7 points",
      "Top score: Ann, 7",
      "You: 4 points",
      "Top score: Bo, 6",
    ]
  })
}

test "a coat on which nobody has voted shows no score, and brings no line" {
  play(() => {
    family = gathered()
    outgrown_again(family).close_vote()
    _ = outgrown_again(family, has_attic: true)
    family.next_coat("Parka").wear_until(2)
    ann = family.cousins[0].open_tab("/")
    expect ann.texts(css(".rack .badge"))
      == ["Your go in the attic", "With Cy", "The truth is out", "5 of 5 cousins"]
    expect scores_in(ann) == [] and ann.count(css(".scores")) == 0
  })
}

test "a cousin's coat with another family counts for them alone" {
  play(() => {
    family = played_duffel()
    others = ["Flo", "Gus", "Hal", "Ida"].map(name => joined(name))
    cast_votes(outgrown_by(joined("Nan"), others + [copy family.cousins[1]]))
    expect scores_of(family.cousins[1]) == [
      "You have 10 points: 8 for truths and 2 for fooling others.",
      "You: 4 points",
      "Top score: Flo, Gus, Hal, Ida and Bo, 4",
      "You: 6 points",
      "Top score: Bo, 6",
    ]
    expect scores_of(family.cousins[0]) == [
      "You have 4 points: 4 for truths and 0 for fooling others.",
      "You: 4 points",
      "Top score: Bo, 6",
    ]
  })
}

test "a card names five cousins with the longest names, and fits a phone" {
  set_time_limit(3m)
  play(() => {
    full_names = names.map(name => name.pad_end(100, fill: 'W'))
    cousins = List.filled_by(5, seat => joined_as(names[seat], full_names[seat]))
    family = outgrown_by(joined("Gran"), cousins)
    cast_votes(family)
    ann = family.cousins[0].open_tab("/")
    top = "Top score: {full_names[..4].join(", ")} and {full_names[4]}, 4"
    for width in [1000, 375, 320] {
      ann.resize(width, 800)
      expect ann.is_visible(top)
      expect not ann.overflows_horizontally(css("html"))
      expect not ann.overflows_horizontally(css(".rack .card"))
    }
  })
}
