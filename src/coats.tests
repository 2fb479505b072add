import test_tabs { css }
import server/scenarios { TestClient, anonymous }
import ./account { joined }
import ./family { gathered, in_attic }
import ./invitations
import ./lineup
import ./main { play }

test "a host starts a coat, which only they have" with scenarios, test_tabs {
  play(() => {
    ann = joined("Ann")
    tab = ann.open_tab("/")
    expect tab.is_visible("Nothing is hanging here yet.")
    tab.click("Start a coat")
    tab.type("What's it called?", " ")
    tab.click("Hang it up")
    expect tab.is_visible("Name the coat, in up to 60 characters.")

    tab.type("What's it called?", "Duffel")
    tab.click("Moss")
    tab.type("When is it outgrown?", "2")
    tab.click("Hang it up")
    expect tab.is_visible("Hosted by Ann · 2 winters")
    bo = joined("Bo")
    expect bo.open_tab(tab.address()).is_visible("That coat isn't one of yours.")

    tab.visit("/")
    expect tab.texts(css(".rack h2")) == ["Duffel"]
    expect ann.send(Server.coats.mine()).map(it => (it.cloth, it.winters)) == [(:moss, 2)]
    expect bo.send(Server.coats.mine()).is_empty()
    expect anonymous().send(Server.coats.mine()) fails e and e.kind is :signed_out
  })
}

test "the attic is ticked by default, and the coat's people see what the host chose"
    with scenarios, test_tabs {
  play(() => {
    (ann, bo) = (joined("Ann"), joined("Bo"))
    tab = ann.open_tab("/")
    tab.click("Start a coat")
    expect tab.is_checked("Take it to the attic")
    expect tab.is_visible("One more round before the vote, in which everyone invents at once.")

    (has_attic, choice) = each((true, "Played with the attic"), (false, "Played without the attic"))
    if not has_attic { tab.click("Take it to the attic") }
    tab.type("What's it called?", "Duffel")
    tab.click("Hang it up")
    coat = ann.send(Server.coats.mine())[0]
    _ = bo.send(Server.invitations.accept(coat.invitation))
    expect coat.has_attic == has_attic
    expect tab.is_visible(choice) and bo.open_tab(tab.address()).is_visible(choice)
  })
}

fn badges_of(person: TestClient) -> List<Text> {
  tab = person.open_tab("/")
  badges = tab.texts(css(".rack .badge"))
  tab.close()
  badges
}

test "the rack says where each coat is, and puts first any that waits for you"
    with scenarios, test_tabs {
  play(() => {
    family = gathered()
    (ann, ed) = (family.cousins[0], family.cousins[4])
    _ = ann.send(Server.coats.start(NewCoat {
      name: "Parka",
      cloth: :moss,
      winters: 1,
      is_host_wearing: true,
    }))

    expect badges_of(ann) == ["1 of 5 cousins", "5 of 5 cousins"]
    expect badges_of(family.host) == ["Ready to start"]
    family.hand_over()
    expect badges_of(ann) == ["Your turn", "1 of 5 cousins"] and badges_of(ed) == ["With Ann"]
    family.wear_until(5)
    family.vote_until(4)
    expect badges_of(ann) == ["Your vote", "1 of 5 cousins"]
      and badges_of(ed) == ["Waiting for votes"]
    for voter in 0..4 { family.vote(voter, "Truth 4") }
    expect badges_of(ed) == ["The truth is out"]
  })
}

test "the rack shows that a coat is in the attic, and whether it's waiting for you"
    with scenarios, test_tabs {
  play(() => {
    family = in_attic()
    family.invent(0, [4])
    family.invent(1, [2, 3])
    family.finish(2)
    expect badges_of(family.cousins[0]) == ["Your go in the attic"]
    for person in family.cousins[1..3] + [copy family.host] {
      expect badges_of(person) == ["In the attic"]
    }
  })
}

const parka = NewCoat { name: "Parka", cloth: :moss, winters: 1, is_host_wearing: false }

test "one person can start 500 coats, and no more" with scenarios {
  play(() => {
    mal = joined("Mal")
    for _ in 0..500 { _ = mal.send(Server.coats.start(parka)) }
    expect mal.send(Server.coats.start(parka)) fails e
      and e.message.starts_with("Your rack is full")
    _ = joined("Ann").send(Server.coats.start(parka))
  })
}

test "someone with a full rack can only join their own coats, until they make room" with scenarios {
  play(() => {
    family = gathered(count: 0)
    (ann, accepting) = (joined("Ann"), Server.invitations.accept(family.coat().invitation))
    for _ in 0..500 { _ = ann.send(Server.coats.start(parka)) }
    expect ann.send(accepting) fails e and e.message == "Your rack is full. It holds 500 coats."

    rack = ann.send(Server.coats.mine())
    expect rack.size == 500
    _ = ann.send(Server.invitations.accept(rack[0].invitation))
    ann.send(Server.lineup.throw_away(rack[1].id))
    expect ann.send(accepting) == family.coat_id
  })
}
