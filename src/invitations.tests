import tasks
import test_tabs { css, open_tab }
import server/scenarios { becomes_true }
import ./account { join_by_form, joined }
import ./coats { NewCoat }
import ./family { gathered, look_random }
import ./lineup
import ./main { play }

with scenarios

test "a newcomer follows the link, creates an account and takes a place" with test_tabs {
  play(() => {
    family = gathered(count: 2)
    path: Text = "/join/{family.coat().invitation}"
    gran = family.host_tab()
    gran.click("Copy")
    expect gran.copied() is some(link) and link.starts_with("http") and link.ends_with(path)

    cy = open_tab(path)
    join_by_form(cy, "Cy")
    expect cy.is_visible("Gran invites you to wear") and cy.is_visible("3 places left")
    cy.click("Join the cousins")
    expect cy.address() == family.address()
    expect becomes_true(2s, () => gran.is_visible("Find 2 more cousins"))
    expect gran.texts(css(".lineup strong")) == ["Ann", "Bo", "Cy"]

    cy.visit(path)
    cy.click("Go to the coat")
    expect cy.address() == family.address()
  })
}

test "a host can take the last place, and a latecomer is told that there's none" with test_tabs {
  play(() => {
    family = gathered(count: 4)
    family.host_tab().click("Take a place myself")
    expect family.order() == ["Ann", "Bo", "Cy", "Di", "Gran"]

    (flo, code) = (joined("Flo"), family.coat().invitation)
    expect flo.open_tab("/join/{code}").is_visible("All five places have been taken.")
    expect flo.send(Server.invitations.accept(code)) fails e
      and e.message == "This coat already has its five cousins."
  })
}

test "accepting twice takes one place, and a made-up code takes none" {
  play(() => {
    family = gathered(count: 1)
    _ = family.cousins[0].send(Server.invitations.accept(family.coat().invitation))
    expect joined("Mal").send(Server.invitations.accept(each("", "abc"))) fails e
      and e.kind is :not_found
    expect family.order() == ["Ann"]
  })
}

test "a code is 24 random digits, and so is one that replaces it" {
  play(() => {
    gran = joined("Gran")
    wanted = NewCoat { name: "Duffel", cloth: :camel, winters: 1, is_host_wearing: true }
    for _ in 0..6 { _ = gran.send(Server.coats.start(wanted)) }
    started = gran.send(Server.coats.mine())
    expect look_random(started.map(it => it.invitation), digits: 24)

    for it in started { gran.send(Server.lineup.remove(it.id, it.cousins[0].id)) }
    expect look_random(gran.send(Server.coats.mine()).map(it => it.invitation), digits: 24)
  })
}

test "neither part of a code nor the coat's id lets a stranger in" {
  play(() => {
    family = gathered(count: 1)
    (mal, code) = (joined("Mal"), family.coat().invitation)
    guesses: List<Text> = [code[..23], code[1..], "{code}0", family.coat_id]
    for guess in guesses {
      expect mal.send(Server.invitations.open(guess)) fails e and e.kind is :not_found
      expect mal.send(Server.invitations.accept(guess)) fails e and e.kind is :not_found
    }
  })
}

test "of three people who race for the last place, one gets it" {
  play(() => {
    family = gathered(count: 4)
    accepting = Server.invitations.accept(family.coat().invitation)
    rivals = ["Flo", "Gus", "Hal"].map(name => joined(name))
    replies = simulate(only: [], () => tasks.map_index(3, i => rivals[i].post_call(accepting)))
    expect replies.count(reply => reply.status() == 200) == 1
    expect replies.count(reply => reply.contains("already has its five cousins")) == 2
    expect family.order().size == 5
  })
}
