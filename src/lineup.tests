import test_tabs { css }
import server/scenarios { becomes_true }
import ./account { joined }
import ./coats
import ./family { gathered, handed_over, names }
import ./invitations
import ./main { play }

with scenarios

test "only the host arranges a coat, and only until it's handed over" {
  play(() => {
    family = gathered()
    (id, order) = (family.coat_id, family.cousin_ids())
    arranging = [
      Server.lineup.set_order(id, order.reversed()),
      Server.lineup.remove(id, order[1]),
      Server.lineup.hand_over(id, Seen.of(order)),
      Server.lineup.throw_away(id),
    ]

    for call in arranging {
      expect family.cousins[0].send(call) fails e and e.message == "Only the host can do that."
    }

    family.hand_over()
    too_late = "It's too late for that. The coat has been handed over."
    for call in arranging {
      expect family.host.send(call) fails e and e.message == too_late
    }

    expect family.cousins[0].send(Server.lineup.leave(id)) fails e and e.message == too_late
    expect family.order() == names and family.coat().phase == :wearing(0)
  })
}

test "an order has to have each cousin, once" {
  play(() => {
    family = gathered(count: 2)
    [ann, bo] = family.cousin_ids() else panic("two have joined")
    bad_orders: List<List<Text>> = [[], [bo], [bo, "mal"], [bo, ann, "mal"]]
    for order in bad_orders {
      expect family.host.send(Server.lineup.set_order(family.coat_id, order)) fails e
        and e.kind is :invalid
    }

    twice = "\{\"coat_id\": \"{family.coat_id}\", \"order\": [\"{bo}\", \"{bo}\"]}"
    expect family.host.post("/_calls/lineup/set_order", twice).text_at("kind") == "invalid"
    family.host.send(Server.lineup.set_order(family.coat_id, [bo, ann]))
    expect family.order() == ["Bo", "Ann"]
  })
}

test "a coat isn't handed over to four cousins, or in an order that the host hasn't seen" {
  play(() => {
    family = gathered()
    handing_over = Server.lineup.hand_over(family.coat_id, Seen.of(family.cousin_ids()))
    family.cousins[0].send(Server.lineup.leave(family.coat_id))
    expect family.host.send(handing_over) fails e
      and e.message == "The coat needs five cousins first."
    _ = family.cousins[0].send(Server.invitations.accept(family.coat().invitation))
    expect family.host.send(handing_over) fails e
      and e.message.starts_with("The order has just changed.")
  })
}

test "a cousin who was removed can't come back by the old link" {
  play(() => {
    family = gathered(count: 2)
    accepting = Server.invitations.accept(family.coat().invitation)
    family.host.send(Server.lineup.remove(family.coat_id, family.cousin_ids()[0]))
    expect family.cousins[0].send(accepting) fails e and e.kind is :not_found
    expect family.cousins[0].send(Server.coats.mine()).is_empty() and family.order() == ["Bo"]
  })
}

test "the link stops working when the coat is handed over" {
  play(() => {
    code = handed_over().coat().invitation
    expect joined("Flo").send(Server.invitations.open(code)) fails e and e.kind is :not_found
  })
}

// ## Through the page

test "the host drags a cousin to the front, and hands the coat over" with test_tabs {
  play(() => {
    family = gathered()
    (gran, bo) = (family.host_tab(), family.tab_of(1))
    gran.drag(css(".lineup strong", text: "Cy"), css(".lineup strong", text: "Ann"))
    order: List<Text> = ["Cy", "Ann", "Bo", "Di", "Ed"]
    expect gran.texts(css(".lineup strong")) == order
    expect becomes_true(2s, () => bo.texts(css(".lineup strong")) == order)
    expect not bo.is_visible("Start the first winter")

    gran.click("Start the first winter")
    gran.click("Hand it over")
    expect family.order() == order and family.coat().phase == :wearing(0)
  })
}

test "a cousin leaves, another is removed, and the coat is thrown away" with test_tabs {
  play(() => {
    family = gathered()
    bo = family.tab_of(1)
    bo.click("Leave this coat")
    bo.click("Give it up")
    expect bo.is_visible("Nothing is hanging here yet.")

    gran = family.host_tab()
    expect gran.is_disabled("Start the first winter")
    gran.click("Remove Di")
    gran.click("Remove")
    expect gran.texts(css(".lineup strong")) == ["Ann", "Cy", "Ed"]
    gran.click("Throw the coat away")
    gran.click("Throw it away")
    expect gran.is_visible("Nothing is hanging here yet.")
  })
}
