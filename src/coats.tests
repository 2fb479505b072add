import test_tabs { css }
import server/scenarios { anonymous }
import ./account { joined }
import ./main { play }

test "a host starts a coat, which only they have" with scenarios, test_tabs {
  play(() => {
    ann = joined("Ann")
    tab = ann.open_tab("/")
    expect tab.is_visible("Nothing is hanging here yet.")
    tab.click("Start a coat")
    tab.type("What's it called?", " ")
    tab.click("Hang it up")
    expect tab.is_visible("Name the coat, in up to 60 characters.")

    tab.type("What's it called?", "Duffel")
    tab.click("Moss")
    tab.type("When is it outgrown?", "2")
    tab.click("Hang it up")
    expect tab.is_visible("Hosted by Ann · 2 winters")
    bo = joined("Bo")
    expect bo.open_tab(tab.address()).is_visible("That coat isn't one of yours.")

    tab.visit("/")
    expect tab.texts(css(".rack h2")) == ["Duffel"]
    expect ann.send(Server.coats.mine()).map(it => (it.cloth, it.winters)) == [(:moss, 2)]
    expect bo.send(Server.coats.mine()).is_empty()
    expect anonymous().send(Server.coats.mine()) fails e and e.kind is :signed_out
  })
}
