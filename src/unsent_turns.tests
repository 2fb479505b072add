// A turn or an invention that's half written is kept on the device, until it's sent or discarded.
// signing_out.tests has what signing out does to it.
import test_tabs { BrowserTab, css }
import server/scenarios { TestClient, wait }
import ../share/marks { Mark }
import ./family { Family, gathered, handed_over, in_attic }
import ./main { play }
import ./telling { Telling }
import ./turns { Wearing }

with scenarios, test_tabs

// Gran hosts the coat and wears it last. She has used each kind of control on its screen.
pub fn grans_unsent_turn() -> (Family, BrowserTab) {
  family = gathered(count: 4)
  gran = family.host_tab()
  for control in ["Copy", "Take a place myself", "Start the first winter", "Hand it over"] {
    gran.click(control)
  }

  family.wear_until(4)
  wait(2s)
  gran.click(css("label", showing: "Mark 1"))
  gran.type("Invent how it got there", "A goat")
  gran.click("Rip")
  gran.click("Ink")
  gran.click(css(".free-spot[cx='254'][cy='328']"))
  gran.type("What will the others see?", "A long rip")
  gran.type("How it really got there", "A fence")
  (family, gran)
}

type Interruption = reload | another_screen | closed_tab | failed_send

// Returns the tab in which they go on writing. `button` is the one that sends their form.
fn interrupted(writer: TestClient, first: BrowserTab, button: Str, by: Interruption) -> BrowserTab {
  var tab = copy first
  match by {
    :reload => tab.reload()
    :another_screen => {
      tab.click("Your account")
      tab.back()
    }
    :closed_tab => {
      address = tab.address()
      tab.close()
      scenarios.move_clock(48h)
      tab = writer.open_tab(address)
    }
    :failed_send => {
      tab.set_network(:offline)
      tab.click(button)
      wait(1m)
      tab.set_network(:ok)
      tab.reload()
    }
  }

  wait(2s)
  tab
}

test "whatever interrupts a turn, all of it comes back and is saved" {
  play(() => {
    (family, first) = grans_unsent_turn()
    gran = interrupted(family.host, first, "Outgrow the coat", each(Interruption.all))
    gran.click("Outgrow the coat")
    expect family.coat().marks.last()?.mark
      == Mark { kind: :rip, dye: :ink, spot: :right_pocket, description: "A long rip" }
    expect family.host.send(Server.turns.my_tales(family.coat_id))
      == [Telling { about: 1, text: "A goat" }, Telling { about: 4, text: "A fence" }]

    // The first ballot doesn't have this tale, so it could only be a draft that was left behind.
    gran.reload()
    expect not gran.screen().contains("A fence")
  })
}

test "a cousin who is skipped can still read what they had written" {
  play(() => {
    (family, gran) = grans_unsent_turn()
    scenarios.move_clock(24h)
    family.cousins[0].send(family.go_on_call())
    wait(5s)
    expect gran.is_visible("Outgrown! What really happened?")
    expect ["A goat", "A long rip", "A fence"].all(text => gran.screen().contains(text))
  })
}

test "a turn that was sent leaves nothing in the next winter's form" {
  play(() => {
    family = handed_over(winters: 2)
    ann = family.tab_of(0)
    ann.type("Where?", "Hood")
    ann.type("What will the others see?", "Jam")
    ann.type("How it really got there", "A stolen tart")
    ann.set_network(each(:ok, :lost_reply(1)))
    ann.click("Hand it down to Bo")
    wait(45s)
    for turn in 1..5 { family.wear(turn, about: 0) }
    wait(2s)
    expect ann.is_visible("Pick a mark to explain") and not ann.screen().contains("A stolen tart")
  })
}

// ## In the attic

// Cy has sent one invention, and is halfway through his second.
pub fn cys_unsent_invention() -> (Family, BrowserTab) {
  family = in_attic()
  cy = family.tab_of(2)
  cy.click(css("label", showing: "Mark 1"))
  cy.type("Invent how it got there", "A dragon")
  cy.click("Send this invention")
  cy.click(css("label", showing: "Mark 4"))
  cy.type("Invent how it got there", "A goat")
  (family, cy)
}

test "whatever interrupts an invention, it comes back with its mark and is saved" {
  play(() => {
    (family, first) = cys_unsent_invention()
    family.finish(0)
    cy = interrupted(family.cousins[2], first, "Send this invention", each(Interruption.all))
    cy.click("Send this invention")
    expect family.cousins[2].send(Server.turns.my_tales(family.coat_id)).last()
      == Telling { about: 4, text: "A goat" }
    cy.reload()
    expect cy.screen().split_text("A goat").list().size == 2  // It's among his tales, and no draft.
  })
}

test "a cousin who is cut off in the attic can still read what they had written, but not send it" {
  play(() => {
    (family, cy) = cys_unsent_invention()
    scenarios.move_clock(1h)
    gran = family.host_tab()
    gran.click("Close the attic")
    expect gran.is_visible("The vote will open, with only the inventions that have been sent.")
    gran.click("Go on")
    wait(5s)
    if each(false, true) { cy.reload() }
    expect cy.is_visible("Outgrown! What really happened?") and cy.screen().contains("A goat")
    expect not cy.is_visible("Send this invention") and family.tale_counts() == [3, 3, 1, 2, 1]
  })
}

test "a last invention leaves no draft behind, even if its reply is lost" {
  play(() => {
    (family, cy) = cys_unsent_invention()
    (is_lost, is_reloaded) = (each(false, true), each(false, true))
    if is_lost { cy.set_network(:lost_reply(1)) }
    cy.click("Send this invention")
    if is_reloaded { cy.reload() }
    wait(45s)

    // As with a turn, a page that's reloaded before it has heard back asks what happened.
    if is_lost and is_reloaded { cy.click("It was saved") }
    expect cy.is_visible("You've finished in the attic") and family.finished() == ["Cy"]
    expect cy.screen().split_text("A goat").list().size == 2
  })
}

// ## What the page quotes

// Ann leaves `mark`, and then Bo has the coat, or else the rest are skipped and Cy is in the attic.
fn writer_after(mark: Mark, is_in_attic: Bool) -> (Family, BrowserTab) {
  family = handed_over(has_attic: true)
  family.wear(0, mark: mark)
  if is_in_attic {
    for _ in 1..5 { family.skip_turn() }
  }

  tab = family.tab_of(if is_in_attic { 2 } else { 1 })
  (family, tab)
}

test "the quote of an unsent tale sets its mark's description apart from what follows" {
  play(() => {
    jam = Mark { kind: :stain, dye: :berry, spot: :hood, description: "Jam" }
    is_in_attic = each(false, true)
    (family, tab) = writer_after(jam, is_in_attic)
    tab.click(css("label", showing: "Jam"))
    tab.type("Invent how it got there", "A goat")
    if is_in_attic { family.close_attic() } else { family.skip_turn() }
    wait(5s)
    expect tab.texts(css(".draft dd")) == ["1. Jam", "Berry stain on the hood, from Ann", "A goat"]
  })
}

test "whatever was picked, its quote runs no two of its label's parts together" (
  mark: Mark,
  is_in_attic: Bool,
) {
  set_time_limit(2m)
  play(() => {
    (family, tab) = writer_after(mark, is_in_attic)

    tab.click(css("[name=about][value='0']"))
    if not is_in_attic {
      for choice in ["Rip", "Ink"] { tab.click(choice) }
    }

    // A label is either one piece of text, or several that each have an element of their own.
    picked = "label:has(input:checked)"
    parts = tab.texts(css("{picked}:not(:has(strong)), {picked} :not(:has(*), svg *)"))
    if is_in_attic { family.close_attic() } else { family.skip_turn() }
    wait(5s)
    quote = " {tab.texts(css(".draft dd")).join(" ")} "
    expect parts.size >= 2
    for part in parts.filter(it => not it.is_empty()) { expect quote.contains(" {part} ") }
  })
}
