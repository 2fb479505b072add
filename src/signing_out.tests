// Signing out erases whatever is unsent on the device, so it asks first if there's anything.
import test_tabs { BrowserTab, css, role }
import server/scenarios { checkpoint, wait }
import ./account { joined, mailed_code, sign_in_by_form }
import ./family { Family, handed_over, in_attic }
import ./main { play }
import ./reset
import ./unsent_turns { cys_unsent_invention, grans_unsent_turn }

with scenarios, test_tabs

const story = "How it really got there"
const invention = "Invent how it got there"

fn check_asks(tab: BrowserTab) {
  tab.click("Sign out")
  expect tab.has_text(role(:dialog), "will be erased")
}

// Agrees to lose what's unsent, and then signs in again and opens the coat.
fn erase_and_return(tab: BrowserTab, name: Str, family: Family) {
  check_asks(tab)
  tab.click("Erase and sign out")
  wait(5s)
  sign_in_by_form(tab, name, "a-password")
  tab.visit(family.address())
}

fn check_signs_out_at_once(tab: BrowserTab) {
  tab.click("Sign out")
  wait(5s)
  expect tab.is_visible("Come in") and tab.browser_messages() == []
}

test "a cousin is asked before signing out erases their writing, and keeps it if they cancel" {
  play(() => {
    (is_in_attic, seat, name, field) = each((false, 0, "Ann", story), (true, 2, "Cy", invention))
    family = if is_in_attic { in_attic() } else { handed_over(has_attic: true) }
    tab = family.tab_of(seat)
    tab.type(field, "A stolen tart")
    tab.click("The Cousins' Coat")
    check_asks(tab)
    if each(false, true) { tab.press("escape") } else { tab.click("Cancel") }
    tab.click(css(".rack a"))
    expect tab.value(field) == "A stolen tart"

    erase_and_return(tab, name, family)
    expect tab.value(field) == "" and not tab.screen().contains("A stolen tart")
  })
}

test "signing out takes an unsent turn off the device" {
  play(() => {
    (family, gran) = grans_unsent_turn()
    erase_and_return(gran, "Gran", family)
    expect gran.is_visible("It's your turn with the coat") and not gran.screen().contains("A fence")
  })
}

test "signing out takes an unsent invention off the device" {
  play(() => {
    (family, cy) = cys_unsent_invention()
    erase_and_return(cy, "Cy", family)
    expect cy.value(invention) == "" and not cy.screen().contains("A goat")
  })
}

test "a cousin who has only opened their turn isn't asked" {
  play(() => check_signs_out_at_once(handed_over(has_attic: true).tab_of(0)))
}

test "a cousin who has deleted all that they typed isn't asked" {
  play(() => {
    ann = handed_over().tab_of(0)
    ann.type(story, "A stolen tart")
    wait(2s)
    ann.type(story, "")
    check_signs_out_at_once(ann)
  })
}

fn bos_unsent_turn() -> (Family, BrowserTab) {
  family = handed_over(has_attic: true)
  family.wear(0)
  bo = family.tab_of(1)
  bo.click(css("label", showing: "Mark 0"))
  for field in [invention, "What will the others see?", story] { bo.type(field, "A goat") }
  (family, bo)
}

test "a cousin who has sent their turn isn't asked" {
  play(() => {
    (_, bo) = bos_unsent_turn()
    bo.click("Hand it down to Cy")
    check_signs_out_at_once(bo)
  })
}

test "a cousin who was skipped is asked until they discard what they had typed" {
  play(() => {
    (family, bo) = bos_unsent_turn()
    family.skip_turn()
    wait(5s)
    check_asks(bo)
    bo.click("Cancel")
    bo.click("Discard")
    check_signs_out_at_once(bo)
  })
}

test "setting another account's password asks before it signs out whoever was writing" {
  play(() => {
    (family, flo, since) = (handed_over(), joined("flo"), checkpoint())
    flo.send(Server.reset.send_link("flo@example.com"))
    tab = family.cousins[0].open_tab("/reset#{mailed_code("flo", since)}")
    ann = family.tab_of(0)
    ann.type(story, "A stolen tart")
    tab.type("Password", "another-password")
    tab.click("Set password")
    tab.click("Sign in with it")
    expect tab.has_text(role(:dialog), "will be erased")
    tab.click("Cancel")
    ann.reload()
    expect ann.value(story) == "A stolen tart"
  })
}

// ## Wherever the writing is

type Fate = half_written | cut_off | failed_send | sent | discarded

type Whereabouts =
  | same_screen
  | reloaded
  | rack
  | another_coat
  | another_tab
  | tab_opened_earlier
  | after_closing_the_tab

test "wherever they sign out from, a cousin is asked just if something of theirs is unsent" (
  is_in_attic: Bool,
  fate: Fate,
  whereabouts: Whereabouts,
) {
  set_time_limit(5m)
  play(() => {
    family = handed_over(has_attic: true)
    family.wear_until(if is_in_attic { 5 } else { 2 })
    other_coat = family.next_coat("Another")
    earlier = family.cousins[2].open_tab("/")
    var tab = family.tab_of(2)
    tab.click(css("label", showing: "Mark 1"))
    tab.type(invention, "A goat")
    if not is_in_attic {
      for field in ["What will the others see?", story] { tab.type(field, "Jam") }
    }

    send = if is_in_attic { "Send this invention" } else { "Hand it down to Di" }
    match fate {
      :half_written => {}
      :sent => tab.click(send)
      :failed_send => {
        tab.set_network(:offline)
        tab.click(send)
        wait(1m)
        tab.set_network(:ok)
      }
      :cut_off | :discarded => {
        if is_in_attic { family.close_attic() } else { family.skip_turn() }
        wait(5s)
        if fate is :discarded { tab.click("Discard") }
      }
    }

    match whereabouts {
      :same_screen => {}
      :reloaded => tab.reload()
      :rack => tab.click("The Cousins' Coat")
      :another_coat => tab.visit(other_coat.address())
      :another_tab => tab = family.tab_of(2)
      :tab_opened_earlier => tab = earlier
      :after_closing_the_tab => {
        tab.close()
        tab = family.cousins[2].open_tab("/")
      }
    }

    if fate is :sent | :discarded { check_signs_out_at_once(tab) } else { check_asks(tab) }
  })
}
