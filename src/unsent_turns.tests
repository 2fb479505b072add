// A turn that's half written is kept on the device, until it's sent or its writer signs out.
import test_tabs { BrowserTab, css }
import server/scenarios { wait }
import ../share/marks { Mark }
import ./account { sign_in_by_form }
import ./family { Family, gathered, handed_over }
import ./main { play }
import ./turns { Telling }

with scenarios, test_tabs

// Gran hosts the coat and wears it last. She has used each kind of control on its screen.
fn grans_unsent_turn() -> (Family, BrowserTab) {
  family = gathered(count: 4)
  gran = family.gran.open_tab(family.address())
  for control in ["Copy", "Take a place myself", "Start the first winter", "Hand it over"] {
    gran.click(control)
  }

  family.wear_until(4)
  wait(2s)
  gran.click(css("label", showing: "Mark 1"))
  gran.type("Invent how it got there", "A goat")
  gran.click("Rip")
  gran.click("Ink")
  gran.click(css(".free-spot[cx='254'][cy='328']"))
  gran.type("What will the others see?", "A long rip")
  gran.type("How it really got there", "A fence")
  (family, gran)
}

type Interruption = reload | another_screen | closed_tab | failed_send

test "whatever interrupts a turn, all of it comes back and is saved" {
  play(() => {
    (family, first) = grans_unsent_turn()
    var gran = first
    match each(Interruption.all) {
      :reload => gran.reload()
      :another_screen => {
        gran.click("Your account")
        gran.back()
      }
      :closed_tab => {
        gran.close()
        scenarios.move_clock(48h)
        gran = family.gran.open_tab(family.address())
      }
      :failed_send => {
        gran.set_network(:offline)
        gran.click("Outgrow the coat")
        wait(1m)
        gran.set_network(:ok)
        gran.reload()
      }
    }

    wait(2s)
    gran.click("Outgrow the coat")
    expect family.coat().marks.last()?.mark
      == Mark { kind: :rip, dye: :ink, spot: :right_pocket, description: "A long rip" }
    expect family.gran.send(Server.turns.my_tales(family.coat_id))
      == [Telling { about: 1, text: "A goat" }, Telling { about: 4, text: "A fence" }]

    // The first ballot doesn't have this tale, so it could only be a draft that was left behind.
    gran.reload()
    expect not gran.screen().contains("A fence")
  })
}

test "no kind of Enter sends a turn from any control but its button" {
  set_time_limit(3m)
  play(() => {
    (family, gran) = grans_unsent_turn()
    gran.focus(css("[name=about]:checked"))

    // Going by Tab covers a control that's added later too.
    while not gran.is_focused("Outgrow the coat") {
      for held in ["", "shift+", "ctrl+", "alt+", "meta+"] {
        gran.press("{held}enter")
        wait(1s)
        expect family.coat().phase == :wearing(4)
      }

      gran.press("tab")
    }

    expect gran.value("Invent how it got there").contains("\n")
    expect gran.value("How it really got there").contains("\n")
    gran.press(each("enter", "space"))
    expect family.coat().marks.last()?.mark
      == Mark { kind: :rip, dye: :ink, spot: :right_pocket, description: "A long rip" }
  })
}

test "a cousin who is skipped can still read what they had written" {
  play(() => {
    (family, gran) = grans_unsent_turn()
    scenarios.move_clock(24h)
    family.cousins[0].send(family.going_on())
    wait(5s)
    expect gran.is_visible("Outgrown! What really happened?")
    expect ["A goat", "A long rip", "A fence"].all(text => gran.screen().contains(text))
  })
}

test "signing out takes an unsent turn off the device" {
  play(() => {
    (family, gran) = grans_unsent_turn()
    gran.set_allowed(:dialogs, true)
    gran.click("Sign out")
    wait(5s)
    sign_in_by_form(gran, "Gran", "a-password")
    gran.visit(family.address())
    expect gran.is_visible("It's your turn with the coat") and not gran.screen().contains("A fence")
  })
}

test "a turn that was sent leaves nothing in the next winter's form" {
  play(() => {
    family = handed_over(winters: 2)
    ann = family.tab_of(0)
    ann.type("Where?", "Hood")
    ann.type("What will the others see?", "Jam")
    ann.type("How it really got there", "A stolen tart")
    ann.set_network(each(:ok, :lost_reply(1)))
    ann.click("Hand it down to Bo")
    wait(45s)
    for turn in 1..5 { family.wear(turn, about: 0) }
    wait(2s)
    expect ann.is_visible("Pick a mark to explain") and not ann.screen().contains("A stolen tart")
  })
}
