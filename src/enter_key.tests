// A turn, an invention or a vote is final, so only its own button sends it.
import test_tabs { BrowserTab, css }
import server/scenarios { wait }
import ../share/marks { Mark }
import ./family { handed_over, outgrown }
import ./main { play }
import ./unsent_turns { cys_unsent_invention, grans_unsent_turn }

with scenarios, test_tabs

const modifiers: List<Text> = ["", "shift+", "ctrl+", "alt+", "meta+"]

// Goes from the focus to `button`, and presses these keys with each modifier on every control on
// the way. Going by Tab covers a control that's added later too.
fn press_all_before(tab: BrowserTab, button: Str, keys: [Str], check_unsent: fn()) {
  while not tab.is_focused(button) {
    for held in modifiers {
      for key in keys {
        tab.press("{held}{key}")
        wait(1s)
        check_unsent()
      }
    }

    tab.press("tab")
  }
}

test "Enter in the description or on a color sends nothing, but on the button it does" {
  play(() => {
    family = handed_over()
    ann = family.tab_of(0)
    ann.type("How it really got there", "I was climbing the")
    ann.type("What will the others see?", "A long rip")
    ann.press_in("What will the others see?", "enter")
    expect family.coat().phase == :wearing(0)
    ann.click("Ink")
    ann.press_in("Ink", "enter")
    expect family.coat().phase == :wearing(0) and ann.is_checked("Ink")
    expect ann.value("What will the others see?") == "A long rip"
    expect ann.value("How it really got there") == "I was climbing the"

    ann.press_in("Hand it down to Bo", "enter")
    expect ann.is_visible("Bo has the coat") and family.coat().phase == :wearing(1)
  })
}

test "no kind of Enter sends a turn from any control but its button" {
  set_time_limit(3m)
  play(() => {
    (family, gran) = grans_unsent_turn()
    gran.focus(css("[name=about]:checked"))
    press_all_before(gran, "Outgrow the coat", ["enter"], () => {
      expect family.coat().phase == :wearing(4)
    })

    expect gran.value("Invent how it got there").contains("\n")
    expect gran.value("How it really got there").contains("\n")
    gran.press(each("enter", "space"))
    expect family.coat().marks.last()?.mark
      == Mark { kind: :rip, dye: :ink, spot: :right_pocket, description: "A long rip" }
  })
}

test "no kind of Enter sends an invention from any control but its button" {
  play(() => {
    (family, cy) = cys_unsent_invention()
    cy.focus(css("[name=about]:checked"))
    press_all_before(cy, "Send this invention", ["enter"], () => {
      expect family.shares()[2].left == 1 and not cy.is_visible("Finish")
    })

    cy.press(each("enter", "space"))
    expect family.finished() == ["Cy"]
  })
}

test "Enter on a tale casts no vote, and Enter or Space on the button does" {
  play(() => {
    family = outgrown()
    di = family.tab_of(3)
    di.click("Truth 0")
    for held in modifiers {
      di.press_in("Truth 0", "{held}enter")
      wait(1s)
      expect family.coat().cousins[3].votes_left == 4 and di.is_checked("Truth 0")
    }

    di.press("tab")
    expect di.is_focused("That's the true story")
    di.press(each("enter", "space"))
    expect family.coat().cousins[3].votes_left == 3
  })
}

test "no kind of Enter or Space casts a vote from any control but its button" {
  set_time_limit(2m)
  play(() => {
    family = outgrown()
    di = family.tab_of(3)
    (mark, tale) = each((1, "Truth 0"), (1, "Fib 2"), (2, "Truth 1"), (3, "Truth 2"))
    di.click("Mark {mark}")
    di.click(tale)
    di.focus("Mark {mark}")
    press_all_before(di, "That's the true story", ["enter", "space"], () => {
      expect family.coat().cousins[3].votes_left == 4 and di.is_checked(tale)
    })
  })
}
