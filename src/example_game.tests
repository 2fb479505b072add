// Plays the example in README.md as it's written there. If one changes, change the other.
import test_tabs { BrowserTab, css, open_tab }
import server/scenarios { wait }
import ./account { join_by_form }
import ./family { names }
import ./main { play }

// Each cousin but Ann explains the mark before their own.
table ExampleTurn | invention: Str          | description: Str   | story: Str {
  ann             | ""                      | "A purple blot"    | "I fell in the brambles."
  bo              | "A pie exploded."       | "Muddy paw prints" | "The dog wanted to play."
  cy              | "A fox slept on it."    | "A sooty streak"   | "I poked the bonfire."
  di              | "I hid in the chimney." | "A green smear"    | "I rolled down a hill."
  ed              | "A frog jumped in."     | "A sticky spot"    | "I saved a toffee for later."
}

fn join_all() -> List<BrowserTab> {
  ann = open_tab("/", browser: "Ann")
  join_by_form(ann, "Ann")
  ann.click("Start a coat")
  ann.type("What's it called?", "Grandpa's duffel")
  ann.click("Hang it up")
  ann.click("Copy")
  link = ann.copied() else panic("she has copied the link")

  var tabs: List<BrowserTab> = [ann]
  for name in names[1..] {
    tab = open_tab("/join/{link.cut_last('/').1 else ""}", browser: name)
    join_by_form(tab, name)
    tab.click("Join the cousins")
    tabs.push(tab)
  }

  tabs
}

fn invent(tab: BrowserTab, about: ExampleTurn, text: Str) {
  tab.click(css(".options label", showing: about.description))
  tab.type("Invent how it got there", text)
}

fn belief(voter: Str, about: ExampleTurn) -> Text {
  if about is :ed and voter is "Bo" | "Cy" { return "A bee mistook it for a hive." }
  if about is :ann and voter == "Di" { return "A pie exploded." }
  about.story
}

test "the README's example ends as it says" with scenarios, test_tabs {
  set_time_limit(2m)
  play(() => {
    tabs = join_all()
    wait(2s)
    tabs[0].click("Start the first winter")
    tabs[0].click("Hand it over")
    for seat, turn in ExampleTurn.all {
      wait(2s)
      if seat > 0 {
        invent(tabs[seat], ExampleTurn.all[seat - 1], turn.invention)
      }

      tabs[seat].type("What will the others see?", turn.description)
      tabs[seat].type("How it really got there", turn.story)
      button: Text = if seat < 4 {
        "Hand it down to {names[seat + 1]}"
      } else {
        "Take it to the attic"
      }

      tabs[seat].click(button)
    }

    wait(2s)
    invent(tabs[0], :ed, "A bee mistook it for a hive.")
    tabs[0].click("Send this invention")
    for tab in tabs {
      tab.click("That's all from me")
      tab.click("Finish")
    }

    wait(2s)
    for seat, tab in tabs {
      for mark in ExampleTurn.all.filter(it => Int(it) != seat) {
        tab.click(belief(names[seat], mark))
        tab.click("That's the true story")
      }
    }

    expect tabs[4].is_visible("Ann keeps the coat!")
    expect tabs[4].texts(css("tbody td")) == [
      "1", "Ann", "4", "2", "6",
      "2", "Bo", "3", "1", "4",
      "2", "Ed", "4", "0", "4",
      "4", "Cy", "3", "0", "3",
      "4", "Di", "3", "0", "3",
    ]
  })
}
