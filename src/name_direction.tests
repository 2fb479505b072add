// Whatever is in a name or a description, the words around it read from left to right.
import test_tabs { BrowserTab, css }
import server/scenarios { checkpoint, wait }
import ../share/marks { Mark }
import ./account { joined_as, signed_in }
import ./coats { NewCoat }
import ./family { gathered, mark_of }
import ./main { play }

with scenarios, test_tabs

test "a name that was saved with U+202E at its end doesn't reverse what follows" {
  play(() => {
    family = gathered(surname: "\u{202E}")
    gran = family.host_tab()
    gran.click("Start the first winter")
    expect gran.is_visible(
      "It goes to Ann, then Bo, then Cy, then Di, then Ed. That can't be changed later."
    )
    gran.click("Hand it over")
    family.wear(0)
    expect family.tab_of(2).is_visible("Bo has the coat")
  })
}

test "a name in Hebrew or Arabic is shown whole, with its initial" {
  play(() => {
    (name, initial) = each(("דן", "ד"), ("ليلى", "ل"))
    host = joined_as("host", name)
    wanted = NewCoat { name: "Duffel", cloth: :moss, winters: 2, is_host_wearing: true }
    tab = host.open_tab("/coats/{host.send(Server.coats.start(wanted))}")
    expect tab.is_visible("Hosted by \u{2068}{name}\u{2069} · 2 winters")
    expect tab.texts(css(".avatar")) == [initial, initial]
  })
}

// A character of each kind that Unicode's bidirectional algorithm treats in its own way.
pub table Piece   | text: Str {
  latin           | "a"
  digit           | "1"
  hebrew          | "\u{5D0}"
  arabic          | "\u{627}"
  adlam           | "\u{1E900}"
  right_mark      | "\u{200F}"
  arabic_mark     | "\u{61C}"
  left_embedding  | "\u{202A}"
  right_embedding | "\u{202B}"
  end_embedding   | "\u{202C}"
  left_override   | "\u{202D}"
  right_override  | "\u{202E}"
  left_isolate    | "\u{2066}"
  right_isolate   | "\u{2067}"
  either_isolate  | "\u{2068}"
  end_isolate     | "\u{2069}"
  new_line        | "\n"
  new_paragraph   | "\u{2029}"
}

test "whatever names and descriptions end in, no screen or email is garbled" (pieces: [Piece; 4]) {
  set_time_limit(5m)
  ending = pieces.map(it => it.text).join("")
  play(() => {
    family = gathered(surname: ending, coat_name: "Duffel{ending}", has_attic: true)
    since = checkpoint()
    tabs = [
      family.host_tab(),
      family.tab_of(1),
      family.cousins[2].open_tab("/"),
      family.cousins[3].open_tab("/join/{family.coat().invitation}"),
      signed_in("admin").open_tab("/people"),
    ]

    for asking in ["Throw the coat away", "Start the first winter"] {
      tabs[0].click(asking)
      check_screens(tabs)
      tabs[0].press("escape")
    }

    family.hand_over()
    for turn in 0..5 {
      mark = Mark { ..mark_of(turn), description: "Jam{ending}" }
      family.wear(turn, about: if turn > 0 { some(0) } else { none }, mark: mark)
      scenarios.move_clock(1h)
      check_screens(tabs)
    }

    family.close_attic()
    check_screens(tabs)
    family.vote(2, "Fib 1")
    family.vote(3, "Truth 0")
    family.close_vote()
    check_screens(tabs)
    emails = since.outgoing_calls("MAIL")
    expect not emails.is_empty()
    for email in emails { expect garbling_lines(email.body) == [] }
  })
}

fn check_screens(tabs: [BrowserTab]) {
  wait(5s)
  for tab in tabs {
    expect garbling_lines("{tab.title()}\n{without_avatars(tab)}") == []
  }
}

// An avatar has a box of its own, but `screen` runs its label and initials into the name beside it.
fn without_avatars(tab: BrowserTab) -> Text {
  var screen = tab.screen()
  for name in tab.texts(css(".avatar + *")) {
    screen = screen.replace("({name.trim_prefix("\u{2068}").trim_suffix("\u{2069}").trim()})", "")
  }

  for initials in tab.texts(css(".avatar")) {
    screen = screen.replace("{initials}\u{2068}", "\u{2068}")
  }

  screen
}

fn garbling_lines(text: Str) -> List<Str> { text.lines().filter(line => can_garble(line)) }

// Whatever turns text round has to be inside an isolate, which has to close within its paragraph.
fn can_garble(line: Str) -> Bool {
  var depth = 0
  for character in line.chars {
    piece = Piece.all.first_where(it => it.text == "{character}") else continue
    match piece {
      :latin | :digit => {}
      :left_isolate | :right_isolate | :either_isolate => depth += 1
      :end_isolate if depth > 0 => depth -= 1
      :new_line | :new_paragraph => if depth > 0 { return true }
      else => if depth == 0 { return true }
    }
  }

  depth > 0
}
