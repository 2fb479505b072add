// Moving a coat on, and emailing those who then have something to do or to see.
import error
import json { Json }
import smtp
import server/backend { Tx }
import server/jobs
import server/mail
import ../share/direction
import ../share/game { Seat, seats, wearer_at }
import ./coat { Coat }
import ./mail_settings
import ./state { database, State }

// Every step that a coat takes goes through here, so that none goes unannounced.
pub fn move_on(edit db: State, edit tx: Tx, coat_id: Str, coat: Coat) {
  // The attic never waits for a cousin who has nothing to write there.
  claim if succeeds and db.coats.row(coat_id) is some(saved) and saved.phase is :attic {
    every seat: Seat {
      saved.finished.has(seat) or db.inventions_left(coat_id, saved.winters, seat) > 0
    }
  }

  var moved = coat.moved_on(tx.now, db.has_marks(coat_id))
  if moved.phase is :attic {
    // This is never all five, since nobody has explained the last mark.
    moved.finished += seats.filter(seat => db.inventions_left(coat_id, coat.winters, seat) <= 0)
  }

  db.coats.put(coat_id, moved)

  (news, audience) = news_of(moved)
  for person_id in audience {
    if person_id == tx.user_id { continue }
    Notices {}.add(edit tx, person_id, Notice { person_id, coat_id, coat_name: coat.name, news })
  }
}

table News  | subject: Str                   | advice: Str {
  your_turn | "It's your turn with the coat" | "It has been handed down to you. Leave your mark:"
  in_attic  | "The coat is in the attic"     | "There's a last round of inventions before the vote:"
  vote_open | "The coat is outgrown"         | "The tales are shuffled, and the vote is open:"
  revealed  | "The truth is out"             | "See what really happened, and who keeps the coat:"
}

News is Json { is_saved = true }

fn news_of(coat: Coat) -> (News, List<Text>) {
  match coat.phase {
    :wearing(turn) => (:your_turn, [coat.cousins[wearer_at(turn)]])
    :attic => (:in_attic, coat.cousins)
    :voting => (:vote_open, coat.people())
    :revealed => (:revealed, coat.people())
    :gathering => panic("a coat never moves on to gathering")
  }
}

data Notice { person_id: Text, coat_id: Text, coat_name: Text, news: News }

Notice is Json { is_saved = true }

data Notices {}

Notices is jobs.Queue {
  name = "notices"
  Value = Notice
}

// Sends the emails until the server stops.
pub fn send_notices() {
  Notices {}.run_calls(database, :one_peer, job => send(job.value))
}

fn Notice.is_still_true(self, db: State) -> Bool {
  coat = db.coats.get(@coat_id) else panic("a coat that has been handed over is never removed")
  (news, audience) = news_of(coat)
  news == @news and audience.has(@person_id)
}

// If this fails, it's called again later, by when the coat may have moved on.
fn send(notice: Notice) {
  if not notice.is_still_true(database.state()) { return }
  member = database.members().get(notice.person_id) else return
  if member.disabled { return }
  address = smtp.Address.parse_international(member.name)
    else fail jobs.give_up(error.other("that isn't an email address"))

  mailer = mail_settings.mailer()
  link: Href = "{mail_settings.site_url()}/coats/{notice.coat_id}"
  message = smtp.Mail {
    sender: smtp.Mailbox { name: "The Cousins' Coat", address: mailer.sender },
    to: [smtp.Mailbox { name: "", address }],
    subject: notice.news.subject,
    text: "{direction.contained(notice.coat_name)}\n\n{notice.news.advice}\n{link}\n",
  }

  with mail.Transport = mailer.relay { jobs.require_sent(mail.try_send("", message)) }
}
