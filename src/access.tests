import calls { Seen }
import test_tabs
import server/access_test { Customer }
import server/scenarios { TestClient, anonymous }
import server/two_worlds
import ../share/game { Winters }
import ./account { joined, signed_in }
import ./attic
import ./coats { NewCoat }
import ./family { Family, duffel, gather, handed_over, in_attic, outgrown }
import ./lineup
import ./main { play }
import ./people { invited }
import ./results
import ./stragglers
import ./telling { Telling }
import ./turns { Wearing }
import ./voting

// This fails if a user can see or change what's another's, or use what's only for staff. It finds
// each export by itself.
test "each route keeps users apart" with scenarios {
  set_time_limit(5m)
  access_test.run(play, set_up_users, [
    :shared("/_calls/account/join"),
    :shared("/_calls/reset/*"),
    :shared_input("/_calls/invitations/*", "code"),  // An invitation works for whoever has it.
  ])
}

// The test above lets a `:shared` route send anything. This one plays a scene twice, changing only
// a secret, and fails if any route then sends an outsider something different.
test "only staff can tell what a member's email address is" with scenarios {
  set_time_limit(5m)
  two_worlds.run(play, worlds => {
    (admin, family) = (signed_in("admin"), second_game())
    outsiders = [copy family.host, copy family.cousins[1], anonymous()]
    _ = worlds.secretly_either(
      owner: admin,
      outsiders: outsiders,
      () => admin.post_call(Server.people.invite("Ida", "ida@example.com", :member)),
      () => admin.post_call(Server.people.invite("Ida", "ivy@example.com", :member)),
    )
    scenarios.move_clock(1h)
    pry(family, outsiders)
  })
}

test "nobody else can tell what a cousin wrote, or which mark they explained" with scenarios {
  set_time_limit(5m)
  two_worlds.run(play, worlds => {
    family = second_game()
    family.wear_until(2)
    cy = family.cousins[2]
    other = family.wear_call(2, about: 1, invention: "A goat", story: "A fence")
    outsiders = [
      copy family.host,
      copy family.cousins[0],
      copy family.cousins[3],
      signed_in("admin"),
    ]
    _ = worlds.secretly_either(
      owner: cy,
      outsiders: outsiders,
      () => cy.post_call(family.wear_call(2, about: 0)),
      () => cy.post_call(other),
    )
    family.wear(3, about: 0)
    pry(family, outsiders)
  })
}

test "a second winter's tales stay secret, before and after a skipped turn" with scenarios {
  set_time_limit(5m)
  two_worlds.run(play, worlds => {
    family = second_game(winters: 2)
    family.wear_until(3)
    family.skip_turn()
    family.wear(4, about: 2)
    family.wear(5, about: 1)

    bo = family.cousins[1]
    outsiders = [copy family.host, copy family.cousins[2], copy family.cousins[3]]
    other = family.wear_call(6, about: 4, story: "A fence")
    _ = worlds.secretly_either(
      owner: bo,
      outsiders: outsiders,
      () => bo.post_call(family.wear_call(6, about: 2)),
      () => bo.post_call(other),
    )

    // An hour later, Gran's prying skips Cy.
    scenarios.move_clock(1h)
    pry(family, outsiders)
    family.wear(8, about: 2)
  })
}

test "in the attic, nobody else can tell whether a cousin has written, or why they finished"
    with scenarios {
  set_time_limit(5m)
  two_worlds.run(play, worlds => {
    family = second_game(has_attic: true)
    family.wear_until(5)
    bo = family.cousins[1]
    outsiders = [copy family.host, copy family.cousins[2], copy family.cousins[3]]

    // In one world he writes his whole share, and in the other he stops without a word.
    _ = worlds.secretly(
      owner: bo,
      outsiders: outsiders,
      () => bo.post_call(family.invent_call(1, 3)),
    )
    family.invent(2, [3])
    _ = worlds.secretly_either(
      owner: bo,
      outsiders: outsiders,
      () => bo.post_call(family.invent_call(1, 4)),
      () => bo.post_call(Server.attic.finish(family.coat_id)),
    )
    family.invent(3, [4])
    pry(family, outsiders)
  })
}

test "while the vote is open, nobody else can tell what a cousin picked" with scenarios {
  set_time_limit(5m)
  two_worlds.run(play, worlds => {
    family = second_game()
    family.wear_until(5)
    (di, right, wrong) = (family.cousins[3], family.vote_call("Truth 0"), family.vote_call("Fib 1"))
    outsiders = [copy family.host, copy family.cousins[1]]
    _ = worlds.secretly_either(
      owner: di,
      outsiders: outsiders,
      () => di.post_call(right),
      () => di.post_call(wrong),
    )
    family.vote(1, "Fib 2")
    pry(family, outsiders)
  })
}

test "a pick stays secret in a game with a second winter and a skipped turn" with scenarios {
  set_time_limit(5m)
  two_worlds.run(play, worlds => {
    family = second_game(winters: 2)
    family.wear_until(4)
    family.skip_turn()
    family.wear(5, about: 3)
    for turn in 6..10 { family.wear(turn, about: 5) }

    // Ann left the mark, and Bo invented the tale that Ed falls for in one world.
    (ed, right, wrong) = (family.cousins[4], family.vote_call("Truth 5"), family.vote_call("Fib 6"))
    outsiders = [copy family.host, copy family.cousins[0], copy family.cousins[1]]
    _ = worlds.secretly_either(
      owner: ed,
      outsiders: outsiders,
      () => ed.post_call(right),
      () => ed.post_call(wrong),
    )
    family.vote(1, "Fib 7")
    pry(family, outsiders)
  })
}

// Hands over a family's second coat. two_worlds only tries a mutation that it has seen work, so on
// the way, a password is set, a turn is skipped, the attic is used and an order is set.
fn second_game(winters: Winters = 1, has_attic: Bool = false) -> Family {
  _ = invited("flo")
  first = handed_over(has_attic: true)
  first.wear_until(4)
  first.skip_turn()
  first.invent(0, [1])
  first.finish(0)

  wanted = NewCoat { ..duffel, name: "Parka", winters, has_attic }
  backwards = gather(first.host, first.cousins.reversed(), wanted)
  family = Family { ..backwards, cousins: first.cousins }
  family.host.send(Server.lineup.set_order(family.coat_id, first.cousin_ids()))
  family.hand_over()
  family
}

// Has each outsider try the host's mutations on the coat as it is now. two_worlds can't make up
// these calls, since their arguments have to agree.
fn pry(family: Family, outsiders: [TestClient]) {
  (order, going_on) = (family.cousin_ids(), family.go_on_call())
  for outsider in outsiders {
    _ = outsider.post_call(Server.lineup.set_order(family.coat_id, order.reversed()))
    _ = outsider.post_call(going_on)
  }
}

test "no tale, ticket or invitation reaches the log or an email" with scenarios, test_tabs {
  play(() => {
    since = scenarios.checkpoint()
    family = in_attic()
    family.invent(0, [1, 2, 4])
    for seat in 1..5 { family.finish(seat) }
    code = family.coat().invitation
    expect family.cousins[0].open_tab("/join/{code}").is_visible("Go to the coat")
    expect family.vote(1, "Fib 1") fails e and e.kind is :forbidden
    family.vote_until(5)
    scenarios.wait(1m)

    choices = family.host.send(Server.voting.ballots(family.coat_id)).flat_map(it => it.choices)
    for secret in [code] + choices.map(it => it.text) + choices.map(it => it.ticket) {
      expect since.places_reached(secret).is_empty()
    }

    // The coat's id is no secret, and shows that the log and all six people's mail were searched.
    expect since.places_reached(family.coat_id).size == 7
  })
}

test "a stranger, even an admin, gets nowhere with a finished coat's id" with scenarios {
  play(() => {
    family = outgrown()
    family.vote_until(5)
    id = family.coat_id
    for stranger in [joined("Mal"), signed_in("admin")] {
      replies = [
        stranger.post_call(Server.coats.one(id)),
        stranger.post_call(Server.turns.my_tales(id)),
        stranger.post_call(family.wear_call(0)),
        stranger.post_call(Server.attic.my_share(id)),
        stranger.post_call(family.invent_call(0, 1)),
        stranger.post_call(Server.attic.finish(id)),
        stranger.post_call(Server.voting.ballots(id)),
        stranger.post_call(family.vote_call("Truth 0")),
        stranger.post_call(Server.results.of_coat(id)),
        stranger.post_call(Server.stragglers.is_overdue(id)),
        stranger.post_call(family.go_on_call(from: :revealed)),
      ]
      expect replies.all(reply => reply.status() == 404 and reply.contains("isn't one of yours"))
    }
  })
}

// Takes one coat through a whole game and leaves another in the attic, so that the access test has
// a working call to each export. Returns the five cousins.
fn play_two_games(host: TestClient, name: Str) -> List<TestClient> {
  others = ["bo", "cy", "di", "ed"].map(it => joined("{it}-{name}"))
  family = play_to_attic(host, others, name)
  scenarios.move_clock(24h)
  host.send(family.go_on_call())
  family.vote(0, "Truth 1")
  scenarios.move_clock(24h)
  host.send(family.go_on_call(from: :voting))
  play_to_attic(host, others, name).cousins
}

fn play_to_attic(host: TestClient, others: List<TestClient>, name: Str) -> Family {
  wanted = NewCoat { ..duffel, name: "{name}'s coat", is_host_wearing: true, has_attic: true }
  family = gather(host, [copy host] + others, wanted)
  coat_id = family.coat_id
  host.send(Server.lineup.set_order(coat_id, family.cousin_ids()))
  family.hand_over()
  family.wear(0, story: "{name}'s story")
  for turn in 1..5 { family.wear(turn, about: 0) }
  host.send(Server.attic.invent(coat_id, Telling { about: 1, text: "{name}'s invention" }))
  family
}

// List what a lower role may use after `except`, so that a route that's added later is refused too.
const only_for_admins = """
  /_calls/people/* except /_calls/people/list /_calls/people/invite /_calls/people/withdraw
  /_calls/people/set_disabled
  """

// This is called for each of two users, on one server. If the test can't make an export work, it
// prints a line to add here.
fn set_up_users(name: Str) -> Customer {
  (user, signed_out, admin) = (joined(name), joined("old-{name}"), signed_in("admin"))
  expect signed_out.post("/_calls/sign_out", "").status() == 204
  ((clerk, _), (leaver, leaver_id)) =
    (invited("clerk-{name}", :staff), invited("left-{name}", :staff))
  admin.send(Server.people.invite("new-{name}", "new-{name}@example.com", :member))
  Customer {
    people: play_two_games(user, name),
    staff: [copy admin, copy clerk],  // They may see every user's data.
    staff_only: ["/_calls/people/*"],
    refused: [(signed_out, "/_calls/account/my_name"), (clerk, only_for_admins)],
    leavers: [(leaver, admin.new_call(Server.people.set_disabled(leaver_id, true)))],
  }
}
