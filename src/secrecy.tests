// two_worlds can't give one ticket to two different tellers, so these tests deal the tales by hand.
import server/private_rows { Private }
import ../share/game { Phase, seats }
import ../share/marks { Mark }
import ./family { saved_duffel }
import ./tale { Vote }

const tales: List<Tale> = [
  Tale { ticket: "3c", text: "A goat" },
  Tale { ticket: "1a", text: "A fence" },
  Tale { ticket: "2b", text: "A sparkler" },
]

// Ann has left a mark, and these seats have told the three tales. Ed has voted for the goat.
fn dealt(tellers: [Seat]) -> State {
  var db = State {}
  db.coats.put("duffel", saved_duffel(:voting))
  db.marks.put(("duffel", 0), Mark { kind: :stain, dye: :ink, spot: :hood, description: "A stain" })
  for i, teller in tellers {
    db.tales.put(("duffel", 0, teller), Private(["ann", "bo", "cy", "di"][teller], tales[i]))
  }

  db.votes.put(("duffel", 0, 4), Private("ed", Vote { teller: tellers[0] }))
  db
}

test "a ballot is the same whoever told its tales, and whichever is true" {
  user = backend.fake_user(each("gran", "ed"))
  first = dealt([0, 1, 2])
  shown = voting.ballots(user, first, "duffel")
  expect shown[0].choices.map(it => it.text) == ["A fence", "A sparkler", "A goat"]
  expect (shown[0].picked == "3c") == (user.id == "ed")

  deals: List<List<Seat>> = [[0, 2, 1], [1, 0, 2], [2, 1, 0], [0, 1, 3], [3, 2, 0]]
  for tellers in deals {
    expect voting.ballots(user, dealt(tellers), "duffel") == shown

    // The proofs would say nothing if they left out States that differ like this.
    claim look_alike(first, dealt(tellers), user, "duffel")
  }
}

test "a tale opens only for its writer until the vote does, whatever the phase" {
  var db = dealt([0, 1, 2])
  phase = each(Phase.gathering, :wearing(4), :attic)
  expect db.coats.update("duffel", coat => { coat.phase = phase })
  for reader in ["gran", "ann", "bo", "mal"] {
    opened = access.tale(db, backend.fake_user(reader), ("duffel", 0, 1))
    expect (opened is not none) == (reader == "bo")
  }
}
