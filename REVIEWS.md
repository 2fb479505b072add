# Reviews

## 2027-01-08, at b6e32c0
I found one small bug, in how a tale is shown. I found none in the game's rules, secrets, scores or saved data.

### What I tried
I ran the built server with Chromium, and played scenes where the clock mattered.
- **Secrets.** A stranger's calls with a real coat's id and a made-up one, what a cousin's browser receives while others write in the attic, and what's left on a shared device after signing out.
- **Doing things twice, or late.** Double clicks, two tabs, a slow or lost send, a turn that arrives after its skip, and a question that's still open when the order changes. All five finished in the attic at once, and the server was killed during 20 votes at once.
- **Saved data.** Coats that the build at 60a782d had left gathering, worn, voting and finished opened rightly in this one, and the two that were under way played on.
- **The largest rack.** On 499 three-winter coats with the longest names and descriptions, one cousin's cards all matched the standings, and the line was their sum. It opened in about 4 s at a phone's width, and showed a 500th coat's points within a second.
- **Odd text and mail.** Hebrew, emoji, markup, line breaks and the longest tales. A relay that defers one cousin's mail and refuses another's held up nobody else's.

### Bug
1. **A tale in Hebrew that has an English word in it is shown out of order.**
   - Input: on her turn, Ann enters this as both the description and the true story. It means "I fell on Grandma's cake, and then ran away."

         נפלתי על העוגה של Grandma ואז ברחתי.

   - Right answer: read from the right, it's in the order that she wrote it, as the description just above it is. Cousins vote on these words. Rule 17 speaks only of names and descriptions, but a family that uses Hebrew for those will use it for tales too.
   - What it did: in the history, and so in the keepsake, the two Hebrew halves change places. From the right it reads ". and then ran away Grandma I fell on the cake of". A ballot does the same.

### For the owner to decide
I saw each of these. README.md or NOTES.md allows the first seven, and they don't speak of the rest.
1. **A second account gets round the 24 hours.** Ann hosts from one account, which doesn't wear the coat, and wears it from another. She votes, and closes the vote after an hour. The results say "Ann keeps the coat!", 4 to 0, and name only the host as the closer.
2. **A half-written turn is erased without a question.** One press of "Sign out" does it. So does the end of a session, 30 days after signing in: Ann wrote just before that, came back three hours later and signed in, and got an empty form and "Your last change may not have been saved".
3. **Two cousins with one name can't be told apart.** With two Sams, the loser's card says "You: 0 points" and "Top score: Sam, 1", and the standings have two rows for Sam. Nobody can change their name.
4. **A cousin whose email is refused isn't told of their turn, and nor is the host told that.** The wait runs all the same, so they can be skipped an hour later.
5. **Some votes are free points.** Without the attic, nobody can explain the last mark, so everyone but its maker gets a point for it. In one winter, that leaves the last wearer one such point behind the rest.
6. **A rack of 500 finished coats is full for good.** Its owner can never start another coat from that account.
7. **Anyone can fill the server.** A script on the same machine made six accounts and played 499 of the longest games in about half a minute, and nothing limits the accounts.
8. **Enter on a ballot's choice casts the vote,** which can't be changed. Rule 16 stops that only for turns and inventions.
9. **A slow vote moves the ballot under the voter.** Ann votes on mark 2, opens mark 4 and ticks a tale. When the reply comes, she's moved to mark 3. No wrong vote is saved.
10. **A name can be invisible.** U+202E by itself is accepted as a person's name, a coat's name or a description, and is shown as nothing, as in "Berry stain on the hood, from ".

### What's called proved
I made these slips in a copy, and `stet prove` still passed. README.md now says that each is only tested.
- A coat's reply lists the marks of every family's coats. The access test catches this one.
- `turns.wear` and `attic.invent` refuse any tale of over three bytes. The claims that a valid one is accepted are about the step that saves it.
- The line above the rack adds up only some of the coats that have cards.
