# Reviews

## 2027-01-08, at b6e32c0
I found one small bug, in how a tale is shown. I found none in the game's rules, secrets, scores or saved data.

### What I tried
I ran the built server with Chromium, and played scenes where the clock mattered.
- **Secrets.** A stranger's calls with a real coat's id and a made-up one, what a cousin's browser receives while others write in the attic, and what's left on a shared device after signing out.
- **Doing things twice, or late.** Double clicks, two tabs, a slow or lost send, a turn that arrives after its skip, and a question that's still open when the order changes. All five finished in the attic at once, and the server was killed during 20 votes at once.
- **Saved data.** Coats that the build at 60a782d had left gathering, worn, voting and finished opened rightly in this one, and the two that were under way played on.
- **The largest rack.** On 499 three-winter coats with the longest names and descriptions, one cousin's cards all matched the standings, and the line was their sum. It opened in about 4 s at a phone's width, and showed a 500th coat's points within a second.
- **Odd text and mail.** Hebrew, emoji, markup, line breaks and the longest tales. A relay that defers one cousin's mail and refuses another's held up nobody else's.

### Bug
1. **A tale in Hebrew that has an English word in it is shown out of order.**
   - Input: on her turn, Ann enters this as both the description and the true story. It means "I fell on Grandma's cake, and then ran away."

         נפלתי על העוגה של Grandma ואז ברחתי.

   - Right answer: read from the right, it's in the order that she wrote it, as the description just above it is. Cousins vote on these words. Rule 17 speaks only of names and descriptions, but a family that uses Hebrew for those will use it for tales too.
   - What it did: in the history, and so in the keepsake, the two Hebrew halves change places. From the right it reads ". and then ran away Grandma I fell on the cake of". A ballot does the same.

### For the owner to decide
I saw each of these. README.md or NOTES.md allows the first seven, and they don't speak of the rest.
1. **A second account gets round the 24 hours.** Ann hosts from one account, which doesn't wear the coat, and wears it from another. She votes, and closes the vote after an hour. The results say "Ann keeps the coat!", 4 to 0, and name only the host as the closer.
2. **A half-written turn is erased without a question.** One press of "Sign out" does it. So does the end of a session, 30 days after signing in: Ann wrote just before that, came back three hours later and signed in, and got an empty form and "Your last change may not have been saved".
3. **Two cousins with one name can't be told apart.** With two Sams, the loser's card says "You: 0 points" and "Top score: Sam, 1", and the standings have two rows for Sam. Nobody can change their name.
4. **A cousin whose email is refused isn't told of their turn, and nor is the host told that.** The wait runs all the same, so they can be skipped an hour later.
5. **Some votes are free points.** Without the attic, nobody can explain the last mark, so everyone but its maker gets a point for it. In one winter, that leaves the last wearer one such point behind the rest.
6. **A rack of 500 finished coats is full for good.** Its owner can never start another coat from that account.
7. **Anyone can fill the server.** A script on the same machine made six accounts and played 499 of the longest games in about half a minute, and nothing limits the accounts.
8. **Enter on a ballot's choice casts the vote,** which can't be changed. Rule 16 stops that only for turns and inventions.
9. **A slow vote moves the ballot under the voter.** Ann votes on mark 2, opens mark 4 and ticks a tale. When the reply comes, she's moved to mark 3. No wrong vote is saved.
10. **A name can be invisible.** U+202E by itself is accepted as a person's name, a coat's name or a description, and is shown as nothing, as in "Berry stain on the hood, from ".

### What's called proved
I made these slips in a copy, and `stet prove` still passed. README.md now says that each is only tested.
- A coat's reply lists the marks of every family's coats. The access test catches this one.
- `turns.wear` and `attic.invent` refuse any tale of over three bytes. The claims that a valid one is accepted are about the step that saves it.
- The line above the rack adds up only some of the coats that have cards.

## 2027-01-08, a second review, at 0cf184c
I looked where the first review didn't, and found no new bug. The code hasn't changed, so its Hebrew bug and its ten questions still stand.

### What I tried
I ran the built server with Chromium, and played scenes where the clock mattered.
- **Setting the order.** By pointer, keyboard and touch, on a slow line and offline, and while a cousin joins or leaves. Handing over with three moves still unsent saved the order that was shown.
- **Unsent turns.** Two coats at the same turn, nine tabs of one coat, and a turn that's taken on another device or sent a winter late. On a slow first load, Enter before the script had come sent nothing.
- **Accounts.** A wrong code, a reload while fetching one, an address that's taken or invited, and unusual addresses. Staff couldn't rename a member by inviting them, or take over an admin's invitation. A cousin who was disabled in mid-turn and then enabled still had their turn's text.
- **Running it.** Plain http on a local network, and an upgrade from 13312f8 under a half-written turn, which was then sent whole. The old build refuses the newer data, and leaves it intact. A second server on the same folder waits.
- **Damaged data.** The server refuses to start if its file is empty or has a flipped bit, or is missing with DATA_THERE set. If the file is cut short, it starts with what's left and says so in its log.
- **Odd games and screens.** Two winters in which only one cousin wrote, the keepsake printed from dark mode and with the longest texts, a phone 320 pixels wide, and high contrast.

I didn't try `stet release`, `out/backup`, a TLS proxy or any browser but Chromium.

### For the owner to decide
I saw each of these, and none breaks a rule in SPEC.md or NOTES.md.
1. **On a phone, the next ballot opens at its foot.** At 390 by 750, with five tales of about 130 characters on each mark, Ed votes on mark 1. Mark 2's ballot takes its place without scrolling, so its title and first three tales are above what he can see. It looks as if his tick was only cleared. He could vote again from the two that show, on a mark that he hasn't seen, and that's final.
2. **An invention can be the true story, word for word.** Ann's story is "I spilled jam.", and Bo invents the same. The ballot lists both, and Cy picks Bo's. Cy gets no point, and the history says that Bo fooled him and that nobody picked the truth.
3. **A coat can be handed to a cousin whose account is disabled.** Staff disable Ann after she joins. The host's list shows her like the rest, and then says "Ann has the coat". Each of her turns has to be waited out, and the order can no longer change.
4. **Nobody is emailed before the hand-over.** The host isn't told that the fifth cousin has joined, though everyone is now waiting for them. Nor is a cousin told that they were removed, or that the coat was thrown away.
5. **Resetting a password loses the invitation.** A cousin follows the link, presses "Forgot your password?", sets a new one and signs in. They end at an empty rack, with no word of the coat, and have to find the link again.
6. **In high contrast, a turn doesn't show which kind and color are ticked.** With forced colors, as on Windows, all the choices look alike, and each color's swatch looks like an empty radio button. The pictures of the mark are the only sign.
