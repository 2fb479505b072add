# Notes

## Open questions about the spec
The first three can spoil a game, so please settle them before a release.
- **What if a cousin never answers, and what if that's the host?** After an hour the host may go on without a cousin. Nobody can go on without the host, so a host who wears the coat and then goes quiet, or is disabled, strands the other four for good. The alternative is to let any cousin go on after a longer wait.
- **May a host who plays also cut the others short?** They may. Such a host can cast one right vote, close the vote after an hour, and win while the rest are asleep. The hour runs even if no email has gone out. The alternatives are a longer wait, or a second cousin's consent.
- **What if a voter has only one tale to pick?** The brief has everyone pick under each mark, so we keep that vote, and it's an easy point. Over one winter that's 8 to 16 of the 20 votes, including all four on the last mark. The alternatives are to leave those out, or to add a last round of inventions.
- **When is the coat outgrown?** We let the host choose one, two or three winters. In each winter it goes once round all five cousins, so one winter is the brief's plainest reading.
- **What does the first wearer explain?** There's no earlier mark, so they only add theirs. Over one winter they can't score for an invention, which the host is told when setting the order.
- **Does "before the final vote" mean its start or its end?** People have to read the tales to vote, so the tales show when the vote opens. Who wrote them, and which are true, shows when it ends.
- **May a cousin work out what nobody tells them?** We let them. A mark's only tale has to be its true story, and the second wearer can only have explained the first mark. Rules 8 and 9 don't cover what follows from the rules like that.
- **Is the host one of the five?** They choose. A host who doesn't wear the coat neither writes nor votes.
- **How does the host know who has joined?** Only by the name that each chose. Two can have the same name, and one with a right-to-left control in it garbles the sentences around it. Anyone with the link can take several places with several accounts, or leave before they're removed and come back by the same link. The alternative is to invite each cousin by their email address.
- **Should a finished coat ever go?** Today none does, so someone who has played 500 games can't play another. The alternative is to let people put old coats away, with a limit on new ones each day.

## Rules that always hold
### Who may see and do what
- A **visitor** can only create an account, sign in or reset a password.
- **Anyone who is signed in** can start a coat, and is then its host. With a coat's invitation they can see its name, its host and how many places are left, and take one. Without it, they can't tell that the coat exists, and it can't be guessed.
- The **host** sets the order, removes cousins, hands the coat over or throws it away, all before the first turn. A host sees no tale or vote sooner than a cousin does.
- A **cousin** sees the order, the marks and their own tales. They write on their turn, and vote once the coat is outgrown. They can leave before the first turn.
- **Staff and admins** look after accounts. That lets them into nobody's coat.

### The game
1. A coat is worn by exactly five different cousins.
2. Only the host sets the order. Anyone else can only add or remove themselves, and not even the host can add someone else.
3. Once the coat is handed over, its cousins and their order never change, and it can't be thrown away.
4. The coat only goes forward, a turn at a time, then to the vote, and then to the reveal.
5. Only the cousin who has the coat writes, and only in their own name.
6. A turn adds one mark with its true story, and one invention for an earlier mark of another cousin's. The invention is left out only if there's no such mark that they haven't explained already.
7. A mark, a tale or a vote is never changed or taken back.
8. Nobody reads another cousin's tale before the vote opens, or learns which mark they explained.
9. Until the vote ends, nobody is told who wrote another's tale, whether it's true, or what another cousin picked.
10. Only the five cousins vote, each once on a mark, and only while the vote is open.
11. Nobody votes on a mark they created, and nobody picks their own tale.
12. Each vote gives exactly one point: to the voter if it's right, and otherwise to the tale's inventor.
13. Nobody loses their turn or their votes unless the host goes on without them, after waiting at least an hour.
14. Nobody starts or joins a coat once they have 500, counting those that they host or wear, finished or not.

## Other rules that a user would notice
- A coat's name has up to 60 characters, a mark's description up to 80, and a tale up to 600.
- Each place on the coat holds one mark. Everyone can see who left a mark.
- Everyone sees a mark's tales in the same shuffled order.
- Removing a cousin replaces the invitation, so that they can't come straight back. It also stops working when the coat is handed over.
- The reveal comes by itself with the last vote. Cousins with equal points share a place.
- A turn that's skipped leaves no mark. If the vote is closed early, the votes that were cast still count.
- A cousin is emailed when the coat reaches them. Everyone is emailed when the vote opens and when it ends, apart from whoever has just caused that. An email that's held up is dropped if it's no longer true.
- A turn that's half written stays on the cousin's device until it's sent or discarded, even if they're skipped. Signing out erases it, and so may the end of their session.
