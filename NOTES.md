# Notes

## Open questions about the spec
None.

## Rules that always hold
### Who may see and do what
- A **visitor** can only create an account, sign in or reset a password.
- **Anyone who is signed in** can start a coat, and is then its host. With a coat's invitation they can see its name, its host and how many places are left, and take one. Without it, they can't tell that the coat exists, and it can't be guessed.
- The **host** sets the order, removes cousins, hands the coat over or throws it away, all before the first turn. A host who doesn't wear the coat neither writes nor votes.
- A **cousin** sees the order, the marks and their own tales. They write on their turn and in the attic, and then vote. They can leave before the first turn.
- **Staff and admins** look after accounts. That lets them into nobody's coat.

### The game
1. A coat is worn by exactly five different cousins.
2. Only the host sets the order. Anyone else can only add or remove themselves, and not even the host can add someone else.
3. Once the coat is handed over, its cousins and their order never change, and it can't be thrown away.
4. The coat only goes forward: a turn at a time, then to the attic, then to the vote, and then to the reveal. It passes the attic by just if it was started without one, or has no marks. That choice never changes, and a coat that was saved before there was an attic has none.
5. Only the cousin who has the coat writes, or in the attic any cousin who hasn't finished, and only in their own name.
6. A turn adds one mark with its true story, and one invention for an earlier mark of another cousin's. The invention is left out only if there's no such mark that they haven't explained already. Marks come only from turns.
7. A mark, a tale or a vote is never changed or taken back.
8. Only the five cousins vote, each once on a mark, and only while the vote is open. Nobody votes on a mark they created, and nobody picks their own tale.
9. Each vote gives exactly one point: to the voter if it's right, and otherwise to the tale's inventor.
10. A card on the rack never disagrees with its coat's standings, so it has no score until the vote has ended. The line above a person's rack is the sum of their points on its cards.
11. Nobody starts or joins a coat once they have 500, counting those that they host or wear, finished or not.

### Secrets
12. Nobody reads another cousin's tale before the vote opens, or learns which marks they explained. In the attic, the coat's people see who has finished, but not why they finished or how much they wrote.
13. Until the vote ends, nobody is told who wrote another's tale, whether it's true, or what another cousin picked.

A host sees no tale or vote sooner than a cousin does. These two rules don't cover what anyone can work out from the others, such as that a mark's only tale is true, or that whoever has finished as the attic opens has explained every mark that they could.

### The attic
14. No cousin has more than three inventions for each winter, counting those from their turns, or two for one mark, or any for their own mark. A cousin who was skipped has the same share.
15. A cousin has finished when their share is written, when they have no mark left to explain, or when they say so themselves. That's final. The vote opens by itself when all five have finished.
16. An invention from the attic is shuffled, voted on, scored and revealed like any other. Nothing on a ballot tells it from an invention of a turn, or from the truth.

### Going on without someone
*Going on* means skipping a turn, closing the attic or closing the vote.

17. No one person's silence can stop the others from finishing a coat that has been handed over. But nobody loses a turn or a vote, or is shut out of the attic, within an hour, or within 24 hours at the hands of someone who wears the coat.
    - A host who doesn't wear the coat may go on after an hour.
    - Any of the five cousins may go on after 24 hours, even one who is late themselves. A host who wears the coat is a cousin here.
    - The wait starts afresh with each turn, with the attic and with the vote. Nothing that's done in the attic restarts it. Exactly an hour, or exactly 24, is enough. It runs whether or not an email got through.
    - Nobody goes on before the hand-over.

### On the page
18. Nobody sends what they didn't mean to. A turn, an invention or a vote is sent only by its own button, by pointer or by keyboard, and never by Enter in a field or on a choice. A vote is for the mark and the tale that its voter was shown. So a ballot that they didn't open themselves comes up only after their own vote, and is shown from its top, and other people's votes never scroll their ballot.
19. A person's name, a coat's name, a mark's description or a tale never reverses the words around it, whenever it was saved. Its own words are shown in the order that they were written, running in the direction of its first letter, as they do in the box that it's typed in. README.md gives the limits of that guess.
20. A turn or an invention that's half written stays on the cousin's device until it's sent or discarded, even if they're skipped or the attic is closed. Signing out erases it, so that asks first just if something is unsent, for any coat. So does "Sign in with it" after a password is set, which signs out whoever is on that browser. Only the end of a session may erase it unasked.

## Other rules that a user would notice
### Gathering
- Wherever the host chooses whether to wear the coat, they're told how that changes their wait.
- The attic is explained in a line where it's ticked. The coat's people are shown whether it has one, and the last wearer's button says where it goes next.
- A cousin who leaves can come back by the invitation. Removing a cousin replaces it, so that they can't. It stops working when the coat is handed over.

### Writing
- Each place on the coat holds one mark. Everyone can see who left a mark.
- In the attic a cousin sends one invention at a time, about a mark that's earlier or later than their own. They're shown their own tales. The number that they can still write is never more than the marks that they have left.
- "That's all from me" asks first, and doesn't send an invention that's half written.
- A name, a description or a tale is saved as it was typed, and shown without the invisible characters that force a direction. A tale keeps its line breaks, and a name or a description has a space for each.
- Once its form has gone, the page quotes what was unsent, with the description of the mark that was picked on a line of its own.

### Voting
- Everyone sees a mark's tales in the same shuffled order.
- After a vote, the page scrolls to the first mark that still needs one, and the keyboard goes on from its title. After a cousin's last, that's "Your votes are in", or the top of the results. Whoever has opened another mark since voting stays there, with their tick. A vote from another of the cousin's devices moves their ballot on in the same way, unless they had opened that mark themselves.
- Cousins with equal points share a place. In the standings, "Fooled others" is the number of votes that a cousin's inventions got.

### Going on
- The page offers going on to just those who may, without a reload. Until then it tells each of the coat's people, in one line, who may go on and after how long.
- A turn that's skipped leaves no mark. If the vote is closed early, the votes that were cast still count.
- If the attic is closed, the inventions that were sent stay. That isn't closing the vote early, and the results don't mention it.

### The rack
- A card shows where its coat is, including the attic, and whether it's waiting for you.
- A finished coat's card gives your points, even 0, and the top score with everyone who has it, in the order that they wear the coat. A host who doesn't wear it sees only the top score.
- The line above the rack splits your points into those for truths and those for fooling others. It's left out if no card gives your points, and is shown if they give 0.
- The scores keep up without a reload, and count every finished coat, even one whose vote was closed early.

### Emails
- A cousin is emailed when the coat reaches them, all five when the attic opens, even one who has nothing left to write, and everyone when the vote opens and when it ends.
- Nobody is emailed about a step that they've just caused, such as a skip that brings them the coat. An email that's held up is dropped if it's no longer true.
