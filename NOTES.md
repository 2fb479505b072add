# Notes

## Open questions about the spec
None.

## Rules that always hold
### Who may see and do what
- A **visitor** can only create an account, sign in or reset a password.
- **Anyone who is signed in** can start a coat, and is then its host. With a coat's invitation they can see its name, its host and how many places are left, and take one. Without it, they can't tell that the coat exists, and it can't be guessed.
- The **host** sets the order, removes cousins, hands the coat over or throws it away, all before the first turn. A host sees no tale or vote sooner than a cousin does.
- A **cousin** sees the order, the marks and their own tales. They write on their turn and in the attic, and then vote. They can leave before the first turn.
- **Staff and admins** look after accounts. That lets them into nobody's coat.

### The game
1. A coat is worn by exactly five different cousins.
2. Only the host sets the order. Anyone else can only add or remove themselves, and not even the host can add someone else.
3. Once the coat is handed over, its cousins and their order never change, and it can't be thrown away.
4. The coat only goes forward: a turn at a time, then to the attic, then to the vote, and then to the reveal. It passes the attic by just if it was started without one, or has no marks.
5. Only the cousin who has the coat writes, or in the attic any cousin who hasn't finished, and only in their own name.
6. A turn adds one mark with its true story, and one invention for an earlier mark of another cousin's. The invention is left out only if there's no such mark that they haven't explained already.
7. A mark, a tale or a vote is never changed or taken back.
8. Nobody reads another cousin's tale before the vote opens, or learns which marks they explained. That includes the host.
9. Until the vote ends, nobody is told who wrote another's tale, whether it's true, or what another cousin picked.
10. Only the five cousins vote, each once on a mark, and only while the vote is open.
11. Nobody votes on a mark they created, and nobody picks their own tale.
12. Each vote gives exactly one point: to the voter if it's right, and otherwise to the tale's inventor.
13. Nobody loses a turn or a vote, or is shut out of the attic, within an hour, or within 24 hours at the hands of someone who wears the coat. *Going on* means skipping a turn, closing the attic or closing the vote.
    - A host who doesn't wear the coat may go on after an hour.
    - Any of the five cousins may go on after 24 hours, even one who is late themselves. A host who wears the coat is a cousin here.
    - The wait starts afresh with each turn, with the attic and with the vote. Nothing that's done in the attic restarts it. Exactly an hour, or exactly 24, is enough. It runs whether or not an email got through.
    - Nobody goes on before the hand-over.
14. Nobody starts or joins a coat once they have 500, counting those that they host or wear, finished or not. A finished coat stays for good.
15. No one person's silence can stop the others from finishing a coat that has been handed over, or keep it in the attic.
16. A turn, an invention in the attic or a vote is sent only when its writer or voter presses its button, by pointer or by keyboard. Enter in a field or on a choice never sends it.
17. A person's name, a coat's name or a mark's description never reverses the words around it, whenever it was saved. Names in Hebrew or Arabic still work.

### The attic
18. The host chooses whether a coat goes to the attic when they start it, and that never changes. A coat that was saved before there was an attic has none.
19. No cousin has more than three inventions for each winter, counting those from their turns, or two for one mark, or any for their own mark. A cousin who was skipped has the same share.
20. Nobody adds a mark or votes in the attic. A host who doesn't wear the coat only watches.
21. A cousin has finished when their share is written, when they have no mark left to explain, or when they say so themselves. That's final. The vote opens by itself when all five have finished.
22. The coat's people see who has finished, and nothing else of what the others do there: not why they finished, or how much they wrote.
23. An invention from the attic is shuffled, voted on, scored and revealed like any other. Nothing on a ballot tells it from an invention of a turn, or from the truth.

### Scores on the rack
24. A card never disagrees with its coat's standings. So it has no score until the vote has ended, and nor does the line above the rack count that coat.
25. The line above a person's rack is the sum of their points on its cards.

### On the page
26. A vote is for the mark and the tale that its voter was shown. A ballot that they didn't open themselves comes up only after their own vote, and is shown from its top. Other people's votes never scroll their ballot.
27. Signing out never erases an unsent turn or invention without asking. That's for any coat, and includes one that's kept after a skip or after the attic closed.
28. A tale is shown with its words in the order that they were written, and never reverses the words around it, whenever it was saved. It runs in the direction of its first letter, in the box that it's typed in too. README.md gives the limits of that guess.

## Other rules that a user would notice
- The host chooses one to three winters, and the coat goes once round all five cousins in each.
- The host chooses whether to wear the coat, and is told how that changes their wait. One who doesn't wear it neither writes nor votes.
- The attic is ticked by default, and explained in a line. The coat's people are shown whether it has one, and the last wearer's button says where it goes next.
- The first wearer explains nothing on their first turn.
- In the attic a cousin sends one invention at a time, about any other cousin's mark that they haven't explained, earlier or later than their own. They're shown those marks, their own tales, and how many more they can write, which is never more than the marks that they have left.
- "That's all from me" asks first, and doesn't send an invention that's half written.
- The rack shows that a coat is in the attic, and whether it's waiting for you.
- A finished coat's card gives your points, even 0, and the top score with everyone who has it, in the order that they wear the coat. A host who doesn't wear it sees only the top score. A coat on which nobody voted shows neither.
- The line above the rack splits your points into those for truths and those for fooling others. It's left out if no card gives your points, and is shown if they give 0.
- The rack's scores keep up without a reload, and count every finished coat, however old, even if its vote was closed early.
- Tales show when the vote opens, and their tellers when it ends.
- After a vote, the page scrolls to the first mark that still needs one, and the keyboard goes on from its title. After a cousin's last, that's "Your votes are in", or the top of the results. Whoever has opened another mark since voting stays there, with their tick.
- A vote from another of the cousin's devices moves their ballot on in the same way, unless they had opened that mark themselves.
- A vote with only one tale to pick still counts.
- Cousins may work out what follows from the rules, such as that a mark's only tale is true, or that whoever has finished as the attic opens has explained every mark that they could. Rules 8, 9 and 22 don't cover that.
- The invitation is passed round on trust. Two people may have the same name, and one may have several accounts, or leave and come back.
- A coat's name has up to 60 characters, a mark's description up to 80, and a tale up to 600.
- A name or a description is saved as it was typed. It's shown without the invisible characters that force a direction, and with a space for each line break. The box that it's typed in runs in the direction of its first letter.
- A tale is saved as it was typed too. It's shown without those characters, but with its line breaks.
- Each place on the coat holds one mark. Everyone can see who left a mark.
- Everyone sees a mark's tales in the same shuffled order.
- Removing a cousin replaces the invitation, so that they can't come straight back. It also stops working when the coat is handed over.
- The reveal comes by itself with the last vote. Cousins with equal points share a place.
- The page offers going on to just those who may, without a reload. Until then it tells each of the coat's people, in one line, who may go on and after how long.
- A turn that's skipped leaves no mark. If the vote is closed early, the votes that were cast still count, and the results name whoever closed it. A coat that was closed before that was recorded names its host.
- If the attic is closed, the inventions that were sent stay. That isn't closing the vote early, and the results don't mention it.
- In the standings, "Fooled others" is the number of votes that a cousin's inventions got.
- A cousin is emailed when the coat reaches them, all five when the attic opens, even one who has nothing left to write, and everyone when the vote opens and when it ends. Nobody is emailed about a step that they've just caused, such as a skip that brings them the coat. An email that's held up is dropped if it's no longer true.
- A turn or an invention that's half written stays on the cousin's device until it's sent or discarded, even if they're skipped or the attic is closed. Signing out erases it once they've agreed, and the end of their session may erase it unasked.
- Once its form has gone, the page quotes what was unsent, with the description of the mark that was picked on a line of its own.
- With nothing unsent, "Sign out" asks nothing. "Sign in with it", after a password is set, signs out whoever is on that browser, so it asks in the same way.
