# The Cousins' Coat

A relay story for five. A host invites the cousins by a link, and sets the order in which they wear a coat. Each inherits only its stains and patches, invents a tale for one of them, and leaves a new mark with its true story. When the coat is outgrown, it goes to the attic if the host chose that, where all five invent more at once. Then the tales are shuffled, and everyone tries to pick the true ones. The rack shows each finished coat's scores, and adds up your points. NOTES.md has the rules in full.

    stet run --watch    # serves it at http://127.0.0.1:8081, and prints its emails, including your code to join
    stet test           # runs the tests, which need Node 22.15 or later, and Chromium
    stet prove          # proves the claims
    stet accept         # records the saved types, after they change

To try it alone, create five accounts, each in its own browser profile.

## What's proved
The proofs are about what the server saves and sends. What the page does with that is only tested, apart from one sum above the rack and the question before signing out. The proofs trust Stet's store, sign-in and random numbers, and say nothing of a call that panics.

**Every change keeps these rules,** which are checked again at each save. Data that another release saved isn't covered.
- A worn coat has five different cousins, and nobody is given a place by someone else.
- Nobody is given more than 500 coats.
- Only the host sets the order, changes the coat's details or hands it over. From the hand-over on, its cousins and their order never change, and it only goes forward, a step at a time.
- Whether a coat has an attic never changes. A coat that has one goes there after its last turn, unless it has no marks.
- Outside the attic, only the cousin who has the coat writes. A turn is one mark with its true story, and one invention about another cousin's mark. The invention is left out only when they have no such mark left to explain.
- In the attic, only a cousin who hasn't finished writes, in their own name and about another cousin's mark that they haven't explained. No invention there takes them past three for each winter, counting those from their turns.
- Nobody is marked as finished in the attic unless they said so or have nothing left to write, and it's never undone.
- Only the five cousins vote, while the vote is open, and once on each mark. Nobody votes on their own mark or picks their own tale.
- No mark, tale or vote is changed or taken back.
- To skip a turn, or close the attic or the vote early, a cousin has to wait 24 hours, and a host who doesn't wear the coat an hour. Nobody else can do it. The wait starts afresh with each turn, the attic and the vote, and at no other time.
- A vote that's closed early records who closed it, and that never changes.

**Nobody's silence can stall a coat that has been handed over.** Once a turn, the attic or the vote is 24 hours old, the host or any cousin can move the coat on. A skip or a close is accepted whenever that person's wait is over, unless the coat has moved on since they saw it. The server tells the page rightly whether the wait is over. If votes are missing, the results name whoever closed the vote, or the host if the coat is too old to say.

**What people send is saved as they sent it:** an order as the host set it, a turn or an invention as it was written, and a vote for the tale that was picked. A valid vote is accepted, and the last one brings the reveal. The step that saves a turn or an invention accepts every valid one, but that each one reaches that step is only tested.

**In the attic, a cousin is offered exactly the marks that they may explain,** and is told how many more inventions they can write. They can stop at any time. They also finish by themselves once they have nothing left to write, even as the attic opens. When the last of the five stops or sends their last invention, the vote opens. That someone always has something to write as the attic opens is only tested.

**Once the vote opens, the host and the cousins get a ballot for each mark,** with all of that mark's tales as they were written.

**Each vote gives exactly one point in the standings,** to the voter if it's right and otherwise to the inventor. Each cousin has one row, with their name and the place that their points earn. The history beside the standings is only tested, and so is taking invisible characters out of names.

**A person's rack has all of their coats and no others, and each card's scores agree with its standings.** A card has scores once the vote has ended, if anyone voted, and never sooner. A cousin gets their own points, and a host who doesn't wear the coat gets none. Everyone gets the top score and all who have it, in the order that they wear the coat.

**The sum for the line above the rack is right for the coats that it's given,** both for truths and for fooling others. That it's given the same coats as the cards, and that the line shows it rightly, is only tested.

**The game's queries give away no tale or vote too soon,** and nor does the refusal of a turn, an invention or a vote. src/secrecy.stet shows that a person gets the same reply:
- before the vote, whatever the other cousins wrote, and whichever marks they explained. In the attic it shows who has finished, but not how many inventions they've written;
- during the vote, whoever told the others' tales, whichever is true, and whatever the others picked. It may show who has voted;
- when they ask for a coat that isn't theirs by its id, whether or not it exists.

A ballot names each tale by a ticket, which is 16 random bytes whether the tale is true, from a turn or from the attic. The proof about a vote's refusal supposes that no two of a mark's tickets are the same.

These proofs leave out:
- that a reply about your own coat holds nothing of another family's, such as its name, marks or invitation. That's only tested, as are the results that a finished coat's people get;
- how long a reply takes, and what its size tells someone who watches the network;
- any query or mutation that's added later, which needs a proof of its own. Even so, it can only open a tale or a vote through `access.tale` or `access.vote`. Those give a stranger nothing, and give nobody another's tale before the vote opens, or another's vote before it ends. But it can read the keys that tales are saved under, which say who told each one and so which is true.

**The page never signs anyone out without looking for unsent writing,** and if it finds any, not without a yes to a question. That it finds every unsent turn and invention, what the question says, and that it does then sign out are only tested.

**An invitation's code is at least 12 random bytes,** both when a coat is started and when a cousin is removed. Looking an invitation up takes the whole code, and fails for a stranger once the coat is handed over.

## What's only tested
- That starting, joining, ordering and leaving work when they should, and that each refusal says why.
- That those mutations, and stopping in the attic, give no secret away. Scenes are played twice with different secrets, including in a second winter, after a skipped turn and in the attic.
- That a coat's details are shown rightly, including who has finished in the attic, and the rack has the newest first.
- That a cousin's own tales and the history are right and complete, and that a ballot says which tale is theirs, which they picked and whether they may vote. Those are compared with a plain model on random games.
- That the shuffle looks fair, and that no tale, ticket or invitation reaches the log or an email.
- Races, screens that are out of date, lost replies, crashes and the emails. Each race is tried in only a few orders.
- Accounts and roles. That only staff set another person's name is checked at each save, and isn't proved.
- That no name or description reverses the words around it. The game's screens and emails are read with random mixes of directions in them.
- That a tale runs in the direction of its first letter, and turns nothing else round. The tests read the direction that the browser gives each tale and its box, and not where each word is drawn. They leave out the quote of an unsent tale.
- That a vote brings the top of the next ballot into sight, and disturbs no other. Random runs of votes are tried on four sizes of screen.
- Everything else on the page, including that only its own button sends a turn, an invention or a vote, and that the rack's scores keep up and fit a phone.

Whoever runs the server can read its disk, and nothing stops one person from taking several places with several accounts. The id of a coat or an account shows when it was made. Five accounts that fill their racks with the longest games take about 90 MB, on disk and in memory, and the number of accounts isn't limited. Scores aren't saved but counted from the votes, and the server takes about 60 ms over such a rack.

## Hebrew and Arabic
A tale runs in the direction of its first letter, as a name or a description does. That guess is wrong for a Hebrew or Arabic tale that starts with an English word, which runs from the left and so is shown out of order. It's wrong in the same way for an English tale that starts with a Hebrew word. Where the page quotes a tale that was never sent, it guesses afresh for each line, and leaves in any invisible characters that force a direction.

## Finding your way
- src/state.stet has the saved data, and the files that end in _rules say how it may change. src/access.stet says who may see and do what, and src/secrecy.stet what they may know.
- A game goes through coats, invitations, lineup, turns, attic, voting and results, in src/, and stragglers goes on without someone. Each one's .tests file plays it as several people, by the page and without it. rack_scores counts the scores for the rack's cards. open_screens.tests, next_ballot.tests, unsent_turns.tests, signing_out.tests, long_names.tests, name_direction.tests and tale_direction.tests are about the page as a whole.
- src/telling.stet has what turns and the attic share.
- site/ is the page, and site/src/coat_screen.stet picks the view for each phase. after_vote.stet there says what scrolls after a vote. share/ has what both sides use.
- package.stet limits what the server and the page can access.

The page uses Stet's look, extra/sortable, extra/data_table, drafts, and the dialog, tabs, toasts and relative_time widgets. It leaves out menus and tooltips, since each screen's few actions and hints fit in plain sight, on a phone too.

Anyone can create an account, with a code that's mailed to them, unless share/joining.stet says otherwise. Staff can invite members and disable them. Admins give roles, and can demote or disable each other.

## Putting it online
Stet's pages are experimental, and `stet doc KNOWN.pages` lists their known bugs.

For a hosting service, run `stet release --verify --target x86_64-linux-gnu` and then `stet deploy docker`, which adds a Dockerfile and out/backup. Ship everything in out/, and give it these settings. `stet doc DEPLOY BACKUPS` has the rest.
- HOST=0.0.0.0 serves other machines, and PORT is 8080 by default. HOSTS lists the names that people call it by, separated by commas, such as notes.example.com or a router's nas.lan or nas.fritz.box. The server refuses any other, apart from an address or a local name such as localhost.
- STET_BEHIND_PROXY=https says that a proxy in front of it handles TLS. With no proxy, as on a local network, set it to `none`. Passwords and cookies then travel unencrypted.
- DATA is the folder that it saves in, which has to be on a disk that lasts. After the first start, set DATA_THERE=1, so that it won't start empty if that disk is missing. Back it up with `out/backup --from FOLDER --to NEW_FOLDER`, and never with cp.
- ADMIN_EMAIL and ADMIN_PASSWORD add an admin. Use an address that's yours, since its mail can reset the password. If no admin can sign in, a new address adds another.
- SMTP is the mail relay's HOST:PORT, and SMTP_LOGIN is user:password@HOST if it needs a login. MAIL_FROM is the sender's address, and SITE_URL is where a mail's links lead.
