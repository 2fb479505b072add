# The Cousins' Coat

This is a relay story for five people, played in a browser. A coat is handed down from cousin to cousin. Each of them inherits its stains and patches, but none of their stories, and in the end they all try to spot how each mark really got there.

## How a game goes
1. **The cousins gather.** A host starts a coat, invites the cousins by a link, sets their order and hands the coat over. The host may be one of the five, or may only watch.
2. **They wear it in turn.** The wearer invents a tale for another cousin's mark, and then leaves a new mark with its true story. The coat goes once round all five in each winter, and the host chooses one to three winters.
3. **It goes to the attic,** unless the host unticked that. There all five invent more tales at once, until each has three inventions for each winter or has had enough.
4. **They vote.** Each mark's tales are shuffled, and everyone but the cousin who left it picks the one that they believe. Nobody can pick their own tale.
5. **The truth comes out** with the last vote. A right vote gives the voter a point, and a wrong one gives it to the tale's inventor. The results show who wrote and believed each tale. Your first screen, the rack, shows each finished coat's scores and adds up your points.

Nobody has to be online at the same time, since people are emailed when it's their move. If someone goes quiet, any cousin can skip their turn, or close the attic or the vote, after 24 hours. A host who only watches can do that after an hour. NOTES.md has the rules in full.

## Play one yourself
Start the server from this folder, and open http://127.0.0.1:8081 once it says to.

    stet run --watch

It saves in the folder data/, and prints its emails instead of sending them, so any address will do. To play all five cousins, give each a browser profile of their own, or sign out and in between their moves.

1. As Ann, press "Create an account". Enter ann@example.com, her name and a password of at least 8 characters, and press "Join". The server prints a code under "Your code to join". Enter that, and press "Join" again.
2. Press "Start a coat", call it "Grandpa's duffel", and press "Hang it up". Then press "Copy" beside the invitation's link.
3. As Bo, Cy, Di and Ed, in that order, open the link, create an account, and press "Join the cousins".
4. As Ann, press "Start the first winter", and then "Hand it over".
5. Take these turns. Each ends with "Hand it down to" the next cousin, and Ed's with "Take it to the attic".

   | Cousin | Mark to explain | Invent how it got there | What will the others see? | How it really got there |
   |-|-|-|-|-|
   | Ann | | | A purple blot | I fell in the brambles. |
   | Bo | 1 | A pie exploded. | Muddy paw prints | The dog wanted to play. |
   | Cy | 2 | A fox slept on it. | A sooty streak | I poked the bonfire. |
   | Di | 3 | I hid in the chimney. | A green smear | I rolled down a hill. |
   | Ed | 4 | A frog jumped in. | A sticky spot | I saved a toffee for later. |

6. In the attic, Ann picks mark 5, writes "A bee mistook it for a hive.", and presses "Send this invention". Then each of the five presses "That's all from me", and "Finish".
7. Each cousin votes on four marks, by ticking a tale and pressing "That's the true story". Let Bo and Cy believe in the bee, and Di in the pie, and have all the other votes be right.

The results then say "Ann keeps the coat!", with these scores.

| # | Cousin | Truths | Fooled others | Points |
|-|-|-|-|-|
| 1 | Ann | 4 | 2 | 6 |
| 2 | Bo | 3 | 1 | 4 |
| 2 | Ed | 4 | 0 | 4 |
| 4 | Cy | 3 | 0 | 3 |
| 4 | Di | 3 | 0 | 3 |

## Limits
### For a family
- **Sizes.** A person's name has up to 100 characters, a coat's name up to 60, a mark's description up to 80, and a tale up to 600. A rack holds 500 coats. A finished coat stays for good, so someone who has 500 of those can't start or join another.
- **The invitation is passed round on trust.** One person can take several places with several accounts. Someone who hosts from one account and wears the coat from another gets the shorter wait.
- **Names can't be changed, and needn't differ.** Two cousins with one name can't be told apart.
- **A name can be invisible.** A person's name, a coat's name or a description that has only a character that forces a direction, such as U+202E, is accepted and shown as nothing.
- **An invention can copy the truth word for word.** The ballot then lists both, and whoever picks the copy counts as fooled.
- **Some votes are free points,** because a mark that nobody explained has only its true story. Without the attic that's always so for the last mark, whose maker can't vote on it.
- **Nobody is emailed before the hand-over.** The host isn't told that the fifth cousin has joined, and a cousin isn't told that they were removed or that the coat was thrown away.
- **A cousin whose email is refused isn't told of their turn,** and the host isn't told of that. They can be skipped all the same.
- **Resetting a password loses the invitation.** Someone who follows the link and then resets their password ends at their rack, and has to open the link again.
- **A coat can be handed to a cousin whose account is disabled.** The host sees no sign of that, and each of that cousin's turns has to be waited out.
- **A session ends 30 days after signing in,** which may erase a half-written turn or invention without asking.
- **In high contrast, a turn doesn't show which kind and color are ticked.** With forced colors, as on Windows, only the pictures of the mark show that.
- **The direction of Hebrew and Arabic is a guess.** A tale, a name or a description runs in the direction of its first letter. So a Hebrew or Arabic tale that starts with an English word is shown out of order, and so is an English one that starts with a Hebrew word. Where the page quotes a tale that was never sent, it guesses afresh for each line, and leaves in any invisible characters that force a direction.

### For whoever runs the server
- **You can read every tale and vote,** since they're on the server's disk. The id of a coat or an account also shows when it was made.
- **Anyone can create an account,** unless share/joining.stet says otherwise, and their number isn't limited. So a script can fill the server. Five accounts that fill their racks with the longest games take about 90 MB, on disk and in memory.
- **A full rack is slow.** Scores aren't saved but counted from the votes. The server takes 20 to 60 ms over such a rack, and the page about 4 seconds.
- **Any admin can demote or disable any other.**
- **Damaged data isn't repaired.** The server refuses to start if its file is empty or corrupt. If the file is cut short, it starts with what's left, and says so in its log.
- **Some things haven't been tried.** Those are `stet release`, backups, a TLS proxy, a real screen reader, and any browser but Chromium. Stet's pages are also still experimental.

## What's proved
These hold for every input. They're about what the server saves and sends, apart from the last two. What they leave out is in "Where the proofs stop" and "What's only tested".

**Every change keeps the game's rules,** which are checked again at each save.
- A worn coat has five different cousins. Nobody is given a place by someone else, or more than 500 coats.
- Only the host sets the order, changes the coat's details or hands it over. From then on its cousins and their order never change, and it only goes forward, a step at a time.
- Whether a coat has an attic never changes. If it has one, it goes there after its last turn, unless it has no marks.
- Outside the attic, only the wearer writes. A turn is one mark with its true story, and one invention about another cousin's mark, unless they have none left to explain.
- In the attic, only a cousin who hasn't finished writes, in their own name, about another cousin's mark that they haven't explained. No invention there takes them past three for each winter, counting those from their turns. Nobody is marked as finished unless they said so or have nothing left to write, and that's final.
- Only the five cousins vote, while the vote is open, and once on each mark. Nobody votes on their own mark or picks their own tale.
- No mark, tale or vote is changed or taken back.
- Only the coat's people skip a turn, or close the attic or the vote, and only after waiting 24 hours, or an hour for a host who doesn't wear it. The wait starts afresh with each turn, the attic and the vote, and at no other time. A vote that's closed early records who closed it, for good.

**The game can always go on.**
- A skip or a close is accepted once that person's wait is over, unless the coat has moved on since they saw it. The server says rightly whether the wait is over.
- An order, a turn, an invention or a vote is saved as it was sent. A valid vote is accepted, and the last one brings the reveal.
- In the attic, a cousin is offered exactly the marks that they may explain, and is told how many more they can write. They can stop at any time, and finish by themselves once they have nothing left to write. The vote opens when the last of them stops or sends their last invention.
- The host and the cousins then get a ballot for each mark, with all of its tales as they were written.

**The scores are right.**
- Each vote gives exactly one point in the standings, to the voter if it's right and otherwise to the inventor. Each cousin has one row, with their name and the place that their points earn. If votes are missing, the results name whoever closed the vote, or the host if the coat is too old to say.
- A rack has all of its owner's coats and no others. A card has scores once the vote has ended, if anyone voted, and never sooner. They agree with the standings.

**The game's queries give away no tale or vote too soon,** and nor does the refusal of a turn, an invention or a vote.
- Before the vote, a person gets the same reply whatever the other cousins wrote, and whichever marks they explained. In the attic it shows who has finished, but not how much they wrote.
- During the vote, they get the same reply whoever told the others' tales, whichever is true, and whatever the others picked. It may show who has voted. A ballot names each tale by a ticket, which is 16 random bytes for every kind of tale.
- Someone who asks for a coat that isn't theirs gets the same reply whether or not it exists.
- An invitation's code is at least 12 random bytes. Looking one up takes the whole code, and fails for a stranger once the coat is handed over.

**The page's sum for the line above the rack is right** for the coats that it's given.

**The page never signs anyone out without looking for unsent writing,** and if it finds any, not without a yes to a question.

### Where the proofs stop
They trust Stet's store, sign-in and random numbers, and suppose that no two of a mark's tickets are the same.
- They don't cover a call that panics, or data that another release saved.
- They don't cover how long a reply takes, or what its size tells someone who watches the network.
- A query or a mutation that's added later needs its own proof that it keeps the secrets. It can open a tale or a vote only through `access.tale` or `access.vote`, which give a stranger nothing, and nobody another's too soon. But it can read the keys that tales are saved under, which say who told each one, and so which is true.

## What's only tested
- **Playing.** Starting, joining, ordering and leaving work when they should, and each refusal says why. Every valid turn or invention reaches the step that saves it, which is proved to accept it. Someone always has something to write as the attic opens.
- **What people are shown.** A coat's details are right, including who has finished in the attic, and the rack has the newest first. A cousin's own tales, the history, and what a ballot says is theirs, picked or still open are compared with a plain model on random games.
- **The other secrets.** A reply about your own coat holds nothing of another family's, and nor do its results. The other mutations give no secret away, for which scenes are played twice with different secrets. The shuffle looks fair, and no tale, ticket or invitation reaches the log or an email.
- **Things going wrong.** The tests try races, screens that are out of date, lost replies, crashes and the emails. Each race is tried in only a few orders.
- **Accounts and roles.** That only staff set another person's name is also checked at each save.
- **Direction.** Invisible characters are taken out of names, and no name, description or tale reverses the words around it. The tests try random mixes of directions. They read the direction that the browser gives each tale, and not where each word is drawn, and they leave out the quote of an unsent tale.
- **Everything else on the page.** The line above the rack is given the same coats as the cards, and shows their sum. Signing out finds all unsent writing, asks rightly, and then does sign out. Only its own button sends a turn, an invention or a vote. A vote brings the top of the next ballot into sight, on four sizes of screen, and the rack keeps up and fits a phone.

## Working on it
    stet test      # runs the tests, which need Node 22.15 or later, and Chromium
    stet prove     # proves the claims
    stet accept    # records the saved types, after they change

The server is in src/.
- state.stet has the saved data, whose rows are in coat.stet and tale.stet. The files that end in _rules say how it may change.
- access.stet says who may see and do what, and secrecy.stet proves what they can't know.
- A game goes through coats, invitations, lineup, turns, attic, voting and results. telling has what turns and the attic share, stragglers goes on without someone, progress takes each step and sends its emails, and rack_scores counts a card's scores.
- account, account_mail, reset, people and roles are about accounts. main, routes and mail_settings set the server up.

The tests are beside the code, and most play a game as several people, by the page or without it. family.tests sets up a game at any stage, whole_games.tests has the plain model, and example_game.tests plays the example above. The other .tests files that have no .stet file of their own are about the page as a whole.

The page is in site/src/, and share/ has what both sides use. package.stet limits what each can access.
- app.stet lists the screens, and layout.stet goes around them.
- coat_screen.stet picks the view for each phase, and after_vote.stet says what comes up after a vote.
- stage.stet, tale_fields.stet, form_parts.stet, names.stet and wording.stet have the parts that several views share, and signing_out.stet asks before it erases unsent writing.

The page uses Stet's look, extra/sortable, extra/data_table, drafts, and the dialog, tabs, toasts and relative_time widgets. It leaves out menus and tooltips, since each screen's few actions and hints fit in plain sight, on a phone too.

## Putting it online
People create their own accounts, with a code that's mailed to them. Staff can also invite members and disable them, and admins give roles.

For a hosting service, run `stet release --verify --target x86_64-linux-gnu` and then `stet deploy docker`, which adds a Dockerfile and out/backup. Ship everything in out/, and give it these settings.
- HOST=0.0.0.0 serves other machines, and PORT is 8080 by default. HOSTS lists the names that people call it by, separated by commas, such as coat.example.com or a router's nas.lan or nas.fritz.box. The server refuses any other, apart from an address or a local name such as localhost.
- STET_BEHIND_PROXY=https says that a proxy in front of it handles TLS. With no proxy, as on a local network, set it to `none`. Passwords and cookies then travel unencrypted.
- DATA is the folder that it saves in, which has to be on a disk that lasts. After the first start, set DATA_THERE=1, so that it won't start empty if that disk is missing. Back it up with `out/backup --from FOLDER --to NEW_FOLDER`, and never with cp.
- ADMIN_EMAIL and ADMIN_PASSWORD add an admin. Use an address that's yours, since its mail can reset the password. If no admin can sign in, a new address adds another.
- SMTP is the mail relay's HOST:PORT, and SMTP_LOGIN is user:password@HOST if it needs a login. MAIL_FROM is the sender's address, and SITE_URL is where a mail's links lead.
