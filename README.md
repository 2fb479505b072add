# The Cousins' Coat

A relay story for five. A host invites the cousins by a link, and sets the order in which they wear a coat. Each inherits only its stains and patches, invents a tale for one of them, and leaves a new mark with its true story. When the coat is outgrown, the tales are shuffled, and everyone tries to pick the true ones. NOTES.md has the rules in full.

    stet run --watch    # serves it at http://127.0.0.1:8081, and prints its emails, including your code to join
    stet test           # runs the tests, which need Node 22.15 or later, and Chromium
    stet prove          # proves the claims
    stet accept         # records the saved types, after they change

To try it alone, create five accounts, each in its own browser profile.

## What's proved
These hold for every mutation, and are checked again at each save:
- Only the host sets the order or hands the coat over. After that its cousins and their order never change, and it only goes forward, a step at a time.
- Only the cousin who has the coat writes. A turn is one mark with its true story, and at most one invention, which is about another cousin's mark. The invention is required whenever a mark is found for them to explain. Finding those marks is only tested.
- Only the five cousins vote, while the vote is open, and once on each mark. Nobody votes on their own mark or picks their own tale.
- No mark, tale or vote is changed or taken back.
- A turn only ends without a mark if the host ends it, after an hour. The same goes for a vote that's found to be incomplete. Counting whether it's complete is only tested.

Two more things are proved of the functions that decide them:
- Saved tales and votes are private, and a query can only open one through `access.tale` or `access.vote`. Those give a stranger nothing, and give nobody another's tale before the vote opens, or another's vote before it ends.
- `scoring.tally` gives exactly one point for each vote, to the voter if it's right and otherwise to the inventor. Fetching the votes, ranking the scores and showing them are only tested.

That a worn coat has five different cousins is checked whenever one is saved.

## What's only tested
- That a valid turn or vote is accepted, and that each refusal says why.
- That nobody can tell which mark a cousin explained, and that a ballot is shuffled and doesn't say who wrote the others' tales.
- That strangers can't see a coat or its marks, and how invitations work.
- Races, screens that are out of date, lost replies, crashes and the emails.
- Everything on the page.

Whoever runs the server can read its disk, and nothing stops one person from taking several places with several accounts.

## Finding your way
- src/state.stet has the saved data, and the files that end in _rules say how it may change. src/access.stet says who may see and do what.
- A game goes through coats, invitations, lineup, turns, voting and results, in src/. Each one's .tests file plays it as several people, by the page and without it.
- site/ is the page, and site/src/coat_screen.stet picks the view for each phase. share/ has what both sides use.
- package.stet limits what the server and the page can access.

The page uses Stet's look, extra/sortable, extra/data_table, and the dialog, tabs, toasts and relative_time widgets. It leaves out menus and tooltips, since each screen's few actions and hints fit in plain sight, on a phone too.

Anyone can create an account, with a code that's mailed to them, unless share/joining.stet says otherwise. Staff can invite members and disable them. Admins give roles, and can demote or disable each other.

## Putting it online
Stet's pages are experimental, and `stet doc KNOWN.pages` lists their known bugs.

For a hosting service, run `stet release --verify --target x86_64-linux-gnu` and then `stet deploy docker`, which adds a Dockerfile and out/backup. Ship everything in out/, and give it these settings. `stet doc DEPLOY BACKUPS` has the rest.
- HOST=0.0.0.0 serves other machines, and PORT is 8080 by default. HOSTS lists the names that people call it by, separated by commas, such as notes.example.com or a router's nas.lan or nas.fritz.box. The server refuses any other, apart from an address or a local name such as localhost.
- STET_BEHIND_PROXY=https says that a proxy in front of it handles TLS. With no proxy, as on a local network, set it to `none`. Passwords and cookies then travel unencrypted.
- DATA is the folder that it saves in, which has to be on a disk that lasts. After the first start, set DATA_THERE=1, so that it won't start empty if that disk is missing. Back it up with `out/backup --from FOLDER --to NEW_FOLDER`, and never with cp.
- ADMIN_EMAIL and ADMIN_PASSWORD add an admin. Use an address that's yours, since its mail can reset the password. If no admin can sign in, a new address adds another.
- SMTP is the mail relay's HOST:PORT, and SMTP_LOGIN is user:password@HOST if it needs a login. MAIL_FROM is the sender's address, and SITE_URL is where a mail's links lead.
