# Which San Isidro

A remittance company's directory of Philippine places, which tells apart towns and villages that share a name. A clerk types what the sender said and sees every match. The app suggests the question whose worst answer leaves the fewest places, and shows the payout office once exactly one remains. Clerks propose new places and corrections, and an editor approves them. NOTES.md has the rules.

## Trying it
It's written in Stet. Its tests and `stet run` need Node 22.15 or later.

    ADMIN_EMAIL=you@example.com ADMIN_PASSWORD='a long password' stet run --watch

Open http://127.0.0.1:8081, sign in with those, press **Load a sample**, and search for San Isidro. The sample's offices are made up and places can't be deleted, so remove the folder data/ before you enter real ones. Invite clerks and editors under **People**. Until mail is set up, each invitation's link is printed. An admin can demote or disable any other admin.

    stet prove --thorough
    stet test --thorough --scripts

## What's proved
Of the server's code, for every input:
- A lookup has an answer when, and only when, it lists exactly one place. Any office that it gives is the one on that place's record, and is open.
- An answer rules a place out only if the place has that detail and it differs. A blank province, landmark, list of nicknames or village's town counts as not having it.
- Of the questions that are still open, none has a smaller worst case than the one that's suggested, and that worst case is exact, blanks included.
- A correction changes just the details that its author changed, and removes no nickname that they didn't remove.

The last three are about the functions that narrow, ask and merge. Finding the matches, comparing spellings, and passing those functions the right values are only tested.

Of every mutation, including any that's added later:
- A place changes only when an editor approves a change to it, and it becomes just what that approval records.
- A place is never deleted, and keeps every name that it has had. That a search then finds those names is only tested.
- A proposal is saved in its author's name, and is never rewritten or deleted.
- A change is decided once. Only an editor approves or declines it, in their own name, and only its author withdraws it.
- Only an editor adds or changes an office, and none is deleted.

Why a change was declined can only be read through one function, which gives it to nobody but editors and the row's owner. That its owner is the change's author is only tested.

These proofs take Stet's store and accounts on trust. That a place's office exists is checked on every write.

## What's only tested
Everything on the page, and on the server: matching names, the warnings, refusing duplicates and stale approvals, importing, the directory's filters, and keeping visitors out. The tests include several people acting at once, lost replies, and a crash during an approval. test/whole_country.py runs the built server with 42,000 places. There, a lookup with 3,000 matches took about 50 ms, and the server about 120 MB.

## Where things are
| | |
|-|-|
| src/narrowing.stet | Which places remain, and what to ask. Start here |
| src/matching.stet, src/lookup.stet | From what was said to an answer |
| src/state.stet, src/records.stet, src/row_rules.stet | What's saved, and the rules for every write |
| src/proposals.stet, src/review.stet, src/merging.stet | From a proposal to a changed place |
| src/access.stet | Who may do what |
| share/ | What both sides use, such as spellings and the provinces |
| site/ | The page, which starts in site/src/app.stet |

The page uses Stet's look, data tables, comboboxes, dialogs, tabs and toasts. It leaves extra/diff_view, which compares documents and code, where a change here is a few named fields. It also leaves widgets/shortcuts, since the focus is always in a field during a lookup, and uploads, since an import is one small file in a form.

After changing a saved type, run `stet accept`. `stet release` writes a release to out/.

## Putting it online
Stet's pages are experimental.

For a hosting service, run `stet release --verify --target x86_64-linux-gnu` and then `stet deploy docker`, which adds a Dockerfile and out/backup. Ship everything in out/, and give it these settings. `stet doc DEPLOY BACKUPS` has the rest.
- HOST=0.0.0.0 serves other machines, and PORT is 8080 by default. HOSTS lists the names that people call it by, separated by commas, such as notes.example.com or a router's nas.lan or nas.fritz.box. The server refuses any other, apart from an address or a local name such as localhost.
- STET_BEHIND_PROXY=https says that a proxy in front of it handles TLS. With no proxy, as on a local network, set it to `none`. Passwords and cookies then travel unencrypted.
- DATA is the folder that it saves in, which has to be on a disk that lasts. After the first start, set DATA_THERE=1, so that it won't start empty if that disk is missing. Back it up with `out/backup --from FOLDER --to NEW_FOLDER`, and never with cp.
- ADMIN_EMAIL and ADMIN_PASSWORD add an admin. Use an address that's yours, since its mail can reset the password. If no admin can sign in, a new address adds another.
- SMTP is the mail relay's HOST:PORT, and SMTP_LOGIN is user:password@HOST if it needs a login. MAIL_FROM is the sender's address, and SITE_URL is where a mail's links lead.
