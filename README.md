# Which San Isidro

A remittance company's directory of Philippine places, which tells apart towns and villages that share a name. A clerk types what the sender said and sees every match, even after lead-ins such as "Purok 3" or "taga". The app suggests the question whose worst answer leaves the fewest places, and shows the payout office once exactly one remains. Clerks propose new places and corrections, and an editor approves them. An editor can also download places, edit them in a spreadsheet and bring the file back. NOTES.md has the rules.

These limits can still give a sender another place's office with no caution, and REVIEWS.md lists others:
- Typing a middle initial that the record lacks misses it. "Jose Rizal" finds Jose P. Rizal, but "Jose P. Rizal" doesn't find Jose Rizal.
- "Quezon City" is never the province, but it fits a town called Quezon, since towns are often recorded without "City". A city is only known by that word, so a sender who calls it "Quezon" is taken to mean the province.
- A place that an earlier import saved in Quezon province, for "Quezon City", stays there until it's corrected. Download that province to check it, and likewise Isabela and Cotabato.
- Only a whole word from I to XX is read as a number. So "Poblacion 2" misses Poblacion Dos and PoblacionII, and "Zone 1-A" misses Zone I-A, whose I is joined by a hyphen. An initial is read as one too, so "Barangay 5" finds Pio V. Corpuz, and "JV Luna" misses J. V. Luna.
- A lead-in's number is in digits, so "Zone I Poblacion" doesn't list a plain Poblacion, though "Zone 1 Poblacion" does.
- A lead-in is never checked against the record, and brings no caution before a village's full name. So if Zone 2 Poblacion is missing from the directory, typing it may give the office of a village called Poblacion.
- A slip that's closer to another name is taken for that one, and one that spells another name finds it. While a name is being typed, only whole names are suggested, so picking Santa Cruz Sur after "Santa Cru" leaves out Santa Cruz Norte.
- Taking a suggested name drops the rest of the address, and any caution that it would have brought.

A spreadsheet may turn a name such as "May 1" into a date. That comes back as an edit, which the preview shows like any other.

## Trying it
It's written in Stet. Its tests and `stet run` need Node 22.15 or later.

    ADMIN_EMAIL=you@example.com ADMIN_PASSWORD='a long password' stet run --watch

Open http://127.0.0.1:8081, sign in with those, press **Load a sample**, and search for San Isidro. The sample can only be loaded while there are no places or offices. Its offices are made up and places can't be deleted, so remove the folder data/ before you enter real ones. Invite clerks and editors under **People**. Until mail is set up, each invitation's link is printed. An admin can demote or disable any other admin.

    stet prove --thorough
    stet test --thorough --scripts

## What's proved
The numbers are those of the rules in NOTES.md.

**Of a lookup,** for any saved places and any answers that the server is sent:
- It lists each place that's in lookups and whose name, nickname or old name has the typed words in a row, with or without its middle initials, unless an answer rules it out. Every place that it lists has the name that was searched for, or one after its lead-ins, and is there once (1).
- An answer rules a place out when, and only when, the place has that detail on record and it differs. A blank never does, and nor does "Doesn't know", or a city that's given as the province (20). So if the sender's name for it is on its record, and each answer is too or meets a blank, their place is never lost, and no other is given (2). A true answer that isn't on record, such as a second landmark or a full name without its initials, can still rule it out.
- Whatever the text after any number of lead-ins lists by itself is listed with them too, given the same answers, and no other place is then given (19). That's the text from its first word, and punctuation before that is only tested.
- The suggested question is the one whose worst answer leaves the fewest places, of those not yet asked. That number is exact for each question that's offered, blanks included (3).
- It gives an office when, and only when, exactly one place remains and the office on its record is open. It never gives any other office (4).
- No waiting change makes a difference to the places that it lists, or to the office that it gives (4).

Reading what people type is only tested, so a misreading can still lose the sender's place. That covers:
- which spellings count as the same, such as "Bo." and "Barrio", or "II" and "2";
- what's a city, though it's proved that nothing that's read as one names a province;
- what's a lead-in, and where it ends;
- where the name ends in "San Isidro, Leyte", though it's proved that a place with all of those words is listed;
- which answer the page sends for what a clerk typed, and which province a file's cell names.

**Of everything that's saved,** even by code that's added later:
- A place changes only when an editor approves a change to it. The approval records just what the place was and what it became (5, 6).
- An approval adds the place that was proposed, or changes just the details that the correction's author changed, except that a town loses its town. A nickname that they added is there, one that they removed is gone unless someone has since respelled it, and the rest are left alone (11).
- A place is never deleted, and keeps each name and old name that it has had (7).
- A proposal is saved in its author's name, and is never rewritten or deleted (8).
- A change is decided once. Only an editor approves or declines it, in their own name, and only its author withdraws it (8, 9).
- Only an editor adds or changes an office, and none is deleted (12).
- No town is saved with a town of its own (13). One that an earlier release saved keeps it until its next correction.
- No place is newly given an office that's closed (15).
- Only an editor sets someone else's name.

That a proposal holds what was typed in its form is only tested.

**Of duplicates** (14): no approval, import or file of corrections leaves two places newly listed under one name, kind, town and province, unless their landmarks differ. This leaves out places with a blank town or province, and pairs that an earlier release saved. The check for duplicates only objects if a listed place of the same kind, town and province has had the name. That other places do get in, such as one with a different landmark, is only tested.

**Of approving** (10): a waiting change is approved only if its place is still as the editor's page says that they saw it. If it is, the change is only refused as a duplicate, or for naming an office that isn't open and isn't already its place's. One that's refused goes on waiting. The differences that the editor is sent are between the place as it is and as approving would leave it. That none is left out is only tested. The compiler checks that nothing else makes an approval, apart from an editor's own change, an import and a file of corrections.

**Of a file of corrections,** which also keeps the rules above for everything that's saved (18):
- A file only corrects a place whose row has an edited cell, and changes only the edited details. The exceptions are that a town loses its town, and that a place's old names gain the name that it had, and lose the one that it has. An unedited row changes nothing, never clashes, and isn't refused for its details, whatever has happened since (16).
- Unless its row is ticked, a correction overwrites nothing that has changed since the download, apart from a town's town.
- Confirming works the corrections out again. It only goes ahead if the file has no mistake, and their fingerprint (a hash of them) is the one that the page sent from its preview. Making them changes those places just as worked out, and no other place or waiting change (17).

Reading the file, which place a ref stands for, and which cells were edited are only tested. So are which rows are mistakes, that a file with none goes ahead, that an edited cell takes effect, that the preview shows every correction, and that different corrections have different fingerprints.

**Of why a change was declined:** it's saved as its author's, and makes no difference to how any change is shown to another clerk. The compiler checks that nothing else reads it.

These proofs are about calls that return, and take Stet's store and accounts on trust.

## What's checked as it runs
That a place's office exists (12) is checked on every write, and isn't proved. Confirming a file checks again, as it writes, that each place is there once and hasn't changed, that its office is open, and that it's no duplicate. The proofs about files rest on those checks.

## What's only tested
Everything on the page, and on the server: spellings, how ties are settled, which other questions are offered, the counts beside each answer, the details that are shown for a place, the cautions (including those for waiting corrections and for a purok or zone), the words after a name (including "City" and "City of"), that a lead-in isn't offered as an answer, which one is quoted, duplicates that have a blank, reading an import and its rows to check, downloads, suggestions (including that what's offered for a misspelling hides no place, 21), the directory's filters, inviting and disabling people, keeping visitors out, and keeping email addresses from clerks.

src/model_check.tests compares the server with a plain model, over generated days of proposals, approvals, closed offices, crashes, lookups and files of corrections. Other tests have several people acting at once, lost replies, and a crash during an approval or a confirmation. test/whole_country.py runs the built server with 42,000 places. There, a lookup with 3,000 matches took about 50 ms, or 130 ms after 39 lead-ins, and the server about 120 MB. A file that corrects 2,000 places took under 0.1 s to preview or confirm, and the largest, with 33,000, about 2 s.

## Where things are
| | |
|-|-|
| src/narrowing.stet | Which places remain, and what to ask. Start here |
| src/lead_ins.stet, src/matching.stet, src/remarks.stet, src/lookup.stet | From what was said to an answer |
| src/suggestions.stet | The names that are offered while typing, and for a misspelling |
| src/lookup_proofs.stet | A lookup's lemmas, and the proof that lead-ins lose no place |
| src/waiting_proof.stet | The proof that a waiting change doesn't alter an answer |
| src/on_record.stet | What the claims mean by "on record", "rules out" and "twins" |
| src/state.stet, src/records.stet, src/row_rules.stet | What's saved, and the rules for every write |
| src/proposals.stet, src/review.stet, src/approvals.stet, src/merging.stet | From a proposal to a changed place |
| src/spreadsheet.stet, src/downloaded.stet, src/corrections_file.stet, src/planning.stet | From a download to the corrections that it comes back with |
| src/file_rules.stet | What the claims about those corrections mean |
| src/access.stet, src/privacy.stet | Who may do what, and the proof that a reason is private |
| share/ | What both sides use, such as spellings and the provinces |
| site/ | The page, which starts in site/src/app.stet |

The page uses Stet's look, data tables, comboboxes, dialogs, drafts, tabs and toasts. It leaves extra/diff_view, which compares documents and code, where a change here is a few named fields. It also leaves widgets/shortcuts, since the focus is always in a field during a lookup, and uploads, since an import or a file of corrections is one small file in a form.

After changing a saved type, run `stet accept`. `stet release` writes a release to out/.

## Putting it online
Stet's pages are experimental.

For a hosting service, run `stet release --verify --target x86_64-linux-gnu` and then `stet deploy docker`, which adds a Dockerfile and out/backup. Ship everything in out/, and give it these settings. `stet doc DEPLOY BACKUPS` has the rest.
- HOST=0.0.0.0 serves other machines, and PORT is 8080 by default. HOSTS lists the names that people call it by, separated by commas, such as notes.example.com or a router's nas.lan or nas.fritz.box. The server refuses any other, apart from an address or a local name such as localhost.
- STET_BEHIND_PROXY=https says that a proxy in front of it handles TLS. With no proxy, as on a local network, set it to `none`. Passwords and cookies then travel unencrypted.
- DATA is the folder that it saves in, which has to be on a disk that lasts. After the first start, set DATA_THERE=1, so that it won't start empty if that disk is missing. Back it up with `out/backup --from FOLDER --to NEW_FOLDER`, and never with cp.
- ADMIN_EMAIL and ADMIN_PASSWORD add an admin. Use an address that's yours, since its mail can reset the password. If no admin can sign in, a new address adds another.
- SMTP is the mail relay's HOST:PORT, and SMTP_LOGIN is user:password@HOST if it needs a login. MAIL_FROM is the sender's address, and SITE_URL is where a mail's links lead.
