# Which San Isidro

This is a remittance company's directory of Philippine places. A sender often gives only a village's name, which many places may share. The app helps a clerk to work out which one they mean, and so which office should pay the money out.

The clerk types what the sender said, and sees every match. The app suggests the question whose worst answer leaves the fewest places, and shows the payout office once exactly one place remains. Clerks also propose new places and corrections, which an editor approves. An editor can import places from a file, or download them, correct them in a spreadsheet and bring that file back.

SPEC.md is the owner's brief, and NOTES.md has the rules.

## Running it
It's written in Stet, and needs Node 22.15 or later to run or to test. Start it with an address and a password for its first admin:

    ADMIN_EMAIL=you@example.com ADMIN_PASSWORD='a long password' stet run --watch

Open http://127.0.0.1:8081, and sign in with those. You can invite clerks and editors under **People**. Until mail is set up, the server prints each invitation's link. An admin can demote or disable any other admin.

## Looking a place up
1. Press **Load a sample**, and then **Load it**. That adds 51 places, and can only be done while there are no places or offices.
2. Type `Brgy. San Isidro`, and press **Search**. The page lists 22 places, and asks "Which province is it in?"
3. Press **Leyte**. Five places remain, and it asks "What landmark is it near?"
4. Press **Rice mill**. Only the San Isidro in Palo, Leyte remains, and its payout office is **Tacloban**. A caution asks you to read the landmark back to the sender.

The sample's offices are made up, and places can't be deleted. So stop the server and remove the folder data/ before you enter real ones.

## What's proved
These two commands check the proofs and run the tests:

    stet prove --thorough
    stet test --thorough --scripts

The numbers below are those of the rules in NOTES.md. The proofs are about calls that return, and take Stet's store and accounts on trust. They start once a text or a file has been read, so a misreading can still lose the sender's place.

**A lookup** keeps these rules for any saved places, and any answers that the server is sent:
- It lists each place that's in lookups and whose name, nickname or old name has the typed words in a row, with or without its middle initials, unless an answer rules it out. Every place that it lists has the name that was searched for, or one after its lead-ins, and is there once (1).
- An answer rules a place out when, and only when, the place has that detail on record and it differs. A blank never does, and nor does "Doesn't know". So if the sender's name for it is on its record, and each answer is too or meets a blank, their place is never lost, and no other is given (2).
- The suggested question is the one whose worst answer leaves the fewest places, of those not yet asked. That number is exact for each question that's offered, blanks included (3).
- It gives an office when, and only when, exactly one place remains and the office on its record is open. It never gives any other office (4).
- No waiting change makes a difference to the places that it lists, or to the office that it gives (4).
- If a text lists a place, it also does after any number of lead-ins, such as "Purok 3" or "taga", given the same answers. No other place is then given (19).
- Nothing that's read as a city names a province, and a city that's given as the province rules nothing out (20).

**Everything that's saved** keeps these rules, even if it's saved by code that's added later:
- A place changes only when an editor approves a change to it. The approval records just what the place was and what it became (5, 6).
- A place is never deleted, and keeps each name and old name that it has had (7).
- A proposal is saved in its author's name, and is never rewritten or deleted (8).
- A change is decided once. Only an editor approves or declines it, in their own name, and only its author withdraws it (8, 9).
- An approval adds the place that was proposed, or changes just the details that the correction's author changed, except that a town loses its town. A nickname that they added is there, one that they removed is gone unless someone has since respelled it, and the rest are left alone (11).
- Only an editor adds or changes an office, and none is deleted (12).
- No town is saved with a town of its own (13). One that an earlier release saved keeps it until its next correction.
- No place is newly given an office that's closed (15).
- Only an editor sets someone else's name.

**A waiting change** is approved only if its place is still as the editor's page says that they saw it (10). If it is, the change is only refused as a duplicate, or for naming an office that isn't open and isn't already its place's. One that's refused goes on waiting. The differences that the editor is sent are between the place as it is and as approving would leave it. The compiler checks that nothing else makes an approval, apart from an editor's own change, an import and a file of corrections.

**No approval, import or file of corrections** leaves two places newly listed under one name, kind, town and province, unless their landmarks differ (14). This leaves out places with a blank town or province, and pairs that an earlier release saved. The check for duplicates only objects if a listed place of the same kind, town and province has had the name.

**A file of corrections** keeps the rules for everything that's saved (18), and these too:
- It only corrects a place whose row has an edited cell, and changes only the edited details. The exceptions are that a town loses its town, and that a place's old names gain the name that it had, and lose the one that it has. An unedited row changes nothing, never clashes, and isn't refused for its details, whatever has happened since (16).
- Unless its row is ticked, a correction overwrites nothing that has changed since the download, apart from a town's town.
- Confirming works the corrections out again. It only goes ahead if the file has no mistake, and their fingerprint (a hash of them) is the one that the page sent from its preview. Making them changes those places just as worked out, and no other place or waiting change (17).

**The reason that a change was declined** is saved as its author's, and makes no difference to how any change is shown to another clerk. The compiler checks that nothing else reads it.

Some things are checked as the program runs, and aren't proved. Every write checks that a place's office exists (12). Confirming a file checks again, as it writes, that each place is there once and hasn't changed, that its office is open, and that it's no duplicate. The proofs about files rest on those checks.

## What's only tested
- **Everything on the page** is only tested, including which answer it sends for what a clerk typed, and that a proposal holds what was typed in its form.
- **So is reading what's typed.** That covers which spellings count as the same, what's a city, what's a lead-in and where it ends, any punctuation between that and the name, and where the name ends in "San Isidro, Leyte".
- **So is the rest of a lookup.** That covers the cautions, the words after a name, how ties are settled, which other questions are offered, the counts beside each answer and the details that are shown. It also covers which lead-in is quoted, that none is offered as an answer, and the suggested names, including that what's offered for a misspelling hides no place (21).
- **So are some parts of a change.** Those are that the editor is shown every difference, that a duplicate is refused if it has a blank or another place's old name, and that a place which is no duplicate does get in.
- **So is reading and writing files.** That covers downloads, an import and its rows to check, what each cell means, which place a ref stands for, which cells were edited, and which rows are mistakes. It also covers that a file with no mistake goes ahead, that an edited cell takes effect, that the preview shows every correction, and that different corrections have different fingerprints.
- **So are the directory's filters, and accounts.** That covers inviting and disabling people, keeping visitors out, and keeping email addresses from clerks.

src/model_check.tests compares the server with a plain model, over generated days of proposals, approvals, closed offices, crashes, lookups and files of corrections. Other tests have several people acting at once, lost replies, and a crash during an approval or a confirmation.

test/whole_country.py runs the built server with 42,000 places. There, a lookup with 3,000 matches took about 30 ms, or 130 ms after 39 lead-ins, and the server used about 120 MB. A file that corrects 2,000 places took under 0.1 s to preview or confirm, and the largest, with 33,000, took about 2 s.

## Limits
Each of these can still give a sender another place's office, with no caution.

**A name may be written in a way that the app doesn't know.**
- "Jose Rizal" finds Jose P. Rizal, but "Jose P. Rizal" doesn't find Jose Rizal. "Maria Cristina" misses Ma. Cristina, and "Barangay 1" misses Brgy1.
- Only a whole word from I to XX is read as a number. So "Poblacion 2" misses Poblacion Dos and PoblacionII, and "Zone 1-A" misses Zone I-A. "Barangay 5" finds Pio V. Corpuz, "JV Luna" misses J. V. Luna, and "Barangay 11" finds Barangay 1-1.
- A lead-in's number is in digits, so "Zone I Poblacion" doesn't list a plain Poblacion. A lead-in is never checked against the record either, so if Zone 2 Poblacion is missing, typing it may give the office of a village called Poblacion.
- A slip that's closer to another name is taken for that one, and one that spells another name finds it. Only whole names are suggested during typing, so picking Santa Cruz Sur after "Santa Cru" leaves out Santa Cruz Norte. Taking a suggested name also drops the rest of the address, and any caution that it would have brought.

**A true answer rules a place out if its record says something else.**
- The full name "Jose Rizal" rules out Jose P. Rizal, and "San Miguel" rules out San Miguel (Pob.). A nickname rules out the places that have only others on record.
- A town's old name only fits its villages if the town itself is listed. An import takes any text for a town, so a place in "unknown" or "N/A" is ruled out by its real one.
- An earlier import may have saved a place in Quezon province for "Quezon City". Download that province to check it, and likewise Isabela and Cotabato.

**One word may stand for two places.**
- "Quezon City" fits a town called Quezon. A sender who calls that city "Quezon" is taken to mean the province, and so is one who says "Samar" for the island.
- A word after the name may fit any detail, so "Obrero, Leyte, Leyte" gives an Obrero in Palo, Leyte, and "Santa Cruz, Santa Cruz, Laguna" gives one in Calauan.
- A renamed town that has no province on record lends its new name to every town that has its old one.

A spreadsheet may also turn a name such as "May 1" into a date. That comes back as an edit, which the preview shows like any other.

## Where things are
The server is in src/, the page is in site/ and starts in site/src/app.stet, and share/ has what both use. These files are in src/ unless a folder is given.

| Files | What they have |
|-|-|
| narrowing.stet | Which places remain, and what to ask. Start here |
| lookup.stet, lookup_proofs.stet, waiting_proof.stet | A lookup, its claims, and the proofs about lead-ins and waiting changes |
| lead_ins.stet, readings.stet, matching.stet, candidates.stet | From what was said to the places that have the name |
| last_place.stet, remarks.stet, waiting_changes.stet | The office, the words after a name, and the cautions |
| share/spelling.stet, share/numerals.stet | Which spellings are the same name |
| suggestions.stet, wording.stet, share/near_spellings.stet | The names that are offered during typing, and for a misspelling |
| state.stet, records.stet, row_rules.stet | What's saved, and the rules for every write |
| proposals.stet, vetting.stet, duplicates.stet, review.stet | Proposing a change, checking it and deciding on it |
| approvals.stet, merging.stet | Putting a change into effect |
| columns.stet, place_file.stet, cell_values.stet | What an import and a file of corrections share |
| importing.stet, import_file.stet | An import |
| spreadsheet.stet, downloaded.stet, corrections_file.stet, planning.stet, previews.stet | A file of corrections, from its download to its confirmation |
| on_record.stet, file_rules.stet | What the claims about lookups, duplicates and files mean |
| access.stet, privacy.stet | Who may do what, and the proof that a reason is private |
| helpers.tests, file_helpers.tests | What the tests share |

The page uses Stet's look, data tables, comboboxes, dialogs, drafts, tabs and toasts. It leaves extra/diff_view, which compares documents and code, where a change here is a few named fields. It also leaves widgets/shortcuts, since the focus is always in a field during a lookup, and uploads, since an import or a file of corrections is one small file in a form.

After changing a saved type, run `stet accept`. `stet release` writes a release to out/.

## Putting it online
Stet's pages are experimental.

For a hosting service, run `stet release --verify --target x86_64-linux-gnu` and then `stet deploy docker`, which adds a Dockerfile and out/backup. Ship everything in out/, and give it these settings. `stet doc DEPLOY BACKUPS` has the rest.
- HOST=0.0.0.0 serves other machines, and PORT is 8080 by default. HOSTS lists the names that people call it by, separated by commas, such as notes.example.com or a router's nas.lan or nas.fritz.box. The server refuses any other, apart from an address or a local name such as localhost.
- STET_BEHIND_PROXY=https says that a proxy in front of it handles TLS. With no proxy, as on a local network, set it to `none`. Passwords and cookies then travel unencrypted.
- DATA is the folder that it saves in, which has to be on a disk that lasts. After the first start, set DATA_THERE=1, so that it won't start empty if that disk is missing. Back it up with `out/backup --from FOLDER --to NEW_FOLDER`, and never with cp.
- ADMIN_EMAIL and ADMIN_PASSWORD add an admin. Use an address that's yours, since its mail can reset the password. If no admin can sign in, a new address adds another.
- SMTP is the mail relay's HOST:PORT, and SMTP_LOGIN is user:password@HOST if it needs a login. MAIL_FROM is the sender's address, and SITE_URL is where a mail's links lead.
