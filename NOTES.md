# Notes

## Rules that must always hold

### Who may do what
| | Clerk | Editor | Admin |
|-|-|-|-|
| Look places up, and read the directory, its history and the changes that are waiting | yes | yes | yes |
| Propose a new place or a correction, and withdraw their own while it waits | yes | yes | yes |
| Read why a change was declined | their own | yes | yes |
| Approve or decline a change, import places, and keep the list of offices | | yes | yes |
| Download places, and preview and confirm a file of corrections | | yes | yes |
| Invite and disable clerks, and see email addresses | | yes | yes |
| Give roles | | | yes |

Nobody joins without an invitation, and a visitor sees nothing but the sign-in form.

### Looking a place up
1. I see every listed place whose name, nickname or old name has the words that I typed, whole and in a row, with or without its middle initials.
2. A place is only ruled out by a detail that it has on record, and that differs from the sender's answer. A blank never rules it out, and nor does "Doesn't know".
3. The question that's suggested is the one whose worst answer leaves the fewest places. A place with a blank counts as left by every answer.
4. I'm given a payout office only when exactly one place remains, even if all that remain share one. It's that place's office, and never one that has closed. A waiting change may bring a caution, but never alters which places remain or which office I'm given.

### Changing the directory
5. Nothing that a clerk proposes changes a place until an editor approves it. An editor's own change takes effect at once.
6. Every change to a place is on record, even an editor's own, with who proposed it, who approved it and what it came to.
7. A place keeps every name that it has ever had, even a mistaken one, and is never deleted. A correction can take it out of lookups instead, and put it back.
8. Nobody proposes or decides in someone else's name, and nobody rewrites a proposal.
9. A change is decided once. Only an editor approves or declines it, and only its author withdraws it.
10. An editor approves what they saw. If the place has changed since, they're shown that first.
11. Approving a correction changes only the details that it corrected, so it doesn't undo someone else's. The one exception follows from rule 13.
12. Only an editor changes an office. An office is never deleted, so a place's office always exists.
13. A town has no town of its own, so a village that becomes a town loses its town. A correction that gives it another can still be approved, but the town is left out, and isn't among the differences that the editor is shown.
14. No change makes a place a duplicate. It's one if a listed place of its kind, town and province has its name or used to, unless their landmarks differ, whatever their offices. With a blank town or province, it's one only if nothing at all differs, not even a capital letter. Two saved places that have come to share a name, as Poblacion II and Poblacion 2 do, both stay and can be corrected, though not both moved to one town.
15. No place is newly given an office that's closed. Such a proposal is refused. If the office closes while the change waits, approving it is refused, the editor is told which office, and it goes on waiting. The places that have the office already keep it, are marked in the directory, and can be corrected in other ways.

### Correcting places in a spreadsheet
16. A file changes only the details that I edited, except that a renamed place gains an old name, and a town loses its town. Brought back unedited, it changes nothing, whatever has happened to places or offices since.
17. Confirming makes exactly the changes that I was shown, or none, also after a crash or a lost reply. It changes nothing, and brings a fresh preview, if a row has become a mistake, if the file would now make any other change, or if a place that would change has changed since, even if it was changed back.
18. Every rule for changing the directory holds for a file too. Each changed place gets one correction, as the editor's own, with the file's note.

### What a sender or a file says
19. A lead-in, such as "Purok 3" or "taga", never loses a place or helps to rule one out. What I typed is read whole, and from the end of each lead-in as if the rest had been typed alone, and I see the places that any of those readings finds. So "Zone 1, Palo" lists a village called Zone 1 as well as Palo.
20. A city is never taken for a province, and whatever has the word "City" in it is a city, even Cebu City.
    - Typed as the province, it offers none, Enter records nothing, and the page says that it's a city. Put in the page's address, it rules nothing out.
    - In a file's province column, it's a mistake.
    - After a name, "X City" or "City of X", with no comma between, can only be a town. It fits one that's recorded without "City".
21. Taking what's offered for a misspelling never hides a place that the right spelling finds.

## Other rules

### Spellings
- Case, accents, spaces and punctuation don't matter in a name. Nor do short forms such as Sto., Sta., Gen. and Pob., or words such as Barangay, Sitio and City.
- At the start of a name, typed or on record, "Bo" followed by a full stop or a space, and then another word, means Barrio. It's still the start after a word such as Brgy. "Bo-ol" is Bool.
- Wherever names are compared, apart from those of offices, a word that's a Roman numeral from I to XX is that number in digits. An "i" that a hyphen joins to the word before or after it, as in Tab-i, is a letter. In suggestions and the directory's search, a numeral may also be the start of a word, as in "San Vi".
- A name's middle initials are its single letters that are neither its first word nor its last, even I, V and X. A search may leave out all of them, but not just some, and no other gap matches. In an answer, and for duplicates, Jose Rizal isn't Jose P. Rizal.

### What's typed in Find
- A lead-in starts what's typed, and has a name after it. It's "taga", or "Purok", "Prk" or "Zone" and a number in digits, and any number of them may come in a row. Case doesn't matter, nor do spaces, commas, hyphens and periods around them. "Purok3" is one, but "Purok III", "Purok 3A", "Purok #3" and the start of "Tagaytay" aren't. It's never offered as an answer, and a line by the list quotes it as it was typed, unless the text finds places as it stands and passing over adds no other.
- A comma ends a name, apart from one at the very start of what's typed. But a place whose whole name is a word such as Barrio is found by "Barrio, Leyte" only if no place has Leyte in its name. Otherwise those are listed, and the clerk is told about Barrio.
- Words after a name, as in "San Isidro, Leyte", are offered as answers and rule nothing out by themselves. Only a whole detail counts, so "Leyte" isn't on the record of a place in Southern Leyte.
- While I type, up to eight whole names are suggested, also for what follows a lead-in. Those that find the most places come first, and none is left out for one that finds fewer.
- What's offered for a misspelling is those words spelled right, even if they're no place's whole name. A spelling whose places another offer finds too is left out, unless it's closer to what was typed and adds no word. One slip is allowed, or two in seven letters or more, and a name that was cut short is offered too.

### Questions and answers
- The questions are the province, the town, the island group, the full name, town or village, a landmark and another name. A tie goes to the earlier one. One isn't offered if no answer to it could shorten the list without emptying it. The clerk may ask any of the others instead of the best, and take any answer back.
- A province, town or island group that's on no record leaves just the places that have a blank there. A landmark or a name that's on no record can't be given as an answer.
- A town is its own answer to "Which town?". If it has been renamed, its villages answer to either name.
- Lookups aren't saved on the server. One is kept in the page's address, and follows the directory as it changes.

### Cautions
The place that remains comes with a caution for each of these:
- One of the sender's answers met a blank.
- One of them was a landmark, which rules out the places that have another on record.
- Words after the name aren't on its record.
- It was found only by passing over a purok or zone, which may be part of the village's name. The caution quotes the least that had to be passed over. There's none if the place is a village and what follows is one of its names in full, apart from middle initials and any words after the name.
- A correction to it is waiting, or a new namesake is.
- A namesake was ruled out, and one of its waiting corrections would leave it among those that remain. The caution names that place and where it's recorded. Each correction is judged by itself, and counts even while it can't be approved, as when its office has closed.

### The directory and its forms
- The directory shows each place's office to every clerk, so that they can correct it. It writes "or" before a place's nicknames, and "formerly" before its old names.
- A proposal is refused if it changes nothing, or if a clerk's is the same as one that's waiting.
- A village isn't a duplicate under its town's other name. A form warns that no question tells the two apart, and an import doesn't.
- A name has up to 80 characters, with at least one Latin letter or digit. A form takes up to 12 nicknames and 12 old names.
- A place's form is kept on the device, for that account, until it's sent or canceled. Its note may only be quoted back.
- Two offices can't have the same name, whatever its case, accents or extra spaces.

### Imports
- An import is a CSV file of up to 1 MB. It adds all of its rows or none, skips duplicates, and never changes a place that's there. The editor is told which skipped rows say something that the listed place doesn't, such as another office.
- A row with a town and no kind is a village. A row with neither is a mistake, also where the columns are missing.
- Importing a file again may bring back places that were since corrected or taken out of lookups. The import screen warns of that.

### Files of corrections
- A download has every place that the directory's search and filters let through, in its order. Its columns are `ref`, the import's eight and `listed`. One of over 1 MB is refused, and a file that's brought back may have 2 MB.
- A `ref` stands for the place and its office's name as they were downloaded. It never expires, and any editor may bring it back. One that's been altered is unknown.
- A cell that a spreadsheet would run as a formula, or change as a number, is downloaded with a ' before it. It reads the same with or without that.
- A nickname or old name that has a semicolon is downloaded in quotes. In an edited cell it stays one name while it's left like that.
- An edited cell is read as in an import. One that reads as what was downloaded, as "leyte" does for Leyte, changes nothing and never clashes.
- An emptied cell makes its detail blank, and so does one that's missing from the end of a row. An emptied kind is read as in an import. Rows and columns may be reordered or left out, apart from `ref`, and empty ones are skipped.
- An edited detail clashes if it has since been changed to a different value from the file's. Its whole row is left out unless the editor ticks it. Nicknames and old names merge, and never clash. A clash shows each office under its present name.
- A tick is for the place as it was shown, so it's dropped if the place changes again. Ticking brings the preview up to date, and the editor is told if that changes it.
- A row is a mistake if its `ref` is blank or unknown, an earlier row has its place, its `listed` is neither yes nor no, it has a cell under no column, or a correction would refuse it. That goes for a clash too, ticked or not, and never for an unedited detail. A duplicate is a mistake in each row that helps to make it, judged on the directory as confirming would leave it, so without the clashes that aren't ticked. Each row is listed for its first mistake, and a file with any can't be confirmed.
- On a phone, each row of a preview is headed as in "Row 4".
