# Notes

## Open questions
The brief leaves these open. Each says what the app does today.

**These can give a sender another place's office, with no caution:**
- **Should "Jose Rizal" find Jose P. Rizal, or "San Norte" San Isidro Norte?** It doesn't, since the words have to be next to each other. If one other place is called Jose Rizal, that's the answer. Allowing gaps would make lists longer.
- **Should a place's kind be allowed to be blank?** It can't be, and an import takes a blank for a village. So a town that's imported without its kind is ruled out when the sender says that it's a town. An import could demand the kind instead.
- **Should "City" count after a name?** It doesn't, so "Bagong Silang, Quezon City" fits a Bagong Silang in Quezon province. Counting it would caution on "Tacloban City" wherever the record says Tacloban.
- **Should "Bo." be short for Barrio?** It isn't, so "Bo. Obrero" misses Barrio Obrero. If it were, "Bo-ol" would miss Bool.
- **Should a waiting correction to a place that was ruled out bring a caution?** It doesn't. If a clerk has reported that the Pili in Dulag is really in Jaro, a sender who says Jaro is still given the other Pili there.
- **Are two places with one name in one town the same?** Yes, unless their landmarks differ, even if their offices do, or if one only used to have the name. The form refuses the second, and an import skips it and names its row. Until the editor adds it, its senders get the first one's office.

**Others:**
- **Should a village be a duplicate under its town's other name?** It isn't, since a town that has split may share a name with its parent. So it can be listed under both, and then no question tells the two apart. A form warns of that, and an import doesn't.
- **Should importing a file again bring back what has since been corrected?** It does, if the place's town or province has changed, or it has been taken out of lookups. Its row is then added as a new place.
- **Should a change be approvable once the office that it names has closed?** It is. The editor sees "(closed)", and lookups then give no office for that place.
- **Should a clerk's waiting changes be limited?** They aren't, and every lookup reads them all. Each 100 with the longest names that a form takes add about 60 ms to everyone's lookups, until they're declined one by one.
- **Does an editor's own change need a second editor?** No. The brief has one editor, so their changes take effect at once, and are recorded like any other.
- **May a clerk see a place's office outside a lookup?** Yes. The directory shows it as part of the record, since clerks have to be able to correct it. Only a lookup gives an *answer*.
- **What if all the places that remain share one office?** It's still not shown. The brief says exactly one place.
- **Should a landmark rule places out?** The brief doesn't list landmarks, but two villages in one town need something. A landmark that's on one place's record rules out those that have another, so the answer then comes with a caution to read it back.
- **Should a correction be refused if it gives a town to what has since become a town?** No. It can be approved, and the rest of it takes effect. The town is left out, and isn't among the differences that the editor is shown.
- **Can an old name that was a mistake be dropped?** No. Every name stays findable, so a mistaken one goes on matching too. The only way out is to take the place out of lookups and add it afresh.

## Rules that must always hold

### Who may do what
| | Clerk | Editor | Admin |
|-|-|-|-|
| Look places up, and read the directory, its history and the changes that are waiting | yes | yes | yes |
| Propose a new place or a correction, and withdraw their own while it waits | yes | yes | yes |
| Read why a change was declined | their own | yes | yes |
| Approve or decline a change, import places, and keep the list of offices | | yes | yes |
| Invite and disable clerks, and see email addresses | | yes | yes |
| Give roles | | | yes |

Nobody joins without an invitation, and a visitor sees nothing but the sign-in form.

### Looking a place up
1. I see every listed place whose name, nickname or old name has the words that I typed, whole and in a row.
2. A place is only ruled out by a detail that it has on record, and that differs from the sender's answer. A blank never rules it out, and nor does "Doesn't know".
3. The question that's suggested is the one whose worst answer leaves the fewest places. A place with a blank counts as left by every answer.
4. I'm given a payout office only when exactly one place remains. It's that place's office, and never one that has closed.

### Changing the directory
5. Nothing that a clerk proposes changes a place until an editor approves it.
6. Every change to a place is on record, with who proposed it, who approved it and what it came to.
7. A place keeps every name that it has ever had, and is never deleted.
8. Nobody proposes or decides in someone else's name, and nobody rewrites a proposal.
9. A change is decided once. Only an editor approves or declines it, and only its author withdraws it.
10. An editor approves what they saw. If the place has changed since, they're shown that first.
11. Approving a correction changes only the details that it corrected, so it doesn't undo someone else's. The one exception follows from rule 13.
12. Only an editor changes an office. An office is never deleted, so a place's office always exists.
13. A town has no town of its own. A village that becomes a town loses its town, and a correction that gives it another makes no difference.
14. No change lists a place twice, under one name, kind, town and province, unless their landmarks differ.

## Other rules
- Case, accents, spaces and punctuation don't matter in a name. Nor do short forms such as Sto., Sta., Gen. and Pob., or words such as Barangay, Sitio and City.
- Words after a name, as in "San Isidro, Leyte", are offered as answers and rule nothing out by themselves. If one place remains and they aren't on its record, the clerk is told. Only a whole detail counts, so "Leyte" isn't on the record of a place in Southern Leyte.
- A place whose whole name is a word such as Barrio is found by "Barrio, Leyte" only if no place has Leyte in its name. Otherwise those are listed, as rule 1 asks, and the clerk is told about Barrio.
- The questions are the province, the town, the island group, the full name, town or village, a landmark and another name. A tie goes to the earlier one. The clerk may ask any of them instead of the best, and take any answer back.
- A question isn't offered if no answer to it could shorten the list without emptying it.
- A province, town or island group that's on no record leaves just the places that have a blank there. A landmark or a name that's on no record can't be given as an answer.
- A town is its own answer to "Which town?". If it has been renamed, its villages answer to either name.
- An answer comes with a caution if one of the sender's answers met a blank, or if a correction to the place or a new namesake is waiting.
- Lookups aren't saved on the server. One is kept in the page's address, and follows the directory as it changes.
- A place that's a duplicate or doesn't exist is taken out of lookups by a correction, and can be put back.
- A place is refused as a duplicate if a listed one of its kind, town and province has its name or used to, unless their landmarks differ. With a blank town or province, it's refused only if nothing at all differs, not even a capital letter.
- A proposal is refused if it changes nothing, if a clerk's is the same as one that's waiting, or if it newly names an office that has closed.
- A name has up to 80 characters, with at least one Latin letter or digit. A form takes up to 12 nicknames and 12 old names.
- A place's form is kept on the device, for that account, until it's sent or canceled. Its note may only be quoted back.
- Two offices can't have the same name, whatever its case, accents or extra spaces. When one closes, its places keep it until they're corrected, and the directory marks them.
- An import is a CSV file of up to 1 MB. It adds all of its rows or none, skips duplicates, and never changes a place that's there. The editor is told which skipped rows say something that the listed place doesn't, such as another office.
- The sample can only be loaded while there are no places or offices.
