# Notes

## Open questions
The brief leaves these open. Each says what the app does today.

- **Does an editor's own change need a second editor?** No. The brief has one editor, so their changes take effect at once, and are recorded like any other.
- **May a clerk see a place's office outside a lookup?** Yes. The directory shows it as part of the record, since clerks have to be able to correct it. Only a lookup gives an *answer*.
- **What if all the places that remain share one office?** It's still not shown. The brief says exactly one place.
- **Can an old name that was a mistake be dropped?** No. It can only make a list longer, and never picks the wrong office.

## Rules that must always hold

### Who may do what
| | Clerk | Editor | Admin |
|-|-|-|-|
| Look places up, and read the directory, its history and the changes that are waiting | yes | yes | yes |
| Propose a new place or a correction, and withdraw their own while it waits | yes | yes | yes |
| Read why a change was declined | their own | yes | yes |
| Approve or decline a change, import places, and keep the list of offices | | yes | yes |
| Invite and disable clerks, and see email addresses | | yes | yes |
| Give roles | | | yes |

Nobody joins without an invitation, and a visitor sees nothing but the sign-in form.

### Looking a place up
1. I see every listed place whose name, nickname or old name has the words that I typed.
2. A place is only ruled out by a detail that it has on record, and that differs from the sender's answer. A blank never rules it out, and nor does "Doesn't know".
3. The question that's suggested is the one whose worst answer leaves the fewest places. A place with a blank counts as left by every answer.
4. I'm given a payout office only when exactly one place remains. It's that place's office, and never one that has closed.

### Changing the directory
5. Nothing that a clerk proposes changes a place until an editor approves it.
6. Every change to a place is on record, with who proposed it, who approved it and what it came to.
7. A place keeps every name that it has ever had, and is never deleted.
8. Nobody proposes or decides in someone else's name, and nobody rewrites a proposal.
9. A change is decided once. Only an editor approves or declines it, and only its author withdraws it.
10. An editor approves what they saw. If the place has changed since, they're shown that first.
11. Approving a correction changes only the details that it corrected, so it doesn't undo someone else's.
12. Only an editor changes an office. An office is never deleted, so a place's office always exists.
