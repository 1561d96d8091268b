# Reviews
Each says how the program behaved at its commit. These have been dealt with since:
- from the first, bugs 1 and 2, the missing caution in bug 3, and the owner's cases 1 and 2 and "City of" in 4;
- from the second, bug 1, and the Roman numerals in the owner's case 2.

## 2027-01-09, of 10fdede
I ran the built server, by its calls and in Chromium. I tried lead-ins, words after a name, imports, a download of 900 oddly named places brought back, and 42,000 places with a file of 30,000 corrections. I also tried visitors and each role, two editors at once, double clicks, drafts and open forms during someone else's change, revising, and restarts. Nothing panicked or was slow, and I saw no lost data or leak.

Each case below starts with just the open offices North and South. Places are villages unless said otherwise.

### Bugs
1. **A city typed as the answer to "Which province?" is taken for a province that it isn't in, and another place's office is given.**
   - Input: there's a Bagong Silang in Quezon City, Metro Manila (North), and one in Lopez, Quezon (South). Search for "Bagong Silang". It asks for the province. Type "Quezon City" under "Their answer", and press Enter.
   - Right: the Quezon City one stays, or the answer isn't taken. The sender said just what's on its record, and Quezon City isn't in Quezon province. NOTES.md says that "City" doesn't matter in a name, but the owner has already ruled, for words after a name, that something followed by "City" is never a province.
   - Seen: Quezon is the only choice offered, and Enter records "Province: Quezon". The page gives Lopez and South, with no caution. "Isabela City", which is in Basilan, is likewise recorded as Isabela.
2. **An import saves such a city as that province, so a true answer later rules the place out.**
   - Input: import this, search for "Bagong Silang", and answer Metro Manila.

         name,kind,town,province,office
         Bagong Silang,village,Quezon City,Quezon City,North
         Bagong Silang,village,Caloocan,Metro Manila,South

   - Right: row 2 is refused, as "Mt. Province" is, or saved under Metro Manila. The import screen says that a province is "One of the 82, or Metro Manila". An independent city is in no province, so a real list may well repeat it in that column.
   - Seen: "Added 2 places", with no row to check, and the first is saved in Quezon province. The answer Metro Manila then gives Caloocan and South, with no caution. "City of Isabela" is saved as Isabela, in Luzon, and "Cotabato City" as Cotabato. A file of corrections reads "Quezon City" the same way, though its preview shows that.
3. **There's no caution when the very village that was typed is waiting for approval.**
   - Input: the town of Palo, Leyte, is listed (North). A clerk proposes Zone 4, in Palo, Leyte (South). Search for "Zone 4, Palo" or "Zone 4 Palo".
   - Right: a caution. NOTES.md promises one when a new namesake is waiting, and once this one is approved, "Zone 4, Palo" lists it and gives no office.
   - Seen: Palo and North, with no caution, though "Zone 4" alone says that one is waiting. Less harmfully, with Ipil waiting, "Ipil, Ormoc" finds nothing and doesn't say that it's waiting, where "Ipil" does.
4. **The directory's search misses words that are in a place's name.** This one is small.
   - Input: there are places called Barrio, Barangay 6-A and Presentacion. Search the directory for "Barrio", "Barangay" and "Pres".
   - Right: each lists its place. Find gives Barrio for "Purok 3, Barrio", and the directory finds Presentacion by "Presen".
   - Seen: none lists anything.

### For the owner to decide
These follow NOTES.md, or README.md names them. The first six give an office with no caution, though the sender may mean another place.
1. **A village that's missing, and whose name starts with a zone.** "Zone 2 Poblacion" gives Zone 1 Poblacion's office, and "Zone 4, Palo" gives the town of Palo's. "Zone 3-A" is read as the name "A", and gives Barangay 6-A's. Only the quiet line shows that anything was passed over.
2. **A second lead-in.** With Zone 1 Poblacion in Dulag and Poblacion in Jaro, "Zone 1 Poblacion" lists both, but "Purok 3, Zone 1 Poblacion" gives Dulag's office. The ticket says that a lead-in never loses a place.
3. **A town that shares its province's name, or the village's.** "Obrero, Leyte, Leyte" gives the Obrero in Palo, Leyte. "Santa Cruz, Santa Cruz, Laguna" gives the one in Calauan, Laguna. Each word is on the record, but the town that the sender named isn't.
4. **"City of".** "Luna, City of Isabela" gives the Luna in Echague, Isabela, though "Luna, Isabela City" brings a caution. "Quezon City" also fits a town called Quezon, in Bukidnon.
5. **Middle initials.** With Jose Rizal in Jaro and Jose P. Rizal in Dulag, "Jose P. Rizal" gives Dulag's office. "Jose Rizal", with that as the full name too, gives Jaro's.
6. **Another name that isn't on record.** With two Pilis, nicknamed Ilaya and Crossing, the answer Crossing rules out the first, which may go by that too. A landmark brings a caution for just this reason, and a nickname doesn't.
7. **A purok with a letter.** "Purok 3-A, Obrero" passes over "Purok 3" and looks up "A". It misses Obrero, and gives Barangay 6-A's office, with a caution about "obrero".
8. **Adding a place after a lead-in.** After "Purok 3, Mabuhay" finds nothing, "Add it to the directory" fills in the name "Purok 3". If that's approved, it joins the list for every address that starts that way.
9. **Numbers in a name.** Barangay 1-1 and Barangay 11 count as one name. An import that has both, in one town and with one office, skips the second and gives no row to check.

## 2027-01-09, of d8a4e54
The code is the same as in the review above, whose findings I haven't repeated. I ran the built server, by its calls and in Chromium, and looked elsewhere:
- suggested names, and the form's office and nickname fields;
- invitations, a session that ends, and a server that's down during a lookup;
- the queue moving under a click, an office edited by two people, paging, and history;
- broken and cut-short imports, other encodings, and oddly named offices in a download;
- data saved by 715507d and opened by this release;
- 42,000 places with 2,000 waiting changes, and three people deciding one change at once.

Nothing panicked or took over 3 seconds, and I saw no lost data or leak. Each case starts with just the open offices North and South. Places are villages, in Leyte unless said otherwise.

### Bugs
1. **After a misspelling, "Did they mean" offers one of several places that share the name, and that gives its office.**
   - Input: there's a Santa Cruz Norte in Palo (North) and a Santa Cruz Sur in Jaro (South). Search for "Santa Crus", and press what's offered.
   - Right: it offers Santa Cruz, or both places. What was typed is no closer to one than to the other, and "Santa Cruz" lists both and asks for the town.
   - Seen: it offers only Santa Cruz Sur, which gives South with no question and no caution.
   - It can also leave out the very name that was meant. Import Poblacion 1 to Poblacion 20 in Palo (North), and then 50 villages called just Poblacion, in 50 towns of Bohol (South). "Poblasyon" offers only Poblacion 1, which gives North with no caution, where "Poblacion" finds 70 places. The names suggested while typing "Pob" or "Poblacion" are eight numbered ones, and never Poblacion.
2. **A place's form won't take an office by its exact name, if 50 others mention that name.** This one is small.
   - Input: add the offices Branch 1 to Branch 50, each at "Rizal Avenue, Metro Manila", and the office Manila, at "Taft Avenue". Under "Add a place", fill in a name, type "Manila" as the nearest payout office, and save.
   - Right: Manila is offered and taken, as "South" is when it's typed in full. The field says "Type a name or an address".
   - Seen: the list has just the 50 branches, with no sign that there are more, and saving says "Choose one of the options." Typing "Manila Taft" gets round it.
3. **A space matters beside a short form, or a word such as Barangay.** This one is small too.
   - Input: there's a Barangay 1 in Palo, and the town of General Santos, in South Cotabato, is nicknamed GenSan. Search for "Brgy1", "Barangay1", "Gen San" and "Gen-San".
   - Right: each finds its place. NOTES.md says that spaces and punctuation don't matter in a name, and "Brgy 1" and "GenSan" do find them.
   - Seen: none matches anything. "Gen San" does get General Santos suggested, but "Brgy1" only offers to add it to the directory.

### For the owner to decide
These follow NOTES.md, or it doesn't say. All but the last give an office with no caution, though the sender may mean another place.
1. **Taking a suggested name drops the rest of the address.** With just an Obrero in Dulag, "Obrero, Bohol" brings a caution about Bohol. "Obrera, Bohol" and then "Did they mean Obrero" gives the same office with none. Picking Obrero from the list under the search box drops Bohol too.
2. **Other common spellings.** With Zabali II in Palo and Zabali 2 in Jaro, "Zabali 2" gives Jaro's office, though the two sound alike. So does "Maria Cristina", with Ma. Cristina in Palo and Maria Cristina in Jaro.
3. **"(Pob.)" counts as part of a full name.** Official lists put it after many names. With San Miguel (Pob.) in Palo and San Miguel in Jaro, the full name "San Miguel" rules out the first.
4. **An import takes any text for a town.** A Bato whose town is "unknown" or "N/A" is ruled out by the answer Jaro, where a blank wouldn't be. A file that's cut short at `Mabini,Ja` is also taken, and puts that village in the town "Ja".
5. **A renamed town with no province lends its name to every town of its old one.** List the town Tanauan, formerly San Jose, with a blank province. With a Pili in San Jose, Batangas, and another in Dulag, the answer Tanauan gives the Batangas one's office.
6. **A town's old name is only kept if the town itself is listed.** If it isn't, and a village's town is corrected from Bumbaran to Amai Manabilang, the answer Bumbaran rules that village out.
7. **A province that's also an island.** With a Bato in Samar and another in Northern Samar, the answer Samar gives the first one's office, though the sender may mean the island.
8. **A place's history is in the order of proposing, and not of taking effect.** A clerk proposes South for a place, an editor empties its office, and then approves the proposal. The place has South, but the top of its history says that its office became blank.
