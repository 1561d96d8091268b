# Reviews

## 2027-01-09, of 10fdede
I ran the built server, by its calls and in Chromium. I tried lead-ins, words after a name, imports, a download of 900 oddly named places brought back, and 42,000 places with a file of 30,000 corrections. I also tried visitors and each role, two editors at once, double clicks, drafts and open forms during someone else's change, revising, and restarts. Nothing panicked or was slow, and I saw no lost data or leak.

Each case below starts with just the open offices North and South. Places are villages unless said otherwise.

### Bugs
1. **A city typed as the answer to "Which province?" is taken for a province that it isn't in, and another place's office is given.**
   - Input: there's a Bagong Silang in Quezon City, Metro Manila (North), and one in Lopez, Quezon (South). Search for "Bagong Silang". It asks for the province. Type "Quezon City" under "Their answer", and press Enter.
   - Right: the Quezon City one stays, or the answer isn't taken. The sender said just what's on its record, and Quezon City isn't in Quezon province. NOTES.md says that "City" doesn't matter in a name, but the owner has already ruled, for words after a name, that something followed by "City" is never a province.
   - Seen: Quezon is the only choice offered, and Enter records "Province: Quezon". The page gives Lopez and South, with no caution. "Isabela City", which is in Basilan, is likewise recorded as Isabela.
2. **An import saves such a city as that province, so a true answer later rules the place out.**
   - Input: import this, search for "Bagong Silang", and answer Metro Manila.

         name,kind,town,province,office
         Bagong Silang,village,Quezon City,Quezon City,North
         Bagong Silang,village,Caloocan,Metro Manila,South

   - Right: row 2 is refused, as "Mt. Province" is, or saved under Metro Manila. The import screen says that a province is "One of the 82, or Metro Manila". An independent city is in no province, so a real list may well repeat it in that column.
   - Seen: "Added 2 places", with no row to check, and the first is saved in Quezon province. The answer Metro Manila then gives Caloocan and South, with no caution. "City of Isabela" is saved as Isabela, in Luzon, and "Cotabato City" as Cotabato. A file of corrections reads "Quezon City" the same way, though its preview shows that.
3. **There's no caution when the very village that was typed is waiting for approval.**
   - Input: the town of Palo, Leyte, is listed (North). A clerk proposes Zone 4, in Palo, Leyte (South). Search for "Zone 4, Palo" or "Zone 4 Palo".
   - Right: a caution. NOTES.md promises one when a new namesake is waiting, and once this one is approved, "Zone 4, Palo" lists it and gives no office.
   - Seen: Palo and North, with no caution, though "Zone 4" alone says that one is waiting. Less harmfully, with Ipil waiting, "Ipil, Ormoc" finds nothing and doesn't say that it's waiting, where "Ipil" does.
4. **The directory's search misses words that are in a place's name.** This one is small.
   - Input: there are places called Barrio, Barangay 6-A and Presentacion. Search the directory for "Barrio", "Barangay" and "Pres".
   - Right: each lists its place. Find gives Barrio for "Purok 3, Barrio", and the directory finds Presentacion by "Presen".
   - Seen: none lists anything.

### For the owner to decide
These follow NOTES.md, or README.md names them. The first six give an office with no caution, though the sender may mean another place.
1. **A village that's missing, and whose name starts with a zone.** "Zone 2 Poblacion" gives Zone 1 Poblacion's office, and "Zone 4, Palo" gives the town of Palo's. "Zone 3-A" is read as the name "A", and gives Barangay 6-A's. Only the quiet line shows that anything was passed over.
2. **A second lead-in.** With Zone 1 Poblacion in Dulag and Poblacion in Jaro, "Zone 1 Poblacion" lists both, but "Purok 3, Zone 1 Poblacion" gives Dulag's office. The ticket says that a lead-in never loses a place.
3. **A town that shares its province's name, or the village's.** "Obrero, Leyte, Leyte" gives the Obrero in Palo, Leyte. "Santa Cruz, Santa Cruz, Laguna" gives the one in Calauan, Laguna. Each word is on the record, but the town that the sender named isn't.
4. **"City of".** "Luna, City of Isabela" gives the Luna in Echague, Isabela, though "Luna, Isabela City" brings a caution. "Quezon City" also fits a town called Quezon, in Bukidnon.
5. **Middle initials.** With Jose Rizal in Jaro and Jose P. Rizal in Dulag, "Jose P. Rizal" gives Dulag's office. "Jose Rizal", with that as the full name too, gives Jaro's.
6. **Another name that isn't on record.** With two Pilis, nicknamed Ilaya and Crossing, the answer Crossing rules out the first, which may go by that too. A landmark brings a caution for just this reason, and a nickname doesn't.
7. **A purok with a letter.** "Purok 3-A, Obrero" passes over "Purok 3" and looks up "A". It misses Obrero, and gives Barangay 6-A's office, with a caution about "obrero".
8. **Adding a place after a lead-in.** After "Purok 3, Mabuhay" finds nothing, "Add it to the directory" fills in the name "Purok 3". If that's approved, it joins the list for every address that starts that way.
9. **Numbers in a name.** Barangay 1-1 and Barangay 11 count as one name. An import that has both, in one town and with one office, skips the second and gives no row to check.
