# Reviews

## 9 January 2027, of 0968f0e

I read the rules, claims and screens, and used the page in Chromium with real key presses, pastes and
clicks. I tried typing, pasting and correcting names, the edges of a limit, renaming habitats, Undo,
backups, two tabs, full storage, the print layout, and the gaps that README.md names. I also put 4,000
generated visits with odd names through counting, backups and respelling, and opened a site with 1,100
visits, 1,693 names and four types, where no step took more than about three seconds. Nothing panicked,
no proved rule failed, and the limits that I tried lowered the figures as they should.

### Bugs, worst first

1. **Correcting a record that has a comma in its brackets swallows the species after it.**
   - Input: a visit found "Gull sp. (adult, winter)", Otter, Water vole and Kingfisher. Edit the visit,
     click the first chip, change "winter" to "summer" at the keyboard, and press Save visit.
   - Right: four species, with the remark changed. A remark changes nothing in the counting, and the
     other three records weren't touched.
   - Seen: one record is saved, "Gull sp. (adult, Otter, Water vole, Kingfisher, summer)". The report
     falls from 4 species to 1, and Otter, Water vole and Kingfisher leave its species list. There's no
     warning, and the form says "4 records, adding 4 species" until Save is pressed.
   - The same happens on typing " (adult, winter)" after a "Gull sp." chip, on correcting "Herring gull
     (Larus argentatus, adult)", and on a new visit.

2. **Spellings that differ only in a space or a hyphen count as two species.**
   - Input: one visit finds Woodpigeon and Oxeye daisy, and a second finds Wood pigeon and Ox-eye daisy.
   - Right: 2 seen, an estimated 2 and 100%. README.md says that spellings are one name if they differ
     only in spaces or hyphens.
   - Seen: 4 seen, an estimated 7, "4 to 26" and 57%. Cock's-foot and Cocksfoot are two as well.

3. **The warning that a limit was passed is missing in two places.** README.md says that where more
   species were seen than the limit allows, the report and the overview say so.
   - Input: a site has Amphibians, with a limit of 5, and Bats, both planned for spring. Five April visits
     for Amphibians find four species every time and three others once each. Five for Bats find Noctule.
   - Right: the overview warns, since Amphibians is only "Enough" because of a limit that's too low.
   - Seen: the site opens on "All surveys", which says "Yes, that's enough" and "The report is ready",
     with no word of the limit. The warning is only in the report, and under Amphibians.
   - Also, with a limit of 3 and a single visit that found four species, neither the overview nor the
     report's limitations warn.

4. **An open form doesn't keep what another tab did to its habitat or its visit.** README.md says that a
   form keeps what another tab did meanwhile, and that if both changed one field, the later save wins.
   In each case the form is open in tab A, while tab B saves.
   - B renames Pond to Lake, and then A renames Pond to Mere. It should be Mere. A's form closes as if it
     had saved, and the habitat is Lake.
   - A is logging a visit to Wood, and B renames Wood to Copse. The visit should be in Copse. The report
     gets both Copse and Wood, with the effort split between them.
   - B deletes a visit, and A saves its form for that visit untouched. It should stay deleted, or A
     should be told. It's back in the effort, without a word.
   - B renames "pond" to "Pond", and A changes only the limit. That should be saved. It's refused with
     "Two habitats can't have the same name."

5. **Renumbering or swapping habitats is refused for a false reason.**
   - Input: in "Habitats and surveys", change Pond 1 to Pond 2 and Pond 2 to Pond 3, or swap the two.
   - Right: it's saved, since the names in the form all differ.
   - Seen: "Two habitats can't have the same name."

### For the owner to decide

These follow README.md, or it leaves them open, but each could hurt. I saw them all.

- **With a limit, a misspelling can finish a survey.** With a limit of 7, five visits find four amphibians
  every time and two others once each, which is 85% and "Still finding species". Add one "Smoth newt",
  and it's 100% and "Yes, that's enough". Nothing asks her to check the names, since the limit is reached
  and not passed. With no limit, the same slip gives 70%.
- **She can still be sent back when every possible species has been seen.** With 7 of 7 amphibians, four
  of them seen once, it's "Not yet", and the next visit is "Pond in spring. It's 100% complete". The
  ticket set out to stop that. Should reaching the limit waive the rule on species seen once? Doing so
  would make the case above likelier.
- **Guessed groups can hide a real find.** Blue tit covers the butterfly "Blue sp.", White clover covers
  "White sp.", and Ragged-robin covers "Robin?". The report prints "Not counted: covered by Blue tit".
  So it is with README.md's own cases: "Mistletoe (on oak)" covers "Oak sp.", "Fox (scat)" covers "Badger
  (cf. scat)", and Carex nigra covers "Wren (Carex sp. tussock)". The chip does say what covers it.
- **They can miss a member too.** Herring gull doesn't cover "Unidentified gulls". Respelling "Gull sp."
  as "Laridae" raises the count by one, though the form showed Herring gull as a member.
- **A count or a note on an exact name makes another species,** as with Wren and "Wren x3", Mallard and
  "Mallard (female)", or Herring gull and "Herring gull (Larus argentatus)".
- **A find can be logged as nothing, and nothing as a find.** Type only "Unidentified sp." and press Save,
  and the visit is "Nothing found", with the text gone. Type "Nothing found" or "n/a", and it's a species.
- **Escape closes the site's form without asking,** whatever has been changed in it.
- **With storage full,** "The visit to Wood is logged" shows beside "Your changes couldn't be saved on
  this device".

## 9 January 2027, a second review, of 4e47bf1

I used the released page in Chromium, and looked where the review above didn't. I tried stray key
presses and double clicks, lists with quotes, numbers and bullets, other ways to write a doubt, choosing
a group's members, six deletions and six Undos, time zones, and formulas in the CSV. I also tried backups
that were empty, cut short or doubled, a tab that was frozen or reached by Back while another saved,
closing the tab just after Save, and the print layout with 130 visits and 468 species. Nothing panicked,
and no proved rule failed. The code is the same as in the review above, so its findings aren't repeated.

### Bugs, worst first

1. **Enter in the empty species field records a species that she never entered.**
   - Input: four visits to Wood, one in each season, all find Wren and Robin. One also finds Jay, and
     another Treecreeper. Log a fifth visit to Wood, paste "Wren, Robin", press Enter, and save.
   - Right: the visit has Wren and Robin, as it does without the Enter. That's an estimated 5, 80% and
     "Not yet". She didn't type or choose anything else, and the field's hint says to press Enter.
   - Seen: the visit is saved with "Wren, Robin, Jay". That's an estimated 4, 100% and "Yes, that's
     enough". The only sign in the form is one more record, which looks like the others.
   - The same happens on typing "Wren, Robin," and then Enter. Clicking the empty field and pressing Enter
     gives a species to a visit that found nothing. Clicking a chip, clearing its text and pressing Enter
     puts another species in its place. A second Enter straight after a typed name does no harm.

2. **A double quote in a pasted list cuts the end off another record, which can make a second species.**
   - Input: one visit found "Herring gull (Larus argentatus, adult)" and "Common gull (Larus canus,
     adult)". Log a second to the same habitat, paste these four lines, and save.

         Rosa "Frensham"
         Herring gull (Larus argentatus, adult)
         Common gull (Larus canus, adult)
         Otter

   - Right: those four records, and 4 seen, an estimated 5 and 80%, as when the quotes are left out.
     README.md says that a comma in brackets doesn't end a name, and is kept.
   - Seen: the third is saved as "Common gull (Larus canus", and is listed as a species beside the whole
     name. That's 5 seen, an estimated 7 and 71%.
   - The same happens with a mark for inches, as in `Pike 12"`, and with commas in place of lines. A remark
     is cut too, so "Duck sp. (female, winter)" after "Gull sp. (adult, winter)" becomes "Duck sp. (female".
   - Those two lose that ending with no quote at all if they arrive in one piece without a paste. I did
     that with Chromium's command for inserting text, and didn't try a real phone or dictation.

### For the owner to decide

These follow README.md, or it leaves them open, but each could hurt. I saw them all.

- **A visit that's logged twice can finish a survey.** Four visits, one in each season, find Wren and
  Robin. A fifth finds Wren and three new species, which is 62% and "Not yet". Log it again with the same
  date, habitat, time and species, and it's 100% and "Yes, that's enough". Should the form ask?
- **Some usual ways to write a doubt count as exact species.** "Poss. otter", "Possibly otter" and "Otter
  (probably)" each count beside Otter, though "Possible otter" wouldn't. So does "Smooth or palmate newt"
  beside Smooth newt. Herring gull doesn't cover "Large gull sp.", nor Greylag goose "Geese sp.".
- **"Myotis sp./Plecotus sp." is listed as just "Myotis sp.",** so it counts beside Plecotus auritus.
  "Myotis/Plecotus sp." is covered.
- **A pasted list keeps its numbers and bullets.** "1. Wren", "2. Jay" and "• Blue tit" are three new
  species beside Wren, Jay and Blue tit.
- **A member that's typed but not picked is dropped without a word.** Edit "Bird sp.", type Wren under
  "Members of this group", and press Save. The form closes, and "Bird sp." still counts. In a visit's
  form, a name that's left typed is saved.
- **A habitat can be called "Whole site".** The report then has two such rows, with different figures.
- **Deleting a site in one tab discards a half-filled visit in another,** which goes to the example
  without saying why.
