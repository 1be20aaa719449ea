# Have We Surveyed Enough?

This page helps an environmental consultant to judge when a site has been surveyed well enough. You log
each visit and the species that it found. The page charts how fast new species are still turning up in
each habitat, estimates how many are left, says where the next visit should go, and writes the table for
your report. It runs in the browser with no server, and keeps its data there.

It's written in Stet, whose web pages are experimental. It has only been tried in Chromium.

## Getting started

You need Stet, and Node 22.15 or later. Run this in the project's folder, and open http://127.0.0.1:8080.

    stet run --watch

The page opens on an invented site, where you can try things. Here is how to survey one of your own.

1. Choose **Start your own**, name the site Mill Wood, and press **Save site**.
2. For each row below, press **Log a visit**, type Wood as the habitat, and enter the date and the species.
   Leave the time at 60 minutes, and press **Save visit**.

   | Date             | Species found            |
   |------------------|--------------------------|
   | 10 January 2026  | Wren, Robin, Gull sp.    |
   | 10 April 2026    | Wren, Robin, Jay         |
   | 10 July 2026     | Wren, Herring gull       |
   | 10 October 2026  |                          |
   | 10 November 2026 | Wren, Robin, Treecreeper |

3. Read the answer under **Overview**, which is "Not yet". You have seen 5 species of an estimated 8
   ("likely 5–27"), which is 62% against a target of 90%. "Gull sp." isn't a sixth, since it may have been
   the Herring gull.
4. See where to go next. If today is in spring, that's "Wood in spring". Three seasons have had just an
   hour each, and the page suggests whichever comes soonest.
5. Open **Report**. The row for Wood has 5 visits, 1 of them empty, and 5.00 hours. It has 3 species that
   were seen once and none that were seen twice, and is "Still finding species". You can print the report,
   copy its tables or download them as CSV.

Under **Visits** you can correct or delete a visit. Under **Species** you can merge misspellings, and say
which names belong to a group such as "Gull sp.". The menu with the site's name has your other sites and
backups. Its **Habitats and surveys** is where you list the habitats, and add *survey types* such as birds
and bats, each with its own target, seasons and habitats, and the most species that there could be. With
several types, you choose one or "All surveys" above the overview, the log or the report, and can tick
visits in the log to move them to another type.

## What you can rely on

Stet's compiler has proved the counting and the judging, for every log on which the code gives an answer.

- Every properly named species that's saved is counted, and none is counted that wasn't recorded. A vague
  name such as "Gull sp." adds nothing where a member of its group is recorded.
- Every visit is in the effort of just one survey type, even if it found nothing.
- The estimate follows its formula and any limit that you set, and is never below the number seen.
- Nothing is called finished with under five visits, or with a planned season left out.
- Saving or deleting a visit changes no other visit.

The jobs on either side of that are only tested. They are cutting what you type into names, reading what
each name means, telling which spellings are the same, combining a form with what another tab has saved,
and storing, showing and exporting the results. So a name can be lost or misread before any proved rule
sees it. [Limits](#limits) has the known cases, and [What's proved](#whats-proved) has the detail.

## The rules

A *record* is one entry in a visit's list of species, such as "Gull sp. (adult)". It has a *name*, "Gull
sp.", and may have a *remark*, "(adult)". A name is *exact* if it's that of one species, and *vague* if it
only gives a group. A member of that group *covers* the vague name, and stops it from counting.

### These always hold

1. **A vague identification adds no species when a member of its group is listed.** Until then it
   counts as one. This is judged for each habitat and for the site separately, and a covered record
   isn't taken as another sighting of the member.
2. **A visit that found nothing still counts as effort,** in visits and in time, and is a sample in
   the estimate.
3. **The estimated total is never below the number seen,** and nor is either end of its range. A range
   always has two different ends.
4. **A site is finished only when every survey type is,** on its own visits.
5. **Every visit is in exactly one type's effort,** whatever is moved, renamed, removed or undone.
6. **An older site or backup opens with the same figures, verdicts and advice,** except where two of
   its spellings are now one name.
7. **A limit on a type's species only lowers that type's estimates.** It changes no count of visits,
   time or species seen, and excuses no habitat from its five visits or its planned seasons. A type with
   no limit has the same figures, verdicts and advice whatever limits the others have.

### Estimates, verdicts and advice

- **The estimate** is bias-corrected Chao2, from the species seen on just one or two visits, with a
  log-normal 95% range. It's rounded up, and the percentage complete is rounded down. It needs two
  visits and one species. Chao2 is a lower bound, and treats long and short visits alike.
- **With under two species seen once there's no range,** since it would have no width. The table says
  "n/a", the summary, overview and charts leave it out, and one limitation names each such place.
  That and the overview both say that species may still have been missed.
- **A habitat has had enough** after five visits that take in every planned season, if the target
  (90% unless you change it) is met and at most half its species were seen just once. With that
  effort and no finds at all, it's marked "Nothing found" and needs no more. The site has had enough
  when its pooled visits pass the same test and no habitat needs more. The report's limitations say
  why each unfinished habitat falls short, or why the site does if every habitat is finished.
- **The next visit** goes to a habitat with under five visits, or else to the least complete
  unfinished one, in the planned season that has had the least time there. Of seasons that tie, it takes
  the one that comes soonest.

### Visits

- **Seasons** are three whole months, in either hemisphere. A visit lasts from a minute to a day,
  and can't be dated in the future.
- **The form says what a visit adds** to its habitat's count without that visit. The log and the curve
  go by date, and by the groups that the site has now, so their figure for it can differ.
- **Undo** puts a deleted visit back as it was written, in its habitat under whatever name that has
  now. For that a site keeps a list of its habitats' renamings. If the habitat was removed meanwhile
  it comes back too, and a species that was respelled meanwhile has its old spelling on that visit.
- **The browser asks** before you reload or close a page whose form has unsaved changes.

### Entering species

- **A comma, a semicolon, a tab or a line break ends a record unless it's in brackets,** as in "Gull sp.
  (adult, winter)" or "Herring gull (Larus argentatus, adult)". There it's kept as a comma. A bracket
  that's never closed keeps nothing together, and a quote is just a part of its record.
- **Enter, leaving the field or saving ends whatever is typed,** even inside a bracket. Nothing that's
  entered later is joined to it.
- **An offered name is added** by a click, or by Enter once you've moved to it with the arrow keys.
  Enter in the empty field adds nothing else.
- **To correct a record,** click it, or press Backspace in the empty field for the last one. Only that
  record changes. Clearing its text removes it, and Escape puts it back as it was.

### Names

- **A name is vague** if it has sp., spp., indet., agg., cf., "unidentified", "possible", "probable"
  or a question mark, or is one word with the ending of a family or an order, such as Syrphidae or
  Diptera. So "Possible otter" is the same name as "Otter?". A bare "Carex" or "Odonata" isn't vague,
  and nor is "Syrphidae larva", so write "Carex sp." and "Syrphidae (larva)".
- **A slash makes a name vague,** unless it's in brackets or a remark, as in "Pipistrelle (45/55 kHz)".
  Its members are those that each side would have with a question mark. It's only in another group if
  every side is.
  - A side of just one word borrows the rest of its name, from the end of the last side or the start
    of the first. So "Common/Soprano pipistrelle" offers Common pipistrelle, and "Carex nigra/acuta"
    offers Carex acuta. In "Stoat/Weasel" there's nothing to borrow.
  - A longer side stands as it's written. The page can't tell that one word is a whole name, so
    Chiffchaff doesn't cover "Chiffchaff/Willow warbler" until you make it a member.
- **A record names nothing** if it's only a whole number, "nil", "none" or "nothing", in any case and
  with any punctuation that a spelling ignores. The form leaves it out. On a visit that's already
  saved it counts for nothing, and stays in the log until that visit is changed. "x3", "3?" and "Nil
  (rain)" are still read as names.
- **Spellings are one name** if they differ only in case, accents, spaces, hyphens, apostrophes, full
  stops, commas, colons, semicolons or the shape of their brackets. That includes leaving a space or a
  hyphen out, so Woodpigeon is Wood pigeon, and Cocksfoot is Cock's-foot. The log and backups keep
  each spelling, and the species list shows the earliest. Whether a record is vague, and what its remark
  is, are read from the record as it's written.
- **Any other difference makes another name.** The page doesn't know that an English and a Latin name
  are one species. "Herring gull" and "Herring gull (Larus argentatus)" are two until you merge them.
- **A numbered species is exact.** If "sp." is followed by just a bare number or a single letter, as in
  "Carex sp. 2" or "Carex sp. A", it's one particular species that has no name yet. "Carex sp. (2)" and
  "Carex spp. 2" are vague.

### Remarks and brackets

**A remark changes nothing in the counting,** or in a group's members. The visit log and backups keep each
remark. The species list and the report have the name once, without it.

**Whatever follows "sp." or "spp." is a remark,** as in "Newt sp. eggs", apart from the number or letter of
a numbered species. But "sp." starts no remark after a number or one of a few words that aren't groups, as
in "Great sp. woodpecker" and "f. sp.", or inside brackets that aren't at the end.

**Brackets at the end of a record** are read by the first of these that fits.

1. **After a vague name or a numbered species, they're a remark.** So "Unidentified gull (juvenile)" is
   "Unidentified gull", and "Carex sp. 2 (vegetative?)" is "Carex sp. 2". A question mark after the
   brackets is about the name, so "Carex sp. 2 (vegetative)?" is vague.
2. **If the record's only doubt is a question mark, "possible" or "probable" in them, they're a remark,**
   whatever else they say, and the name takes the doubt. So "Pine marten (scat?)" counts, and is listed,
   as "Pine marten?", and "Mallard (female?)" isn't exact.
3. **If they have any other doubt, they're part of the name, and make it vague,** as in "Sedge (Carex
   sp.)" or "Mallard (cf. female)". What follows "sp." in them is still a remark, so "Sedge (Carex sp.
   vegetative)" is "Sedge (Carex sp.)".
4. **Otherwise they're part of an exact name.** So "Pipistrelle (45 kHz)" and "Pipistrelle (55 kHz)" are
   two species, and so are Mallard and "Mallard (female)". It's no doubt if they hold a numbered species,
   as in "Sedge (Carex sp. 2)", or if "sp." is in the middle of a note that has a word such as "in" or
   "on" before it, as in "Wren (in Carex sp. tussock)".

### Groups

- **A group's members are guessed from their spelling,** by the genus or the last word, and from a short
  list of common British groups such as bats and ducks. The page has no taxonomy, so it doesn't know that
  a wren is a bird. The form warns when a vague name will count.
- **You can set a group's members** under Species, which overrides the guess either way. What you set is
  for every spelling of the name and of the group, and says nothing about any other name.
- **A member of a smaller group is in the wider one too,** even if you took it out of that. A pipistrelle
  that's taken out of "Bat sp." still covers it once "Pipistrelle sp." is recorded anywhere on the site.
- **Of two groups that are inside each other,** the later in the alphabet counts, ignoring spaces.
- **A name has the groups, and a group the members, that any of its spellings on the site gives.** So
  Hoverfly covers "Fly sp." only if it's also recorded as "Hover fly", and "Herring gull Larus argentatus"
  covers "Gull sp." only if it's also recorded with its brackets. A visit keeps both spellings.
- **A name always covers itself with a doubt,** however either is spaced, as Woodpigeon does "Wood
  pigeon?". A numbered species is in the group that it's named after, so "Moss sp. 1" covers "Moss sp.".
- **A name that ends in brackets is also in the groups of its parts.** Those are the words before the
  brackets, and the words inside each pair, both whole and up to any comma. A remark is no part. So "Herring
  gull (Larus argentatus)" covers both "Gull sp." and "Larus sp.", and "Mallard (female)" covers "Duck sp.".
- **A name that's vague because of a group in its brackets has that group's exact members.** So Carex
  nigra covers "Sedge (Carex sp.)". That includes any members that you set, and those of a smaller group.
  The brackets aren't taken for a group if they have a word such as "on" or "in", or end in a common word
  for a sex, an age or a sign. So "Teal (female)" doesn't cover "Mallard (cf. female)".

### Respelling

- **Respelling a name under Species keeps its remarks.** If the new name can't have one, each record that
  had a remark is quoted in its visit's notes.
- **A spelling that may give a name its groups** is only rewritten if you respell that name itself, and
  not if you save it as it stands or merge another name into it.

### Survey types

- **Each type is counted and judged by itself,** so in the rules above "the site" is one type's
  whole site. Spellings and groups' members are shared, even where a name is only in a group by way of
  another type's record. But only a type's own records cover a vague name in it.
- **With just one type,** only the site's form mentions types. A new site has one, called "General".
- **Names** are compared as habitats' are, and can't be blank or repeated. A new type starts at 90%, in
  every season. The last type, or one with visits, can't be removed.
- **A type covers every habitat** but those that you take out. The form refuses to take one out where
  the type has visits, or to leave a habitat in no type or a type with none of the site's habitats,
  whether by unticking or by removing. A visit that's logged, moved or undone into a habitat that was
  taken out puts it back. A habitat that's removed and comes back is new, so every type covers it.
- **The overview, the log and the report share one choice** of type, and a site opens on "All surveys".
  Species always has every record.
- **"All surveys"** totals the visits, time and species over all records, and gives no estimate or
  percentage. Its answer is "Not yet" while any type is unfinished, or "Not started" before any visit.
  A type that's marked "Nothing found" is finished.
- **Its next visit** ranks every type's suggestions together, and a tie goes to the type listed first.
  The tip for the current season only offers a type that plans it.
- **A new visit's form** starts on the type being viewed, or else you have to choose. "New here", "new to
  site" and what the visit adds are all for that type. If another tab removes it, you choose again.
- **Undo** follows a renamed type. A removed one comes back last in the list, as it was when it was
  removed, and for that a site keeps its removed types. If another has taken its name, the visit joins
  that one.
- **The table of visits** has a column for the type whenever the site has several, even in the report
  on one of them.
- **In the effort table for "All surveys",** each type's "Whole site" row stands out from its habitats.

### The most species possible

- **A type's limit** is a whole number from 1 to 9999, or blank for none, as in a new type or an older
  site. Backups keep it, and so does a type that Undo brings back.
- **An estimate or an end of a range that's above the limit comes down to it,** in each habitat, each
  season and the whole site. The percentage, verdict, advice, charts, forecast and number undiscovered
  follow. A place where most species were seen just once is still unfinished, even at 100%, since one
  misspelling can make up the number.
- **Rule 3 outranks the limit,** in two ways:
  - Where more species were seen than the limit allows, the estimate stops at the number seen, and so
    is 100%. The limit isn't refused, and nor is the visit.
  - If both ends of a range would come down to the same number, there's no range, and they say why.
- **A limit that has been passed is warned of,** so that you can check the limit and the names. That's
  beside the answer in the type's overview and in "All surveys", and in the report's limitations, even
  before there's an estimate. The warning gives the limit, and names the type if the site has several.
  It's enough that one habitat has passed it.
- **The report's method** gives each limit. One limitation for the type names each row whose estimate or
  range was lowered. The overview says so under "What's still out there", for the place that's charted.

### Older sites

- **A site from before survey types** has the single type "General", with the site's target and seasons.
- **The members that you set follow their records,** where those are now read as other names, as "Pine
  marten (scat?)", "Possible otter" and "Stoat/Weasel" are. What you set for "Carex sp." stays with it, even
  if its record is now read as "Carex sp. 2".
- **Members that were set for a name with a remark** now belong to the group, unless you said otherwise
  for the group itself.
- **If you made choices for two spellings that are now one name,** and they disagree, the later stands.
- **Which of two groups counts can change,** if they're inside each other and a space used to decide their
  order, as with "Sea duck sp." and "Seabird sp.".
- **Don't go back to an older build** once this one has saved a site. One from before survey types can't
  read the site or its backup, says so, and leaves it as it is. One from before limits ignores a type's
  limit, and drops it if it saves. One that took Woodpigeon and Wood pigeon for two names ignores any
  choice of members that's about a name of several words.

## Limits

The text can't always settle what you meant, so the page keeps to the rules above, even where they give a
figure that you wouldn't. Respelling a name or setting a group's members mends most of those.

**Figures**

- A visit that's logged twice can finish a survey early, since its species no longer look rare. So
  can a misspelling that brings the count up to a type's limit. Nothing warns of either.
- A habitat can show more species than the site, if one species elsewhere covers two of its vague names.

**Names**

- "poss.", "possibly", "probably" and "or" don't make a name vague, so "Possibly otter" counts beside
  Otter. Write "Otter?" or "Smooth/Palmate newt".
- A count after an exact name makes another species, so "Wren x3" counts beside Wren.
- A pasted list keeps its numbers and bullets, so "1. Wren" and "• Wren" count beside Wren too.
- "Myotis sp./Plecotus sp." is read as just "Myotis sp.", so it counts beside Plecotus auritus. Write
  "Myotis/Plecotus sp.".
- "Unidentified sp." names nothing and is dropped, while "Nothing found" and "n/a" each count as a species.
- Numbers are run together as words are, so "Moth 1-2" and "Moth 1.2" are the same name as "Moth 12".
- The page can't tell every "sp." that's short for another word from a group's, so write "Heath
  spotted-orchid" in full.
- In one pasted or typed list, a bracket that's left open takes in the names up to any stray one that
  closes it.

**Groups**

- A guessed group can hide a real find. Blue tit covers the butterfly "Blue sp.", and Ragged-robin covers
  "Robin?".
- A guess can miss a member too. Herring gull doesn't cover "Unidentified gulls" or "Large gull sp.", and
  Greylag goose doesn't cover "Geese sp.".
- The page can't tell a second name in brackets from a note. So "Mistletoe (on oak)" covers "Oak sp.", "Fox
  (scat)" covers "Badger (cf. scat)", and Carex nigra covers "Wren (Carex sp. tussock)".
- A respelled group's members are guessed afresh. Changing "Gull sp." to "Laridae" loses Herring gull,
  though the form showed it, and the count goes up until you put it back.

**Forms and tabs**

- A member that's typed under "Members of this group", but not picked, is dropped without a word.
- Escape closes the site's form and a name's form without asking.
- A habitat can be called "Whole site", and the report then has two rows of that name.
- Habitats can't swap names, or be renumbered, in one save. Changing Pond 1 to Pond 2 and Pond 2 to
  Pond 3 is refused with "Two habitats can't have the same name." Rename them one at a time, by way of a
  spare name for a swap.
- An open form doesn't always keep what another tab did to its habitat or its visit. It saves only
  what you changed in it, and if both tabs changed the same field, or save at the very same moment, the
  later save usually wins. But:
  - If both rename a habitat, the earlier name stays, and the later form closes as if it had saved.
  - A visit that's saved to a habitat which the other tab has renamed brings the old name back, and the
    effort is split between the two.
  - Saving the form of a visit that the other tab has deleted brings it back, without a word.
  - If the other tab changed just the case of a habitat's name, the site's form is refused as having two
    habitats of the same name.
- Deleting a site discards a half-filled visit to it in another tab, without saying why.
- When storage is full, the page says that a visit is logged as well as that it couldn't be saved.

## What's proved

The claims are in site/src/rules/, and `stet prove` proves them. They start from the records as they were
cut and read, so each relies on the jobs that are [only tested](#what-you-can-rely-on).

**Survey types**

- Every visit belongs to just one listed type, which covers its habitat, and no change can undo that.
  It's in that type's effort and in no other's.
- The site is finished just when every type's whole site is. It's never finished unless every type has
  had five visits of its own to each habitat that it covers, with one in each of its seasons. That the
  screens' answer and the report's last row follow this is only tested.
- Each type has figures for just the habitats that it covers, and is judged against its own target,
  seasons and limit. Below, "the site and each habitat" means one type's visits there, though all types
  share their groups. The rules on species and effort hold for the totals of "All surveys" too.
- A list of types is refused, and nothing changes, just if it's empty, has a blank or repeated name,
  leaves a visit without its type or its habitat, or leaves a habitat in no type or a type with none
  of the site's habitats. Whatever the site's form saves has passed that. Which reason is given, and
  turning the form's ticks into habitats, are only tested.
- Moving visits changes only their type. If a visit is saved or moved into a habitat that its type had
  left out, that type covers the habitat again, and no other type or habitat is affected. A renamed
  habitat stays out of the types that had left it out.
- Undo puts a visit back with its date, time, weather, records and notes, in its own type if the site
  still has that, and keeps every other visit. Which habitat it goes back to, and bringing back a removed
  type, are only tested.
- An older site becomes one type with the plan, the habitats, the visits and the choices of members
  that it had. That it then shows the same figures as before is only tested.

**Species**

- For the site and each habitat, the species counted are exactly the names in its saved records, less
  the vague ones that have a member there. So a saved name that isn't read as vague always counts, and
  none is counted that wasn't recorded. A place where any record names something has at least one
  species.
- Adding a vague name where a member is already recorded never raises the count, even if it changes
  which groups other names are in.
- A name is in a group in just these four ways. Groups that are inside each other count as one. The list
  of members under Species is only tested.
  - You put it in, and haven't since taken it out.
  - You've said nothing, and one of its spellings on the site, or a part of one, suggests one of the
    group's.
  - It's in a smaller group that's inside this one, and that's recorded somewhere on the site.
  - It isn't vague, you haven't taken it out, and it belongs to the group in this one's brackets, as
    Carex nigra does for "Sedge (Carex sp.)".
- Two logs with the same records in a habitat and on the site, and the same choices of members, have
  the same count there, whatever order they're in.
- The number of species that the form says a visit adds is its type's count in its habitat once it's
  saved, less the count without it. This supposes that no two visits have the same id, which no change
  can bring about. The labels on the form's names, such as "new here", are only tested.

**Effort**

- For the site and each habitat, the visits and minutes are those in the log, whatever they found, and
  so are each season's. Every visit belongs to a listed habitat.
- Each point of a curve has the time and the species of the visits up to it, in order of date, and
  what it gained is the difference from the point before.
- The form never refuses a visit for having found nothing. It does refuse one that has no listed type,
  is dated after today, or lasts under a minute or over a day.

**Estimates and advice**

- With no limit, the estimate is Chao2 rounded up, for the numbers of species that the log has on one
  and two visits, and there's a range just when two or more species were seen once. How far apart its
  ends are, and the forecast, are only tested.
- With a limit, each of those figures that's above it comes down to it, or to the number seen if that's
  more. The range goes just if its ends would then meet. That holds for the site, each habitat and each
  season, though which visits a season's estimate is drawn from is only tested. So are the sentences
  that say what was lowered.
- A type has a warning for its overview just if its whole site or one of its habitats has seen more
  species than its limit. What the warning says, and that each overview and the report show one, are only
  tested.
- For the site and each habitat, with any limit or none, neither the estimate nor either end of its
  range is below the number seen, and the ends always differ. All that's said above of species and
  effort, and below of verdicts and advice, holds with a limit too.
- A habitat or the site is judged to have had enough, or marked "Nothing found", exactly when the rule
  above says so. Nothing is called finished with under five visits or a planned season left out, and
  nor is a site that has an unfinished habitat.
- The ranking behind the advice has every unfinished habitat, in the order given above, and no finished
  one while any is unfinished. It's empty only if the site is finished or has no habitats. The season
  chosen is a planned one with the least time spent.
- For all surveys, the ranking has each type's suggestions and no others, in that same order, and a tie
  goes to the type listed first. The tip for the current season is never for a type that doesn't plan
  it. Which habitat the tip picks is only tested.

**Changes**

- Entering records in the form, or correcting one, keeps every other record letter for letter, and adds
  none but those that were entered. Each of those is kept, unless it's a repeat or names nothing.
- Saving a visit keeps its date, time, weather and notes, its habitat in the site's own spelling, and
  every name in its records, with all that their spellings say about groups. That it keeps each of a
  name's remarks is only tested. No other visit changes. Deleting a visit removes only that one.
- When two tabs' lists for one visit are merged, a record is left out just if one of them took it out.
- Renaming one habitat takes its visits with it, and changes nothing else about any visit. Saving the
  site's form changes nothing about a visit but its habitat. That the form accepts and carries out the
  habitats that you add, rename and remove is only tested.
- The site's form starts from the site's own name and hemisphere, and each type's name, target, seasons
  and limit. It saves the limit that was typed, and refuses one just if it's neither blank nor a whole
  number from 1 to 9999.
- Respelling a name keeps every visit's date, habitat, time and weather, and its records of any name but
  the old and the new. What becomes of the records and groups of those two, and of the visit's notes, is
  only tested.
- Once a backup has been read, all of its visits are restored with their types, dates, time, weather and
  notes, and every record letter for letter. So are its types, in order, with their names, targets,
  seasons and limits. Writing and reading the file are only tested. So is restoring its choices of
  members and its habitats, including which one each visit is in and which each type covers.
- A backup is refused if two visits have the same id. If it can be read, and has a single named type that
  covers every habitat, it's refused for nothing else. Refusing faulty types is only tested.
- An older site's choices of members are carried over to today's names just once. That never happens to a
  new site, and changes no visit. A choice is carried over if its member and its group are both recorded.
  Working out the old names and the new is only tested. So are a choice that was made for a name with its
  remark, any other choice, and which wins if two then disagree.
- The page's code for deleting a site runs only after a confirmation. This one relies on Stet's
  experimental model of a page.

## What's checked as it runs

A saved site or a backup is refused if a visit's habitat or type isn't listed, if a visit's type doesn't
cover its habitat, if a type has no planned season, or if a time, a temperature, a target or a limit is
out of range. A saved site that can't be read is reported, and left as it is. If it's the example, that
starts afresh and is saved beside it.

## What's only tested

`stet test` runs the tests. They alone check all that's drawn, worded, saved or exported, what each key or
click does, and that each screen passes the right values to the rules.

Page tests read back the figures, curves, tables and files, and compare them with answers that were
worked out separately.

Generated runs of saves, edits, deletions, respellings, choices of members and backups are compared with
a plain model, and so are generated surveys whose names have brackets. Those runs have two types and move
visits between them. Others add, rename and remove types and habitats, some from a form that's out of date,
and check where each visit is counted after every step.

Generated surveys are also counted with and without remarks, counts and nils, with a question mark for
their doubted brackets, and in another order. The report on each unfinished one has to give a reason.
Others are worked out with and without a limit, which has to lower just that type's estimates, and the
report has to name just the rows that changed. Others have names that are spaced in every way, or are
opened in the page to see which limits it warns of. Six drawn runs of typing, pasting, correcting and
choosing in the species field are compared with a plain list.

Other tests cover mistakes in forms, two tabs, full or damaged storage, a phone's width, printing,
random clicking, and a site with 300 visits, in one type and in six.

slow/plant_mistakes.py plants each mistake in slow/mistakes.txt in a copy of the page, and fails unless
a test notices. They're in the displays, the handlers and the wording. It takes about a quarter of an
hour, so run it by hand after changing those.

Nothing tests the warnings for a browser that forbids storage or copying altogether, since the test
browser can't do that. For the same reason, dropping text in the species field, and going to another
window in the middle of a name, were only tried by hand.

## The code

Paths here are under site/src. `stet release` writes the finished site to site/dist.

- **rules/** has plain functions and their claims. A `survey` becomes `samples`, which are counted by
  `tally` and `progress`, and lead to an `estimate`, a `verdict` and `advice`. An `analysis` has those for
  one of the `survey_types`, and `results` has them all. `wording`, `limit_wording` and `report` put them
  into words.
- **rules/survey.stet** is the saved site. Its parts in rules/survey/ have its `habitats`, `undo`,
  `respelling` and `older_sites`. The last lists each older form, and the order in which they're brought up
  to date. A *ruling* is one of the user's choices of a group's members.
- **rules/names.stet** reads a record, in the layers that are in rules/names/. `spelling` guesses a name's
  groups from its `Words`, and `groups` places it among them, each by its `NameKey`.
- **Five files in rules/ are only for the proofs.** `membership` and `counting` say what a group and a
  species are, `fidelity` ties the figures to the log, and `promises` and `type_promises` state the rules
  for a whole site. They and the tests' plain models look like copies of the code on purpose, so that one
  slip can't change both. Keep them apart from it.
- **sites.stet** has the saved state, and **views/** has the screens.
- **The tests** of a module or a view are beside it. Those at the top of site/src each follow one subject
  through the whole page. The page tests share steps.tests, all tests share rules/helpers.tests, and
  rules/saved_sites.tests has older sites, written out as they were saved.

At the top of the project, saved/ records the layout of what's stored, and proofs/ has the proofs that took
a long search.

It uses Stet's look, data_table, combobox, dialog, toasts, tabs, menus, uploads and icons. The charts
are drawn by hand, since there's no part for them. These parts were left:

- combobox's MultiSelect for a visit's species, because it cuts a record at a comma in its brackets, and
  picks a name on Enter when nothing is typed. That field has combobox's list, under chips of its own.
- tooltips, because a visit's story stays under the chart, where a finger or a keyboard can reach it.
- tree_view, because a name can be in several groups, so they aren't a tree.
- extra/undo, because restoring a whole earlier site would erase another tab's work.
- data_table's own filter for the log's survey type, because the log shares its choice with the overview
  and the report, and a new visit starts on it.
- shortcuts, because there's only one frequent command, and its button is on every screen.
