// However she spaces or hyphenates a name, the survey must count as a plain model does.
import json
import ./backup
import ./helpers { analysis_of, survey_of, visit_to }
import ./saved_sites { saved_ruling }
import ./survey { Survey }

const syllables: List<List<Text>> = [
  ["Wood", "pigeon"],
  ["Ox", "eye", "daisy"],
  ["Ox", "lip"],
  ["Cock's", "foot"],
  ["Pipistrelle (45", "kHz)"],
  ["Pipistrelle (55", "kHz)"],
  ["Water", "cress sp. 1"],
  ["Water", "cress sp. 2"],
  ["None", "so", "pretty"],
]

table Gap  | written: Str {
  left_out | ""
  space    | " "
  hyphen   | "-"
  dash     | "–"
  unbroken | "\u{a0}"
}

type Species = Int where 0 <= it < syllables.size
data Spelled { species: Species, gaps: [Gap; 2] }
type Outing = List<Spelled> where it.size <= 5

fn Spelled.written(self) -> Text {
  pieces = syllables[@species]
  pieces[0] + List.filled_by(pieces.size - 1, i => "{@gaps[i].written}{pieces[i + 1]}").join("")
}

test "exact names are one species just if they have the same letters" (outings: [Outing; 3]) {
  site = survey_of(List.filled_by(3, i => {
    visit_to("Wood", "2026-05-1{i}", outings[i].map(it => it.written()).join(","))
  }))

  times = List.filled_by(syllables.size, species => {
    outings.count(outing => outing.any(it => it.species == species))
  })

  counts = analysis_of(site).site.progress.tally.counts()
  expect (counts.seen, counts.once, counts.twice)
    == (times.count(n => n > 0), times.count(n => n == 1), times.count(n => n == 2))

  // Only a space in place of a hyphen makes a record a repeat.
  for i, outing in outings {
    spellings = outing.map(it => {
      (it.species, it.gaps[..syllables[it.species].size - 1].map(gap => gap == :left_out))
    })

    expect site.visits[i].found.size == Set.of(spellings).size
  }
}

type Kind = pigeon | hoverfly | marmalade | midges | any_pigeon | any_hoverfly | any_fly | doubted

// Each key is the one that the page saved for that spelling, when it was a name of its own. The
// spellings of the groups that each gives are written out by hand.
table Find     | written: Str          | key: Str              | kind: Kind    | groups: Str {
  woodpigeon   | "Woodpigeon"          | "woodpigeon"          | :pigeon       | "Pigeon sp., Woodpigeon?, Wood pigeon?"
  wood_pigeon  | "Wood pigeon"         | "wood pigeon"         | :pigeon       | "Pigeon sp., Woodpigeon?, Wood pigeon?"
  hoverfly     | "Hoverfly"            | "hoverfly"            | :hoverfly     | "Hoverfly sp., Hover-fly sp."
  hover_fly    | "Hover fly"           | "hover fly"           | :hoverfly     | "Hoverfly sp., Hover-fly sp., Fly sp."
  marmalade    | "Marmalade hoverfly"  | "marmalade hoverfly"  | :marmalade    | "Hoverfly sp."
  hyphenated   | "Marmalade hover-fly" | "marmalade hover fly" | :marmalade    | "Hover-fly sp., Fly sp."
  midges       | "Small Diptera"       | "small diptera"       | :midges       | ""
  any_pigeon   | "Pigeon sp."          | "pigeon"              | :any_pigeon   | ""
  closed_group | "Hoverfly sp."        | "hoverfly"            | :any_hoverfly | ""
  open_group   | "Hover-fly sp."       | "hover fly"           | :any_hoverfly | "Fly sp."
  any_fly      | "Fly sp."             | "fly"                 | :any_fly      | ""
  closed_doubt | "Woodpigeon?"         | "woodpigeon"          | :doubted      | "Pigeon sp."
  open_doubt   | "Wood pigeon?"        | "wood pigeon"         | :doubted      | "Pigeon sp."
}

fn Find.is_vague(self) -> Bool { @written.ends_with("sp.") or @written.ends_with("?") }

type Finds = List<Find> where it.size <= 6
data Said { member: Find, group: Find, is_member: Bool }
type Sayings = List<Said> where it.size <= 6

// She only sets exact names as members here, so no two groups are inside each other.
data Model { wood: Finds, pond: Finds, said: Sayings }

fn Model.choices(self) -> List<Said> {
  @said.filter(it => it.group.is_vague() and not it.member.is_vague())
}

fn Model.with_spaced_keys(self) -> Text {
  var site = survey_of([("Wood", @wood), ("Pond", @pond)].map(((habitat, finds)) => {
    visit_to(habitat, "2026-05-01", finds.map(find => Text(find.written)).join(","))
  }))

  for it in @choices() {
    site.rule(saved_ruling(it.member.key, it.group.key, it.is_member))
  }

  json.encode(site)
}

// Her latest choice for any of their spellings decides, or else any spelling of each on the site.
fn Model.is_directly_in(self, member: Kind, group: Kind) -> Bool {
  spellings = (@wood + @pond).filter(find => find.kind == group)
  if spellings.is_empty() { return false }
  @choices().last_where(it => it.member.kind == member and it.group.kind == group)?.is_member
    else (@wood + @pond).any(find => {
      find.kind == member and spellings.any(it => find.groups.split_text(", ").has(it.written))
    })
}

fn Model.seen_among(self, finds: [Find]) -> Int {
  here = Kind.all.filter(kind => finds.any(find => find.kind == kind))
  here.count(group => not here.any(member => {
    @is_directly_in(member, group)
      or Kind.all.any(link => @is_directly_in(member, link) and @is_directly_in(link, group))
  }))
}

test "an older site has the groups of all its spellings, and her latest choices" (model: Model) {
  set_time_limit(120s)
  opened = json.decode<Survey>(model.with_spaced_keys()).up_to_date()
  for site in [opened, backup.restore(model.with_spaced_keys()) else panic("it's a backup")] {
    analysis = analysis_of(site)
    expect (analysis.habitats + [analysis.site]).map(it => it.progress.seen())
      == [model.wood, model.pond, model.wood + model.pond].map(finds => model.seen_among(finds))
  }

  expect json.decode<Survey>(json.encode(opened)).up_to_date() == opened
}
