// However a name's brackets are written, and in whatever order it's logged, the survey must count
// as a plain model does.
import ./analysis { Analysis }
import ./backup
import ./helpers { analysis_of, name, preview_of, ruling, survey_of, visit_to }
import ./names { NameKey }
import ./preview { Preview }
import ./survey { Survey }
import ./visit { Visit }

// The species and groups of the model. A vague one may hold another in its brackets.
table Kind    | written: Str                        | is_vague: Bool | holds: Str {
  latin_gull  | "Herring gull Larus argentatus"     | false          | ""
  plain_gull  | "Herring gull"                      | false          | ""
  natterers   | "Myotis nattereri (Natterer's bat)" | false          | ""
  low_call    | "Pipistrelle (45 kHz)"              | false          | ""
  gull        | "Gull sp."                          | true           | ""
  larus       | "Larus sp."                         | true           | ""
  bat         | "Bat sp."                           | true           | ""
  myotis      | "Myotis sp."                        | true           | ""
  mouse_eared | "Bat (Myotis sp.)"                  | true           | "Myotis sp."
  seabird     | "Seabird (Gull sp.)"                | true           | "Gull sp."
}

// The groups that each spelling gives are written out by hand.
table Find    | written: Str                        | kind: Kind   | groups: Str {
  latin_gull  | "Herring gull (Larus argentatus)"   | :latin_gull  | "Gull sp., Larus sp."
  run_on_gull | "Herring gull Larus argentatus"     | :latin_gull  | ""
  misplaced   | "Herring gull Larus (argentatus)"   | :latin_gull  | "Larus sp."
  plain_gull  | "Herring gull"                      | :plain_gull  | "Gull sp."
  natterers   | "Myotis nattereri (Natterer's bat)" | :natterers   | "Myotis sp., Bat sp."
  low_call    | "Pipistrelle (45 kHz)"              | :low_call    | "Bat sp."
  gull        | "Gull sp. (chasing a bat)"          | :gull        | ""
  larus       | "Larus sp."                         | :larus       | "Gull sp."
  bat         | "Bat sp."                           | :bat         | ""
  myotis      | "Myotis sp."                        | :myotis      | "Bat sp."
  mouse_eared | "Bat (Myotis sp.)"                  | :mouse_eared | "Myotis sp., Bat sp."
  seabird     | "Seabird (Gull sp.)"                | :seabird     | "Gull sp."
}

type Finds = List<Find> where it.size <= 6
data Said { member: Kind, group: Kind, is_member: Bool }
type Sayings = List<Said> where it.size <= 6

// The first two visits are to the pond, and the third to the wood.
data Model { visits: [Finds; 3], said: Sayings }

fn logged(number: Int, finds: [Find]) -> Visit {
  Visit {
    ..visit_to(if number < 2 { "Pond" } else { "Wood" }, "2026-05-1{number}", ""),
    found: finds.map(find => Text(find.written)),
  }
}

fn Model.site(self) -> Survey {
  var site = survey_of(List.filled_by(3, i => logged(i, @visits[i])))
  for said in @said {
    if not said.group.is_vague { continue }
    site.rule(ruling(said.member.written, said.group.written, is_member: said.is_member))
  }

  site
}

fn Model.finds(self) -> List<Find> { @visits[0] + @visits[1] + @visits[2] }

// Whether the first is a member of the second, given the groups that it's known to be in so far.
fn Model.is_member(self, kind: Kind, group: Kind, known: [Kind]) -> Bool {
  if kind == group or not group.is_vague { return false }
  @said.last_where(said => said.member == kind and said.group == group)?.is_member
    else (@finds()
        .any(find => find.kind == kind and find.groups.split_text(", ").has(group.written))
      or (not kind.is_vague and known.any(held => held.written == group.holds)))
}

// A group that isn't recorded can have members, but passes none on to the groups that it's in.
fn Model.groups_of(self, kind: Kind) -> List<Kind> {
  var known = List<Kind>()
  for _ in Kind.all {
    links = known.filter(group => @finds().any(find => find.kind == group))
    known = Kind.all.filter(group => {
      @is_member(kind, group, known) or links.any(link => @is_member(link, group, []))
    })
  }

  known
}

// Of groups that are inside each other, the last in the alphabet is the one that counts.
fn Model.covers(self, member: Kind, group: Kind) -> Bool {
  @groups_of(member).has(group)
    and (not @groups_of(group).has(member) or name(member.written).key > name(group.written).key)
}

fn Model.species_among(self, finds: [Find]) -> List<NameKey> {
  here = Kind.all.filter(kind => finds.any(find => find.kind == kind))
  counted = here.filter(kind => not here.any(member => @covers(member, kind)))
  counted.map(kind => name(kind.written).key).sorted()
}

fn Model.pond(self) -> List<NameKey> { @species_among(@visits[0] + @visits[1]) }

// The species of the pond, of the wood and of the whole site.
fn species_of(site: Survey) -> List<List<NameKey>> {
  analysis = analysis_of(site)
  (analysis.habitats + [analysis.site]).map(
    it => it.progress.tally.species().map(taxon => taxon.name.key).sorted()
  )
}

test "each habitat has the species of a plain model, and so does a backup" (model: Model) {
  set_time_limit(120s)
  expected = [
    model.pond(),
    model.species_among(model.visits[2]),
    model.species_among(model.finds()),
  ]
  expect species_of(model.site()) == expected
  expect backup.restore(backup.write(model.site())).map(species_of) == expected.list()
}

test "the order of the names and of the visits changes no species" (model: Model) {
  var reversed = model
  reversed.visits.swap(0, 1)
  for edit finds in reversed.visits { finds.reverse() }
  expect species_of(reversed.site()) == species_of(model.site())
}

test "the form says what a plain model does of a visit that's edited" (model: Model, finds: Finds) {
  set_time_limit(120s)
  (site, edited) = (model.site(), logged(1, finds))
  promised = preview_of(site, edited.id, "Pond", edited.found)
  var without = model, saved = model
  without.visits[1] = []
  saved.visits[1] = finds
  expect promised.gained == saved.pond().size - without.pond().size
  for find in finds {
    is_counted = saved.pond().has(name(find.written).key)
    expect (promised.standings[find.written] is :covered(_)) == not is_counted
  }
}

table Member | written: Str                     | group: Str {
  english    | "Herring gull"                   | "Gull sp."
  latin      | "Lissotriton vulgaris"           | "Lissotriton sp."
  unobvious  | "Mallard"                        | "Duck sp."
  translated | "Carex nigra"                    | "Sedge sp."
  numbered   | "Carex sp. 2"                    | "Carex sp."
  in_family  | "Marmalade hoverfly (Syrphidae)" | "Syrphidae"
  bracketed  | "Pipistrelle (45 kHz)"           | "Bat sp."
}

table Wrapping | open: Str | close: Str {
  round        | " ("      | ")"
  tight        | "("       | ")"
  square       | " ["      | "]"
  dotted       | " ("      | ")."
}

type Asides = List<(Member, Wrapping)> where it.size <= 3

test "a member covers its group whatever brackets follow it, or are put round it" (
  member: Member,
  asides: Asides,
  wrapping: Wrapping,
) {
  after = asides.map(((other, way)) => "{way.open}{other.written}{way.close}").join("")
  for written in [
    "{member.written}{after}",
    "Something else{wrapping.open}{member.written}{wrapping.close}{after}",
  ] {
    counted = species_of(survey_of([visit_to("Pond", "2026-05-01", "{written},{member.group}")]))
    expect counted[0] == [name(written).key]
  }
}

// What she may note of a species, when she's sure of it and when she isn't.
table Note | sure: Str                | unsure: Str {
  sex      | "female"                 | "female?"
  age      | "Juv."                   | "juv.?"
  both     | "2 adult males"          | "2 adult males?"
  stage    | "larvae"                 | "cf. larvae"
  sign     | "heard"                  | "heard?"
  host     | "on Malus sylvestris"    | "on Malus sp."
  food     | "larva on Urtica dioica" | "larva on Urtica sp."
  place    | "Under bark"             | "Under bark?"
}

data Noted { note: Note, is_sure: Bool, wrapping: Wrapping }

test "species are as many as they were, whatever she notes of each" (notes: [Noted; 3]) {
  found = List.filled_by(3, i => {
    Noted { note, is_sure, wrapping } = notes[i]
    said = if is_sure { note.sure } else { note.unsure }
    "{["Peacock", "Red admiral", "Comma (Polygonia c-album)"][i]}{wrapping.open}{said}{wrapping.close}"
  })

  expect species_of(survey_of([visit_to("Wood", "2026-05-01", found.join(","))]))[0].size == 3
}
