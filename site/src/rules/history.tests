// Runs generated changes on a survey and on a plain model of one, and compares what they count.
import ./backup
import ./checklist
import ./helpers { bats, birds, birds_and_bats, name, ruling, visit_to }
import ./preview { Preview }
import ./progress { Progress }
import ./results { Results }
import ./survey { Survey }
import ./tally { Counts }
import ./visit { Visit }

// Each name's own group is written out by hand. The pipistrelle is only a bat by way of its group.
table Beast       | written: Str         | is_vague: Bool | group: Str {
  wren            | "Wren"               | false          | ""
  low_call        | "Pipistrelle 45 kHz" | false          | "Pipistrelle sp."
  any_pipistrelle | "Pipistrelle sp."    | true           | "Bat sp."
  any_bat         | "Bat sp."            | true           | ""
  any_mammal      | "Mammal sp."         | true           | ""
}

table Place | written: Str {
  wood      | "Wood"
  pond      | "Pond"
}

type Kind = for_birds | for_bats

fn Kind.type_id(self) -> Text {
  if self == :for_birds { birds().id } else { bats().id }
}

type Slot = first | second | third
type Finds = List<Beast> where it.size <= 4
data Outing { slot: Slot, kind: Kind, place: Place, is_long: Bool, finds: Finds }

type Change =
  | save(Outing)
  | delete(Slot)
  | move(Slot, Kind)
  | respell(from: Beast, to: Beast)
  | rule(member: Beast, group: Beast, is_member: Bool)
  | restore

// There are always some visits to begin with, so that the changes have something to act on.
data History { start: [Outing; 3], changes: Changes }
type Changes = List<Change> where it.size <= 8

data Model { outings: List<Outing> = [], rulings: List<(Beast, Beast, Bool)> = [] }

fn Outing.minutes(self) -> Int {
  if @is_long { 90 } else { 20 }
}

fn Outing.records(self) -> Text { @finds.map(beast => Text(beast.written)).join(",") }

fn Outing.logged(self) -> Visit {
  Visit {
    ..visit_to(@place.written, "2026-05-1{Int(@slot)}", @records(), minutes: @minutes()),
    id: @slot.name,
    type_id: @kind.type_id(),
  }
}

fn change_site(edit site: Survey, change: Change) {
  match change {
    :save(outing) => site.save_visit(outing.logged())
    :move(slot, kind) => site.move_visits([Text(slot.name)], kind.type_id())
    :delete(slot) => site.remove_visit(slot.name)
    :respell(from, to) => site.rename_species(name(from.written), to.written)
    :rule(member, group, is_member) => if group.is_vague {
      site.rule(ruling(member.written, group.written, is_member: is_member))
    }
    :restore => site = backup.restore(backup.write(site)) else panic("a backup can be restored")
  }

  // The page does this after every change.
  site = site.up_to_date()
}

fn Model.change(edit self, change: Change) {
  match change {
    :save(outing) => {
      @outings.retain(other => other.slot != outing.slot)
      @outings.push(outing)
    }
    :move(slot, kind) => for edit outing in @outings {
      if outing.slot == slot { outing.kind = kind }
    }
    :delete(slot) => @outings.retain(other => other.slot != slot)
    :respell(from, to) => {
      for edit outing in @outings {
        outing.finds = outing.finds.map(it => if it == from { to } else { it })
      }

      @rulings = @rulings.map(((member, group, is_member)) => {
        (
          if member == from { to } else { member },
          if group == from and to.is_vague { to } else { group },
          is_member,
        )
      })
    }
    :rule(member, group, is_member) => if group.is_vague {
      @rulings.push((member, group, is_member))
    }
    :restore => {}
  }
}

fn Model.is_inside(self, beast: Beast, group: Beast, links: Int = 3) -> Bool {
  if not group.is_vague or not @outings.any(outing => outing.finds.has(group)) { return false }
  @is_directly_in(beast, group)
    or (links > 0
      and Beast.all.any(
        it => @is_directly_in(it, group) and @is_inside(beast, it, links: links - 1)
      ))
}

fn Model.is_directly_in(self, beast: Beast, group: Beast) -> Bool {
  @rulings.last_where(said => said.0 == beast and said.1 == group)?.2
    else (beast.group == group.written)
}

// Of groups that are inside each other, the last in the alphabet is the one that counts.
fn Model.covers(self, member: Beast, group: Beast) -> Bool {
  @is_inside(member, group) and (not @is_inside(group, member) or member.written > group.written)
}

fn Model.counts(self, outings: [Outing]) -> Counts {
  listed = Beast.all.filter(beast => outings.any(outing => outing.finds.has(beast)))
  times = listed
    .filter(beast => not listed.any(member => @covers(member, beast)))
    .map(beast => outings.count(outing => outing.finds.has(beast)))
  Counts {
    visits: outings.size,
    seen: times.size,
    once: times.count(n => n == 1),
    twice: times.count(n => n == 2),
  }
}

fn Model.alongside(self, other: Outing) -> List<Outing> {
  @outings.filter(outing => outing.place == other.place and outing.kind == other.kind)
}

fn expect_same_figures(shown: Progress, model: Model, kind: Kind?, habitat: Text?) {
  outings = model.outings
    .filter(outing => kind is none or kind == outing.kind)
    .filter(outing => habitat is none or habitat == outing.place.written)
    .sorted_by(outing => Int(outing.slot))
  expect shown.tally.counts() == model.counts(outings)
  expect shown.tally.minutes == outings.sum(outing => outing.minutes())
  expect shown.steps.map(step => step.seen)
    == List.filled_by(outings.size, i => model.counts(outings[..i + 1]).seen)
}

fn History.steps(self) -> List<Change> {
  @start.map(outing => Change.save(outing)).list() + @changes
}

test "after any changes, each type's figures are those of a plain model" (history: History) {
  var site = birds_and_bats([]), model = Model {}
  for change in history.steps() {
    change_site(edit site, change)
    model.change(change)
    results = Results.of(site)
    expect_same_figures(results.pooled, model, none, none)
    for i, kind in Kind.all {
      for shown in results.types[i].habitats + [results.types[i].site] {
        expect_same_figures(shown.progress, model, kind, shown.habitat)
      }
    }

    // The list of species works out for itself which names count.
    counted = checklist.entries(results).count(entry => entry.covered_by is none)
    expect counted == model.counts(model.outings).seen
  }
}

test "the form's gain is what the visit adds to its habitat's count" (
  history: History,
  next: Outing,
) {
  var site = birds_and_bats([]), model = Model {}
  for change in history.steps() {
    change_site(edit site, change)
    model.change(change)
  }

  logged = next.logged()
  catalog = Results.of(site).catalog
  promised = Preview.of(catalog, site, logged.id, logged.type_id, next.place.name, logged.found)
  model.change(:delete(next.slot))
  without = model.counts(model.alongside(next)).seen
  model.change(:save(next))
  here = model.alongside(next)
  expect promised.gained == model.counts(here).seen - without
  for beast in next.finds {
    is_covered = here.any(outing => outing.finds.any(member => model.covers(member, beast)))
    expect (promised.standings[beast.written] is :covered(_)) == is_covered
  }
}
