// Runs generated changes to a site's types, and checks each against the rules as she'd put them.
import ./backup
import ./helpers { visit_to }
import ./results { Results }
import ./setup { Setup }
import ./survey { Deletion, Survey }
import ./visit { Visit }

// A position in a list, which wraps round.
type Pick = Int where 0 <= it <= 2
type Word = alder | birch | cedar

type Edit =
  | add_type(Word)
  | rename_type(Pick, Word)
  | remove_type(Pick)
  | toggle(of_type: Pick, habitat: Pick)
  | add_habitat(Word)
  | rename_habitat(Pick, Word)
  | remove_habitat(Pick)

// A form that `is_stale` was opened before the previous change, as it might be in another tab.
type Change =
  | log(of_type: Pick, habitat: Word)
  | move(Pick, to: Pick)
  | delete(Pick)
  | undo
  | set_up(first: Edit, second: Edit?, is_stale: Bool)

type Changes = List<Change> where it.size <= 16

fn Setup.make(edit self, change: Edit, site: Survey, new_id: Str) {
  match change {
    :add_type(word) => {
      @add_type(new_id)
      @types[@types.size - 1].name = word.name
    }
    :rename_type(pick, word) => @types[pick % @types.size].name = word.name
    :remove_type(pick) => _ = @remove_type(copy @types[pick % @types.size], site) catch _ {}
    :toggle(pick, habitat) => {
      edit line = @types[pick % @types.size]
      line.choose_habitat(habitat, line.left_out.has(habitat))
    }
    :add_habitat(word) => {
      _ = @add_line()
      @habitats[@habitats.size - 1].name = word.name
    }
    :rename_habitat(pick, word) => if pick < @habitats.size { @habitats[pick].name = word.name }
    :remove_habitat(pick) => if pick < @habitats.size { @remove_line(copy @habitats[pick]) }
  }
}

// `owners` has the id of the type that each visit should be in.
data Run { site: Survey, owners: Map<Text, Text> = Map(), deleted: List<Deletion> = [] }

fn Run.type_at(self, pick: Pick) -> Text { @site.types[pick % @site.types.size].id }

fn Run.take_step(edit self, change: Change, earlier: Survey, step: Int) {
  match change {
    :log(pick, word) => {
      one = Visit { ..visit_to(word.name, "2026-06-01", ""), id: "{step}", type_id: @type_at(pick) }
      @site.save_visit(one)
      @owners[one.id] = one.type_id
    }
    :move(pick, to) => {
      id = copy (@site.visits.get(pick)?.id else return)
      @site.move_visits([id], @type_at(to))
      @owners[id] = @type_at(to)
    }
    :delete(pick) => {
      id = copy (@site.visits.get(pick)?.id else return)
      @deleted.push(@site.deletion_of(id) else panic("it's there"))
      @site.remove_visit(id)
      _ = @owners.swap_remove(id)
    }
    :undo => {
      deletion = @deleted.pop() else return
      types = copy @site.types
      @site.undo(deletion)

      // Only a type that was there already can stand in for its own, and only if that's gone.
      owner = @site.visits[@site.visits.size - 1].type_id
      expect owner == deletion.visit.type_id
        or (types.any(it => it.id == owner) and not @site.has_type(deletion.visit.type_id))
      @owners[deletion.visit.id] = owner
    }
    :set_up(first, second, is_stale) => {
      opened = Setup.of(if is_stale { earlier } else { @site })
      var entry = copy opened
      entry.make(first, @site, "{step}a")
      if second is some(more) { entry.make(more, @site, "{step}b") }
      @site = entry.caught_up(opened, @site).applied_to(@site) catch _ { return }
    }
  }
}

fn expect_rules_kept(run: Run) {
  (site, results) = (run.site, Results.of(run.site))

  // Each visit is in one type's effort, which is its own, and in one of that type's habitats.
  counted = results.types.flat_map(it => {
    it.habitats
      .flat_map(coverage => coverage.progress.steps)
      .map(step => (step.sample.visit.id, it.type_id))
  })

  expect counted.sorted() == run.owners.map((id, owner) => (id, owner)).sorted()
  expect results.types.sum(it => it.site.progress.tally.visits) == run.owners.size
  expect Set.of(site.types.map(it => it.name.lower_ascii())).size == site.types.size
  expect site.habitats.all(habitat => site.types.any(it => it.covers(habitat)))
  expect site.habitats.is_empty() or results.types.all(it => not it.habitats.is_empty())

  restored = backup.restore(backup.write(site)) else panic("a backup can be restored")
  expect restored.types == site.types and restored.visits == site.visits
}

test "whatever is moved, renamed, removed or undone, each visit is in its own type" (
  changes: Changes,
) {
  set_time_limit(120s)
  start: List<Change> = [
    :set_up(:add_type(:alder), :add_habitat(:cedar), false),
    :log(0, :alder),
    :log(1, :birch),
    :delete(1),
  ]
  var run = Run { site: helpers.survey_of([]) }
  var earlier = copy run.site
  for step, change in start + changes + [:undo] {
    before = copy run.site
    run.take_step(change, earlier, step)
    earlier = before
    expect_rules_kept(run)
  }
}
