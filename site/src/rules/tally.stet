// Counts effort and species over a run of visits.
import ./groups { Taxon }

// A visit's time is at most one whole day.
pub type Minutes = Int where 1 <= it <= 24 * 60

// A vague identification is covered once any member of its group is listed.
pub spec fn is_covered(taxon: Taxon, listed: [Taxon]) -> Bool {
  taxon.name.is_vague and listed.any(member => member.groups.has(taxon.name.key))
}

// The listed names that each count as one species.
pub fn species_among(listed: [Taxon]) -> List<Taxon> {
  claim result == listed.filter(taxon => not is_covered(taxon, listed))

  // Whatever else is listed, a species that was properly identified is never lost.
  claim every taxon in listed { taxon.name.is_vague or result.has(taxon) }

  filled = Set.of(listed.flat_map(member => member.groups))
  prove every taxon in listed {
    is_covered(taxon, listed) == (taxon.name.is_vague and filled.has(taxon.name.key))
  }

  listed.filter(taxon => not (taxon.name.is_vague and filled.has(taxon.name.key)))
}

// All that an estimate needs. `once` and `twice` are the species seen on just that many visits.
pub data Counts { visits: Int, seen: Int, once: Int, twice: Int }
  where visits >= 0 and once >= 0 and twice >= 0 and once + twice <= seen

pub type Tally {
  pub readonly visits: Int = 0,
  pub readonly minutes: Int = 0,
  // The number of visits that each name was recorded on.
  pub readonly recorded: Map<Taxon, Int> = Map(),
}
  claim @visits >= 0

pub fn Tally.new() -> Tally {
  claim result.visits == 0 and result.minutes == 0 and result.recorded.is_empty()

  Tally {}
}

pub fn Tally.visits_with(self, taxon: Taxon) -> Int { @recorded.get(taxon) else 0 }

pub fn Tally.add_visit(edit self, minutes: Minutes, found: Set<Taxon>) {
  // A visit is effort whether or not it found anything.
  claim @visits == old @visits + 1 and @minutes == old @minutes + minutes
  claim every taxon: Taxon {
    @visits_with(taxon) == (old self).visits_with(taxon) + (if found.has(taxon) { 1 } else { 0 })
  }

  claim every taxon: Taxon {
    @recorded.has(taxon) == ((old @recorded).has(taxon) or found.has(taxon))
  }

  @visits += 1
  @minutes += minutes
  for taxon in found { @recorded.get_or_insert(taxon, 0) += 1 }
}

pub fn Tally.species(self) -> List<Taxon> { species_among(@recorded.keys()) }

pub fn Tally.counts(self) -> Counts {
  claim result.visits == @visits and result.seen == @species().size
  claim result.once == @species().count(taxon => @visits_with(taxon) == 1)
  claim result.twice == @species().count(taxon => @visits_with(taxon) == 2)

  species = @species()
  Counts {
    visits: @visits,
    seen: species.size,
    once: species.count(taxon => @visits_with(taxon) == 1),
    twice: species.count(taxon => @visits_with(taxon) == 2),
  }
}
