// Shows where the estimate comes from, with a dot for each species, seen or not.
import ../rules/analysis { Coverage }
import ../rules/estimate { Estimate }
import ../rules/limit_wording
import ../rules/survey { Plan }
import ../rules/survey_types { SpeciesLimit }
import ../rules/wording

// Any more than this of one kind are left undrawn. The key still has the true number.
const most_dots = 300

pub view Rarity(coverage: Coverage, plan: Plan, limit: SpeciesLimit?) {
  <section class="panel" aria-label="Undiscovered species">
    <h2>"What's still out there"</h2>
    if coverage.progress.estimate is some(found) {
      <Dots found={found}/>
      <p class="muted">
        "The more species seen just once, compared with twice, the more have probably been missed."
      </p>
      // This panel is always about the type that's being viewed, so it doesn't name it.
      if limit_wording.effect([coverage], limit) is some(note) { <p class="lowered">{note}</p> }
    } else {
      <p class="muted">"An estimate needs at least two visits, and at least one species."</p>
    }
    <p class="reason">{wording.reason(coverage, plan)}</p>
  </section>
}

table Kind | label: Str {
  often    | "seen on three or more visits"
  twice    | "seen on two visits"
  once     | "seen on one visit"
  unseen   | "estimated undiscovered"
}

fn number_of(kind: Kind, found: Estimate) -> Int {
  match kind {
    :often => found.counts.seen - found.counts.once - found.counts.twice
    :twice => found.counts.twice
    :once => found.counts.once
    :unseen => found.undiscovered()
  }
}

view Dots(found: Estimate) {
  <div class="dots" class.few={found.total <= 40} class.many={found.total > 130} aria-hidden="true">
    for kind in Kind.all {
      for _ in 0..min(most_dots, number_of(kind, found)) { <i data-kind={kind.name}></i> }
    }
  </div>
  <ul>
    for kind in Kind.all {
      <li>
        <i data-kind={kind.name}></i><strong>"{number_of(kind, found)}"</strong>" {kind.label}"
      </li>
    }
  </ul>
}
