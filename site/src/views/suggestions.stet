// Things to try on the sample, so that a newcomer sees each kind of spread.
import ../rules/request { Request }
import ../rules/sample { sample_catalog }
import ../rules/scope { Scope }
import ../state/cursor
import ../state/planner
import ../state/proposal

table Demand | words: Str                          | shows: Str {
  grow       | "“Give me 6% more overall.”"        | "Goes around locks and full months"
  fill       | "“Iceland should bring 1,500.”"     | "An empty row borrows last year's shape"
  trade      | "“12% more East Asia, same total.”" | "Locks the grand total, so the rest gives way"
  overreach  | "“Get Hainan to 25,000.”"           | "Can't be done, and shows why"
}

pub view Suggestions() {
  claim never uses planner.go_to

  if planner.plan.catalog != sample_catalog() { return }
  <section class="suggestions">
    <h3>"The director says…"</h3>
    for demand in Demand.all {
      <button class="plain" aria-label={demand.words} on.click={try_out(demand)}>
        {demand.words}
        <small>{demand.shows}</small>
      </button>
    }
  </section>
}

fn try_out(demand: Demand) {
  request = match demand {
    :grow => raised(planner.plan.catalog.everything(), 6)
    :fill => Request { scope: year_of("Iceland"), travelers: 1500 }
    :trade => raised(year_of("East Asia"), 12)
    :overreach => Request { scope: year_of("Hainan"), travelers: 25_000 }
  }

  cursor.turn(:destination, :month)
  cursor.show(request.scope)
  proposal.propose(request, locks_total: demand == :trade)
}

fn year_of(destination: Str) -> Scope {
  planner.plan.catalog.find(destination) else panic("the sample has {destination}")
}

fn raised(scope: Scope, percent: Int) -> Request {
  Request { scope, travelers: (planner.plan.total(scope) * (100 + percent) + 50) / 100 }
}
