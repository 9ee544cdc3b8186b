// The twelve months of a figure's destinations and branches, between their floors and ceilings.
import ../rules/catalog { month_count, month_names }
import ../rules/figure { Figure }
import ../rules/scope { Scope, Span }
import ../state/planner
import ../state/proposal

const month_width = 25
const bar_width = 17
const plot_height = 100

// `now` is the month's target in the plan, and `figure` is how it would be after the preview.
data Month { name: Text, figure: Figure, now: Int, is_in_scope: Bool }

pub view SeasonChart(scope: Scope) {
  live months = List.filled_by(month_count, at => {
    one = scope.with_span(:month, Span.only(u16(at)))
    Month {
      name: month_names[at],
      figure: Figure.of(proposal.preview else planner.plan, one),
      now: planner.plan.total(one),
      is_in_scope: scope.months.has(u16(at)),
    }
  })

  // Places that are far above the targets go off the top, so that they don't flatten the bars.
  live highest =
    @months.map(it => max(max(it.now, it.figure.travelers), it.figure.last_year)).max() else 0
  live top =
    max(min(@months.map(it => it.figure.ceiling()).max() else 0, @highest * 2), max(@highest, 1))

  <section class="season">
    <svg
      viewBox="0 -4 {month_width * 12} {plot_height + 20}"
      role="img"
      aria-label="Targets by month"
    >
      for at, month in @months key at {
        <MonthBar month={month} left={at * month_width} top={@top}/>
      }
      <polyline class="last-year" points={last_year_line(@months, @top)}/>
    </svg>
    <ul class="key">
      <li class="key-booked">"Booked"</li>
      <li class="key-target">"Target"</li>
      <li class="key-ceiling">"Ceiling"</li>
      <li class="key-last-year">"Last year"</li>
    </ul>
  </section>
}

view MonthBar(month: Month, left: Int, top: Int) {
  Figure { travelers, booked, last_year, .. } = month.figure
  x = left + (month_width - bar_width) / 2
  ceiling = month.figure.ceiling()

  <g
    class.aside={not month.is_in_scope}
    data-tip="{month.name}: {travelers.with_commas()} planned, {booked.with_commas()} booked, ceiling {ceiling.with_commas()}, {last_year.with_commas()} last year"
  >
    <Block class="target" x={x} from={0} to={min(month.now, travelers)} top={top}/>
    <Block class="booked" x={x} from={0} to={booked} top={top}/>
    if travelers > month.now {
      <Block class="rise" x={x} from={month.now} to={travelers} top={top}/>
    }
    if travelers < month.now {
      <Block class="fall" x={x} from={travelers} to={month.now} top={top}/>
    }
    if ceiling <= top {
      <line
        class="ceiling"
        x1={x - 2}
        x2={x + bar_width + 2}
        y1={y_of(ceiling, top)}
        y2={y_of(ceiling, top)}
      />
    }
    <text x={left + month_width / 2} y={plot_height + 13}>{month.name}</text>
  </g>
}

view Block(x: Int, from: Int, to: Int, top: Int, ...rect) {
  <rect x={x} width={bar_width} y={y_of(to, top)} height={height_of(to - from, top)} .../>
}

fn height_of(travelers: Int, top: Int) -> F64 { F64(travelers * plot_height) / F64(top) }

fn y_of(travelers: Int, top: Int) -> F64 { height_of(top - travelers, top) }

fn last_year_line(months: [Month], top: Int) -> Text {
  List
    .filled_by(
      months.size,
      at => "{at * month_width + month_width / 2},{y_of(months[at].figure.last_year, top).to_fixed(1)}",
    )
    .join(" ")
}
