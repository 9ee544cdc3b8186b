// Works out what each cell would get if travelers could be cut into fractions.
//
// This is iterative proportional fitting. Each cell has a weight. The weights beneath one total are
// scaled together until it's met, then those beneath the next, and so on round until all agree. A
// cell that would fall below its floor stays there, and a pool that would overflow is scaled back.
import ./linear
import ./problem { Constraint, Problem }

// Most spreads are met in a few rounds. Newton's steps cost more, and are for those that aren't.
const max_rounds = 10

// The further apart the weights are, the more steps it can take to bring the least into play.
const max_steps = 400

// Longer strides along a step would cost the weights their precision.
const max_stride = 8.0

// A total counts as met when it's within this many travelers.
const tolerance = 0.00001

// A stretch is the logarithm of a scale. A total that this one can't meet is given up.
const max_stretch = 4000.0

// A weight with this logarithm overfills any pool, and is still clear of overflow.
const overfull = 100.0

// Some cells that are free to move, and what they have to add up to, or may at most.
data Group { members: List<Size>, amount: F64 }

// A typed or locked total. `pools` are the positions of those that its cells draw on.
data Goal { group: Group, pools: List<Size> }

// A weight only ever changes along with all the others beneath a goal, so amounts that meet the
// goals are the shares. Weights can get too far apart for an F64, so it keeps their logarithms.
pub type Fitting {
  log_weights: List<F64>,
  floors: List<F64>,
  pools: List<Group>,
  goals: List<Goal>,
  pub readonly amounts: List<F64>,
}

// Every weight has to be positive, and every cell that can move has to be beneath a ceiling. If the
// constraints can't all be met, the answer is wherever the fitting had got to.
pub fn fit(problem: Problem, weights: [F64]) -> Fitting {
  floors = problem.ranges.map(range => F64(range.least))
  pools = problem.constraints.filter(it => it.is_ceiling).map(it => group_of(problem, it))
  goals = goals_of(problem, pools)
  log_weights = weights.map(weight => weight.ln())
  var fitting = Fitting { log_weights, floors, pools, goals, amounts: floors }
  for pool in 0..pools.size { fitting.fill(pool) }

  for _ in 0..max_rounds {
    if fitting.error() <= tolerance or not fitting.meet_each() { break }
  }

  fitting
}

// Whether the totals are still too far out for the amounts to be taken as the shares.
pub fn Fitting.has_stopped_short(self) -> Bool { @error() > 10.0 * tolerance }

// Crossing totals can need far more rounds than `fit` has, as when they fill an empty row's last
// places. This carries on by Newton's method, and returns the amounts that came closest. It's only
// worth its time for constraints that can all be met.
pub fn Fitting.settled_amounts(self) -> List<F64> {
  var fitting = copy self, closest = copy @amounts, least_error = @error()
  for step in 0..max_steps {
    // A step may end just where a month fills up or a cell leaves its floor, so that the next sees
    // the way on. A round would undo that, so there's only one now and then, for the small totals.
    if step % 8 == 0 { _ = fitting.meet_each() }

    error = fitting.error()
    if error < least_error { (closest, least_error) = (fitting.amounts, error) }
    if error <= tolerance { break }
    fitting.follow(fitting.newton_step())
  }

  closest
}

fn group_of(problem: Problem, constraint: Constraint) -> Group {
  var members = List<Size>(), amount = constraint.range.most
  for at, cell in problem.cells {
    if not constraint.scope.has(cell) { continue }
    range = problem.ranges[at]
    if range.is_fixed() { amount -= range.least } else { members.push(at) }
  }

  Group { members, amount: F64(amount) }
}

// Where one total lies inside another, the outer one keeps only the cells that are left over. That
// asks for the same thing, but the two no longer undo each other's work round after round.
fn goals_of(problem: Problem, pools: [Group]) -> List<Goal> {
  groups = problem.constraints.filter(it => not it.is_ceiling).map(it => group_of(problem, it))
  var goals = List<Goal>()
  for group in groups.sorted_by(it => it.members.size) {
    var members = Set.of(group.members), amount = group.amount
    for inner in goals {
      if not inner.group.members.all(at => members.has(at)) { continue }
      for at in inner.group.members { _ = members.swap_remove(at) }
      amount -= inner.group.amount
    }

    var drawn_on = List<Size>()
    for at, pool in pools {
      if pool.members.any(cell => members.has(cell)) { drawn_on.push(at) }
    }

    left_over = Group { members: group.members.filter(at => members.has(at)), amount }
    if not members.is_empty() { goals.push(Goal { group: left_over, pools: drawn_on }) }
  }

  goals
}

// Gives a pool's cells their weights, scaled back as far as its places need, but not past a floor.
fn Fitting.fill(edit self, pool: Size) {
  var heaviest = overfull
  for at in @pools[pool].members { heaviest = max(heaviest, @log_weights[at]) }
  for at in @pools[pool].members {
    @amounts[at] = (@log_weights[at] - (heaviest - overfull)).exp()
  }

  // Each pass but the last brings at least one more cell down to its floor.
  var scale = 1.0
  for _ in 0..=@pools[pool].members.size {
    var on_floors = 0.0, above_floors = 0.0
    for at in @pools[pool].members {
      amount = @amounts[at] * scale
      if amount > @floors[at] { above_floors += amount } else { on_floors += @floors[at] }
      @amounts[at] = max(amount, @floors[at])
    }

    room = @pools[pool].amount - on_floors
    if above_floors <= room + tolerance / 1000.0 { return }
    scale = room / above_floors
  }
}

fn Fitting.excess(self, goal: Goal) -> F64 {
  var sum = 0.0
  for at in goal.group.members { sum += @amounts[at] }
  sum - goal.group.amount
}

fn Fitting.error(self) -> F64 { @goals.sum(goal => @excess(goal).abs()) }

// One round. It returns false, and stops there, at a goal that can't be met.
fn Fitting.meet_each(edit self) -> Bool {
  for goal in copy @goals {
    if not @meet(goal) { return false }
  }

  true
}

// Scales a goal's weights until it's met. The plain ratio is right unless a floor or a ceiling is
// in the way. Otherwise it goes further until it has overshot, and then halves the difference.
// If no scale would meet it, this returns false, and the weights stay as they were.
fn Fitting.meet(edit self, goal: Goal) -> Bool {
  excess = @excess(goal)
  if excess.abs() <= tolerance / 10.0 { return true }

  before = goal.group.members.map(at => @log_weights[at])
  next_to_none = tolerance / 100.0
  ratio = max(goal.group.amount, next_to_none) / max(goal.group.amount + excess, next_to_none)
  var stretch = ratio.ln(), too_little = 0.0, too_much: F64? = none
  for _ in 0..120 {
    @stretch(goal, before, stretch)
    left = @excess(goal)
    if left.abs() <= tolerance / 10.0 { break }
    if left.sign() == excess.sign() { too_little = stretch } else { too_much = stretch }
    if too_little.abs() == max_stretch {
      @stretch(goal, before, 0.0)
      return false
    }

    stretch = if too_much is some(far) { (too_little + far) / 2.0 } else { stretch * 2.0 }
    stretch = stretch.clamp(-max_stretch, max_stretch)
  }

  true
}

fn Fitting.stretch(edit self, goal: Goal, before: [F64], stretch: F64) {
  for index, at in goal.group.members { @log_weights[at] = before[index] + stretch }
  for pool in goal.pools { @fill(pool) }
}

// A stretch for each goal that would meet them all, if they kept responding as they do now. Some
// stretches get no response at all, so they're damped, which keeps each within 100.
fn Fitting.newton_step(self) -> List<F64> {
  damping = @error() / 100.0
  var responses = List.filled_by(@goals.size, at => @responses_to(@goals[at]))
  for at, edit row in responses { row[at] += damping }
  linear.solve(responses, @goals.map(goal => -@excess(goal)))
}

// How fast each goal's total grows as this one is stretched. A cell that's on its floor doesn't
// move, and in a full pool the cells can only take from each other.
fn Fitting.responses_to(self, stretched: Goal) -> List<F64> {
  var growth = List.filled(@amounts.size, 0.0)
  for at in stretched.group.members {
    if @amounts[at] > @floors[at] { growth[at] = @amounts[at] }
  }

  for pool in stretched.pools {
    free = @pools[pool].members.filter(at => @amounts[at] > @floors[at])
    if free.all(at => @amounts[at] == @log_weights[at].exp()) { continue }
    taken = free.sum(at => growth[at]) / free.sum(at => @amounts[at])
    for at in free { growth[at] -= @amounts[at] * taken }
  }

  @goals.map(goal => goal.group.members.sum(at => growth[at]))
}

// Goes the way of a step for as long as the goals, each counted by its stretch, want more of it.
// The strides double until one goes too far, and then they're halved.
fn Fitting.follow(edit self, step: [F64]) {
  var drift = List.filled(@log_weights.size, 0.0)
  for index, goal in @goals {
    for at in goal.group.members { drift[at] += step[index] }
  }

  var stride = 1.0, has_overshot = false
  for _ in 0..24 {
    ahead = @drifted(drift, stride)
    var wanted = 0.0
    for index, goal in @goals { wanted -= step[index] * ahead.excess(goal) }
    if wanted > 0.0 { self = ahead } else { has_overshot = true }
    stride *= if has_overshot { 0.5 } else { 2.0 }
    if stride > max_stride { break }
  }
}

// The fitting with each weight stretched by its own drift, `stride` times over.
fn Fitting.drifted(self, drift: [F64], stride: F64) -> Fitting {
  var ahead = copy self
  for at, edit log_weight in ahead.log_weights { log_weight += drift[at] * stride }
  for pool in 0..@pools.size { ahead.fill(pool) }
  ahead
}
