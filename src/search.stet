// Finds the best ramp of each shape, by trying ramps in order from the best down. It goes a step at
// a time, so that the screen can stay alive.
import ./clearance { Clearance }
import ./plan { Length, Piece, Plan }
import ./routes { Route, length_step, shortest_run }
import ./sieve { Sieve }
import ./suggestions { Suggestions }

const most_suggestions = 5

// The ramps on one route whose runs add up to `total`, and begin with these lengths.
data Lead { area: Int, route: Size, total: Int, lengths: List<Length>, is_one_ramp: Bool }

// A group is split up before any ramp that ties with it is judged.
fn is_before(a: Lead, b: Lead) -> Bool {
  if a.area != b.area { return a.area < b.area }
  if a.route != b.route { return a.route < b.route }
  if not (a.is_one_ramp and b.is_one_ramp) { return b.is_one_ramp }

  (a.longest(), b.lengths[..]) < (b.longest(), a.lengths[..])
}

fn Lead.longest(self) -> Int { @lengths.max() else panic("a ramp has a run") }

pub type Search {
  pub readonly found: Suggestions,
  clearance: Clearance,
  sieve: Sieve,
  routes: List<Route>,
  // How many of the routes have been given their first leads.
  opened: Size = 0,
  // The first runs with which no ramp can pass.
  bad_starts: List<Piece> = [],
  leads: Heap<Lead> = Heap(),
}

// The kept pieces have to end with a landing.
pub fn Search.new(kept: Plan) -> Search {
  var found = Suggestions.new(kept)
  top = kept.pieces.last() else panic("a landing is kept")
  to_try: List<Route> = if found.offer([]) { [] } else { routes.all_from(top, kept.limits) }
  Search { found, clearance: Clearance.of(kept), sieve: Sieve.of(kept), routes: to_try }
}

pub fn Search.is_done(self) -> Bool { @opened == @routes.size and @leads.is_empty() }

pub fn Search.step(edit self) {
  if @opened < @routes.size {
    @open(@opened)
    @opened += 1
  } else if @leads.pop(is_before) is some(lead) {
    if lead.is_one_ramp { @judge(lead) } else { @split(lead) }
  }
}

fn Search.open(edit self, route: Size) {
  legs = @routes[route].legs

  // The routes of one run come first, and each start is one of them.
  if legs.size == 1 and not @sieve.may_start_with(legs[0]) { @bad_starts.push(legs[0].run) }
  if @bad_starts.has(legs[0].run) { return }

  least = @sieve.least_total(legs.size) else return
  if legs.size < 3 { return @add_group(route, least, []) }

  // With three runs, each length of the first has its own lead, which keeps the steps short.
  for first in shortest_run..=@clearance.room_for(legs[0].run) by length_step {
    @add_group(route, max(least, first + 2 * shortest_run), [first])
  }
}

fn Search.add_group(edit self, route: Size, total: Int, take lengths: List<Length>) {
  area = @routes[route].area(total)
  @leads.push(Lead { area, route, total, lengths, is_one_ramp: false }, is_before)
}

// Replaces a group with its ramps that may pass, and with the group that's one step longer.
fn Search.split(edit self, group: Lead) {
  var ramps = List<List<Length>>()
  can_grow = @clearance.each_fit(
    @routes[group.route],
    group.lengths,
    group.total,
    (lengths, last) => {
      if @sieve.may_end_at(last, lengths) { ramps.push(copy lengths) }
    },
  )

  for lengths in take ramps {
    @leads.push(Lead { ..group, lengths, is_one_ramp: true }, is_before)
  }

  if can_grow {
    @add_group(group.route, group.total + length_step, group.lengths)
  }
}

fn Search.judge(edit self, ramp: Lead) {
  added = @routes[ramp.route].pieces(ramp.lengths)
  if not (@sieve.may_pass(added) and @found.offer(added)) { return }
  if @found.plans.size == most_suggestions { return @leads.clear() }

  shape = @routes[ramp.route].shape()
  is_settled = @routes.map(route => route.shape() == shape)
  @leads.retain(lead => not is_settled[lead.route], is_before)
}
