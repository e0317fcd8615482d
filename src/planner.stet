// Tries headings, and returns the checked plan for the best one.
import parallel
import ./flights { Proposal, pass_effort, refill_effort }
import ./floats { rounded_down }
import ./geometry { Segment }
import ./ground { Frame, Heading }
import ./job { Area, Job }
import ./plan { Plan }
import ./routes { Router }
import ./shares
import ./strips
import ./tour

// Why there's no plan at all. The first two hold the index of the stop that's at fault.
pub type Refusal =
  | refill_off_limits(Size, Area)
  | refill_in_pond(Size)
  | hopper_too_small
  | step_too_large
  | no_room
  | no_room_at_heading
  | all_out_of_reach
  | all_under_least_load

// `out_of_reach` is the length of the strips that no flight could sow, and `under_least_load` that
// of the passes whose flights were dropped.
pub data Choice { plan: Plan, heading: Heading, out_of_reach: Int, under_least_load: Int }

// Besides every whole degree, the planner tries the directions of this many of the longest fences.
const fences_tried = 24

// Headings are compared roughly first, and only the best in each sector is planned in full.
const sector_degrees = 15.0

// Sowing 1% more of the field is worth about this many percent more effort on each hectare.
const coverage_worth = 4

// Chooses the heading, unless `degrees` gives it.
pub fn choose(job: Job, degrees: F64?) -> Choice {
  claim if succeeds { result.plan.job == job }

  for stop, point in job.stops {
    for area in job.areas {
      if area.kind.is_off_limits and area.is_near(point, job.clearance) {
        fail Refusal.refill_off_limits(stop, area)
      }

      if area.kind is :pond_to_fly_over and area.is_near(point, 0) {
        fail Refusal.refill_in_pond(stop)
      }
    }
  }

  drone = job.drone
  if drone.length_sown_by(drone.hopper_grams) < drone.width { fail Refusal.hopper_too_small }
  if drone.hopper_length() < drone.width { fail Refusal.step_too_large }

  headings =
    shortlist(job, if degrees is some(given) { [flush(job, given)] } else { candidates(job) })
  if headings.is_empty() {
    fail if degrees is none { Refusal.no_room } else { Refusal.no_room_at_heading }
  }

  router = Router(job)
  proposals = parallel.map(headings, heading => propose_along(heading, job, router))
  best = proposals.find_min_by(proposal => full_cost(proposal)) else panic("there's a heading")
  settle(proposals[best], headings[best], job)
}

// Whole strips suit stops that stand close together, or in a row across the passes. Other stops do
// better to divide the strips.
fn propose_along(heading: Heading, job: Job, router: Router) -> Proposal {
  whole = flights.propose(tour_along(heading, job), job, router)
  if not job.has_several_stops() { return whole }

  divided = flights.propose(divided_tour(heading, job, router), job, router)
  if full_cost(divided) < full_cost(whole) { divided } else { whole }
}

// Drops the flights that are under the least load, and checks the rest.
fn settle(planned: Proposal, heading: Heading, job: Job) -> Choice {
  spec heavy = planned.flights.filter(flight => flight.load_grams >= job.least_load_grams)
  claim if succeeds {
    result.plan.job == job and flights.are_same_flights(result.plan.flights, heavy)
  }

  claim fails == (planned.passes.is_empty() or heavy.is_empty())

  if planned.passes.is_empty() { fail Refusal.all_out_of_reach }

  kept = planned.carrying_at_least(job.least_load_grams)
  if kept.flights.is_empty() { fail Refusal.all_under_least_load }

  checked = Plan.checked(job, kept.passes, kept.flights) catch breach {
    panic("the planner's proposal broke the rule about: {breach.name}")
  }

  Choice {
    plan: checked,
    heading,
    out_of_reach: kept.out_of_reach,
    under_least_load: planned.sown_length() - kept.sown_length(),
  }
}

fn candidates(job: Job) -> List<Heading> {
  fences = geometry.sides_of(job.boundary).sorted_by(fence => -fence.length())
  fences.first_items(fences_tried).map(fence => along(fence))
    + List.filled_by(180, degrees => flush(job, F64(degrees)))
}

// The heading whose swaths run beside this fence.
fn along(fence: Segment) -> Heading {
  bearing = F64(fence.to.x - fence.from.x).atan2(F64(fence.to.y - fence.from.y)).to_degrees()
  Heading { degrees: (bearing + 360.0) % 180.0, anchor: fence.from }
}

// The heading whose first swath begins at the field's leftmost corner.
fn flush(job: Job, bearing: F64) -> Heading {
  degrees = bearing % 180.0
  frame = Frame(Heading { degrees, anchor: job.stops[0] })
  anchor =
    job.boundary.min_by(corner => frame.spot(corner).across) else panic("a field has a corner")
  Heading { degrees, anchor }
}

// The best heading of each sector, among those that have room for a pass.
fn shortlist(job: Job, headings: [Heading]) -> List<Heading> {
  costs = parallel.map(headings, heading => rough_cost(tour_along(heading, job), job))
  var best_in_sector = Map<Int, Size>()
  for i, heading in headings {
    if costs[i] == F64.infinity() { continue }
    edit best = best_in_sector.get_or_insert(rounded_down(heading.degrees / sector_degrees), i)
    if costs[i] < costs[best] { best = i }
  }

  best_in_sector.values().map(i => headings[i])
}

fn tour_along(heading: Heading, job: Job) -> List<Segment> {
  tour.order(strips.lay(job, heading), job.stops[0])
}

// A tour of each stop's share of the strips, one after another.
fn divided_tour(heading: Heading, job: Job, router: Router) -> List<Segment> {
  var paths = List<Segment>()
  for stop, share in shares.by_stop(strips.lay(job, heading), heading, job, router) {
    paths.append(tour.order(share, job.stops[stop]))
  }

  paths
}

// Leaves out detours and the trips to refill.
fn rough_cost(paths: [Segment], job: Job) -> F64 {
  sown = paths.sum(path => path.length())
  var effort =
    sown + paths.size * pass_effort + sown.ceil_div(job.drone.hopper_length()) * refill_effort
  for i in 1..paths.size { effort += geometry.distance(paths[i - 1].to, paths[i].from) }
  cost(effort, sown)
}

fn full_cost(proposal: Proposal) -> F64 {
  effort = proposal.flights.sum(flight => flight.length() + refill_effort)
    + proposal.passes.size * pass_effort
  cost(effort, proposal.sown_length())
}

// The effort for each centimetre that's sown, discounted for sowing more.
fn cost(effort: Int, sown: Int) -> F64 {
  if sown == 0 { F64.infinity() } else { F64(effort) / F64(sown).powi(1 + coverage_worth) }
}
