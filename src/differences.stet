// Compares two sheets' edges, and tells a displaced boundary from a different identification.
import ./camp { Limit }
import ./edge { Edge }
import ./geometry/border { Span, has_meter, merged }
import ./geometry/plane { Coordinate }

pub type Kind =
  | slightly_displaced        // The same contacts and faults, no further apart than the limit.
  | far_displaced             // The same contacts and faults, but further apart.
  | different_identification  // Different units, or the same ones in another order.
  | unmatched_fault           // The same units, but one sheet has a fault that the other doesn't.

// Where each sheet puts the same contact or fault.
pub data Match { first: Coordinate, second: Coordinate }

// `matches` is empty unless the kind is one of the displaced ones.
pub data Difference { span: Span, kind: Kind, matches: List<Match> = [] }

// How far apart the furthest match is.
pub fn Difference.offset(self) -> Int? { @matches.map(it => (it.first - it.second).abs()).max() }

// Both edges have to be from the same border. The differences are in order, and don't touch.
// `moved_to` has the positions that adjustments have moved either sheet's points to.
pub fn compare(
  first: Edge,
  second: Edge,
  limit: Limit,
  moved_to: [Coordinate],
) -> List<Difference> {
  spans = disagreements(first, second)
  matcher = Matcher(marks_of(first), marks_of(second), limit, moved_to)
  surpluses = spans.map(span => matcher.surplus(span))

  // A displaced fault, or a bed that's displaced by more than its width, makes two disagreements
  // with agreement between them. plans[i] is the best way to group those from i on.
  var plans = List.filled(spans.size + 1, Plan { last: spans.size, unexplained: 0, offsets: 0 })
  for i in reverse 0..spans.size {
    plans[i] = Plan { ..plans[i + 1], last: i, unexplained: plans[i + 1].unexplained + 1 }
    last = i + (balanced_at(surpluses[i..]) else continue)
    group = matcher.classify(Span { from: spans[i].from, to: spans[last].to })
    if group.kind is :slightly_displaced and group.offset() is some(offset) {
      grouped = Plan { ..plans[last + 1], last, offsets: plans[last + 1].offsets + offset }
      if grouped.cost() <= plans[i].cost() { plans[i] = grouped }
    }
  }

  var differences = List<Difference>(), next = 0
  while next < spans.size {
    last = plans[next].last
    differences.push(matcher.classify(Span { from: spans[next].from, to: spans[last].to }))
    next = last + 1
  }

  differences
}

// The plan's first group ends with disagreement number `last`.
data Plan { last: Int, unexplained: Int, offsets: Int }

fn Plan.cost(self) -> (Int, Int) { (@unexplained, @offsets) }

// The longest spans over which the units differ, and the faults that only one sheet has.
fn disagreements(first: Edge, second: Edge) -> List<Span> {
  var parts = List<Span>(), i = 0, j = 0
  while i < first.runs.size {
    (one, other) = (first.runs[i], second.runs[j])
    to = min(one.to, other.to)
    if one.unit != other.unit { parts.push(Span { from: max(one.from, other.from), to }) }
    if one.to == to { i += 1 }
    if other.to == to { j += 1 }
  }

  (ours, theirs) = (fault_marks(first), fault_marks(second))
  shared_faults = in_both(ours, theirs)
  for fault in ours + theirs {
    if not shared_faults.has(fault) { parts.push(Span { from: fault, to: fault }) }
  }

  // From each odd end to the next, just one sheet has a fault along the border.
  ends = (stretch_ends(first) + stretch_ends(second)).sorted()
  for at in 1..ends.size by 2 {
    if ends[at - 1] < ends[at] { parts.push(Span { from: ends[at - 1], to: ends[at] }) }
  }

  merged(parts)
}

fn stretch_ends(edge: Edge) -> List<Coordinate> {
  edge.faults_along.flat_map(along => [along.from, along.to])
}

// Where a fault meets the border or leaves it. The points partway along a stretch don't count.
fn fault_marks(edge: Edge) -> List<Coordinate> {
  alone = edge.faults.filter(at => not edge.faults_along.any(along => along.has(at)))
  (alone + stretch_ends(edge)).sorted()
}

// How many more contacts and faults the first sheet has than the second.
data Surplus { contacts: Int, faults: Int }

// The first place where the surpluses so far add up to nothing.
fn balanced_at(surpluses: [Surplus]) -> Int? {
  var contacts = 0, faults = 0
  for at, surplus in surpluses {
    contacts += surplus.contacts
    faults += surplus.faults
    if contacts == 0 and faults == 0 { return at }
  }

  none
}

// The contact at contacts[i] is between units[i] and units[i + 1]. In the same way, is_along[i] and
// is_along[i + 1] say whether a fault lies along the border just before and just after faults[i].
data Marks {
  units: List<Text>,
  contacts: List<Coordinate>,
  is_along: List<Bool>,
  faults: List<Coordinate>,
}

data MarksIn { units: [Text], contacts: [Coordinate], is_along: [Bool], faults: [Coordinate] }

fn marks_of(edge: Edge) -> Marks {
  faults = fault_marks(edge)
  Marks {
    units: edge.runs.map(run => run.unit),
    contacts: edge.runs[1..].map(run => run.from),
    is_along: [false] + faults.map(at => has_meter(edge.faults_along, at)),
    faults,
  }
}

fn Marks.within(self, span: Span) -> MarksIn {
  (start, end) = indexes_in(@contacts, span)
  (first_fault, fault_end) = indexes_in(@faults, span)
  MarksIn {
    units: @units[start..end + 1],
    contacts: @contacts[start..end],
    is_along: @is_along[first_fault..fault_end + 1],
    faults: @faults[first_fault..fault_end],
  }
}

fn indexes_in(positions: [Coordinate], span: Span) -> (Size, Size) {
  (positions.partition_point(at => at < span.from), positions.partition_point(at => at <= span.to))
}

// Pairs each sheet's marks with the other's, and keeps a join's two marks together.
data Matcher {
  first: Marks,
  second: Marks,
  limit: Limit,
  joined_contacts: Set<Coordinate>,
  joined_faults: Set<Coordinate>,
}

fn Matcher.new(
  take first: Marks,
  take second: Marks,
  limit: Limit,
  moved_to: [Coordinate],
) -> Matcher {
  joined_contacts = visible_joins(first.contacts, second.contacts, moved_to)
  joined_faults = visible_joins(first.faults, second.faults, moved_to)
  Matcher { first, second, limit, joined_contacts, joined_faults }
}

// The joins that are marks on both sheets. This leaves out some that `Seam.has_join_at` counts, on
// purpose: a contact that the legend hides, and a fault's point that's partway along a stretch.
// They aren't matched with anything, so they mustn't change how a difference is named.
fn visible_joins(
  firsts: [Coordinate],
  seconds: [Coordinate],
  moved_to: [Coordinate],
) -> Set<Coordinate> {
  in_both(firsts, seconds).intersection(Set.of(moved_to))
}

fn in_both(firsts: [Coordinate], seconds: [Coordinate]) -> Set<Coordinate> {
  Set.of(firsts).intersection(Set.of(seconds))
}

fn Matcher.surplus(self, span: Span) -> Surplus {
  (one, other) = (@first.within(span), @second.within(span))
  Surplus {
    contacts: one.contacts.size - other.contacts.size,
    faults: one.faults.size - other.faults.size,
  }
}

fn Matcher.classify(self, span: Span) -> Difference {
  (one, other) = (@first.within(span), @second.within(span))
  if one.units != other.units { return Difference { span, kind: :different_identification } }
  if one.is_along != other.is_along { return Difference { span, kind: :unmatched_fault } }

  // If one sheet has more marks before a join, the other has more after it, and those don't match.
  (contacts, faults) = (in_order(one.contacts, other.contacts), in_order(one.faults, other.faults))
  if parts_a_join(contacts, @joined_contacts) {
    return Difference { span, kind: :different_identification }
  }

  if parts_a_join(faults, @joined_faults) { return Difference { span, kind: :unmatched_fault } }
  matches = contacts + faults
  is_slight = matches.all(it => (it.first - it.second).abs() <= @limit)
  Difference { span, kind: if is_slight { :slightly_displaced } else { :far_displaced }, matches }
}

fn in_order(firsts: [Coordinate], seconds: [Coordinate]) -> List<Match> {
  List.filled_by(firsts.size, i => Match { first: firsts[i], second: seconds[i] })
}

fn parts_a_join(matches: [Match], joined: Set<Coordinate>) -> Bool {
  matches.any(it => it.first != it.second and joined.has(it.first))
}
