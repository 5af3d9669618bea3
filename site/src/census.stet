// Finds the loops of a figure.
part proofs/census

import ./figure { Figure }
import ./grid { Heading, Strut }
import ./loops { Loop }
import ./survey { Node, Survey, all_can_be_built_if_all_fit, fits, foot_of, head_of }
import ./walks { can_leave, could_be_built, is_round_trip, leads, neighbor, rise_of }

// A tangle can have millions of loops, so the search for all of them gives up past these.
const max_loops = 64
const max_search_steps = 20_000

// If it isn't complete, it has just enough loops for every other one to be made by combining them.
// So either way, the figure has an impossible loop just when one of these is.
pub type Census { pub readonly loops: List<Loop>, pub readonly is_complete: Bool }
  claim every found in @loops { runs_downhill(found) }

// A lap of an impossible loop ends lower than it began, and a lap of a possible one ends level.
spec fn runs_downhill(found: Loop) -> Bool {
  rise = found.steps.sum(step => step.rise())
  if found.is_impossible() { rise < 0 } else { rise == 0 }
}

spec fn has_impossible(loops: [Loop]) -> Bool {
  any found in loops { found.is_impossible() }
}

// The impossible loops are first, and then the shortest.
pub fn take_census(figure: Figure) -> Census {
  claim every found in result.loops { found.lies_on(figure) }

  // If the listed loops add up, so does every round trip on the figure, even if the list is short.
  claim has_impossible(result.loops) or every node: Node { could_be_built(figure, node) }

  survey = Survey(figure)
  all = find_loops(figure, survey, wants_all: true)
  is_complete = all is not none
  loops =
    all else (find_loops(figure, survey, wants_all: false) else panic("a short search gave up"))
  Census {
    loops: loops.sorted_by(found => (not found.is_impossible(), found.steps.size)),
    is_complete,
  }
}

pub fn Census.index_of(self, wanted: Loop?) -> Int? {
  struts = Set.of((try wanted).struts())
  @loops.find_where(found => Set.of(found.struts()) == struts)
}

// After a change, attention goes to a loop that's new. If there isn't one, it stays where it was.
pub fn Census.next_to_follow(self, earlier: [Loop], followed: Loop?) -> Loop? {
  claim if result is some(next) { @loops.has(next) or followed == next }

  known = Set.of(earlier.flat_map(found => found.struts()))
  if @loops.first_where(found => found.struts().any(strut => not known.has(strut))) is some(fresh) {
    return fresh
  }

  if @index_of(followed) is not none { followed } else { @loops.first() }
}

// Starts from the survey's tree, which has no loops, and puts the other struts back one at a time.
// Each new loop is that strut, and a way home over the struts that were there before it.
fn find_loops(figure: Figure, survey: Survey, wants_all: Bool) -> List<Loop>? {
  proved require survey.describes(figure)
  claim if result is some(listed) {
    (every found in listed { runs_downhill(found) and found.lies_on(figure) })
      and (has_impossible(listed) or every node: Node { could_be_built(figure, node) })
  }

  var network = Network {}, loops = List<Loop>()
  for strut in survey.tree {
    invariant network.is_part_of(figure) and network.agrees_with(survey)

    proof walks.a_strut_goes_both_ways(figure, strut)
    network.connect(figure, strut)
  }

  for strut in figure.struts {
    invariant network.is_part_of(figure)
    invariant every found in loops { runs_downhill(found) and found.lies_on(figure) }

    // The first misfit goes home by struts that all fit, so its loops are impossible.
    invariant has_impossible(loops) or network.agrees_with(survey)
    invariant has_impossible(loops)
      or every done in figure.struts { _rest.has(done) or fits(survey.places, figure, done) }

    if survey.tree.has(strut) { continue }
    loops.append(try network.loops_closed_by(figure, strut, wants_all))
    if wants_all and loops.size > max_loops { return none }
    proof walks.a_strut_goes_both_ways(figure, strut)
    network.connect(figure, strut)
  }

  proof all_can_be_built_if_all_fit(survey, figure)
  loops
}

// Returns none if the search gave up.
fn Network.loops_closed_by(self, figure: Figure, strut: Strut, wants_all: Bool) -> List<Loop>? {
  proved require @is_part_of(figure) and figure.struts.has(strut)
  claim if result is some(listed) {
    every found in listed { runs_downhill(found) and found.lies_on(figure) }
  }

  claim if result is some(listed) and not has_impossible(listed) {
    every survey: Survey {
      if @agrees_with(survey) {
        height_of(survey, head_of(figure, strut)) == height_of(survey, foot_of(figure, strut)) + 1
      }
    }
  }

  (foot, head) = (foot_of(figure, strut), head_of(figure, strut))
  ways = if wants_all { try @all_ways(head, foot) } else { [@shortest_way(head, foot)] }
  if ways.is_empty() { panic("there's no way home") }
  prove every survey: Survey {
    if @agrees_with(survey) {
      rise_of(ways[0]) == height_of(survey, foot) - height_of(survey, head)
    }
  } by {
    a_way_agrees(self, survey, head, ways[0], foot)
  }

  var loops = List<Loop>()
  for i, way in ways {
    invariant every found in loops { runs_downhill(found) and found.lies_on(figure) }
    invariant i == 0 or has_impossible(loops) or rise_of(ways[0]) == -1

    found =
      Loop.closed(strut.foot, [strut.axis.uphill()] + way) else panic("a way didn't lead home")
    proof a_way_home_is_a_round_trip(self, figure, strut, way)
    prove found.drop() == -1 - rise_of(way)
    loops.push(found.downhill().from_top())
  }

  loops
}

type Network { links: Map<Node, List<Link>> = Map() }
  // Every link has a twin that goes the other way.
  claim every from, leaving in @links {
    every link in leaving {
      @links.get(link.to) is some(back)
        and back.has(Link { heading: link.heading.opposite(), to: from })
    }
  }

data Link { heading: Heading, to: Node }

fn Network.connect(edit self, figure: Figure, strut: Strut) {
  (foot, head) = (foot_of(figure, strut), head_of(figure, strut))
  @links.get_or_insert(foot, []).push(Link { heading: strut.axis.uphill(), to: head })
  @links.get_or_insert(head, []).push(Link { heading: strut.axis.downhill(), to: foot })
}

fn Network.links_from(self, node: Node) -> [Link] {
  @links.get(node) else panic("the tree doesn't reach this node")
}

// The search spreads out from the goal, so that each node that it reaches knows its next step.
fn Network.shortest_way(self, from: Node, goal: Node) -> List<Heading> {
  claim @has_way(from, result, goal)

  var onward = Map<Node, Link>(), waiting = Deque<Node>()
  waiting.push_back(goal)
  while not onward.has(from) and waiting.pop_front() is some(node) {
    invariant every known, next in onward { @has_link(known, next.heading, next.to) }

    for link in @links_from(node) {
      if link.to == goal or onward.has(link.to) { continue }
      onward[link.to] = Link { heading: link.heading.opposite(), to: node }
      waiting.push_back(link.to)
    }
  }

  var way = List<Heading>(), at = from
  while at != goal {
    invariant @has_way(from, way, at)

    link = onward.get(at) else panic("there's no way home")
    way.push(link.heading)
    at = link.to
  }

  way
}

data Search {
  goal: Node,
  trail: List<Heading> = [],
  on_trail: Set<Node> = Set(),
  ways: List<List<Heading>> = [],
  steps_left: Int = max_search_steps,
}

// Every way that visits no node twice, or none if the search gave up.
fn Network.all_ways(self, from: Node, goal: Node) -> List<List<Heading>>? {
  claim if result is some(ways) {
    every way in ways { @has_way(from, way, goal) }
  }

  var search = Search { goal }
  @explore(from, edit search)
  if search.steps_left > 0 { search.ways } else { none }
}

fn Network.explore(self, node: Node, edit search: Search) {
  claim search.only_added_ways(old search, self, node)

  if search.steps_left == 0 or search.on_trail.has(node) { return }
  search.steps_left -= 1
  if node == search.goal { return search.ways.push(search.trail) }

  search.on_trail.add(node)
  for link in @links_from(node) {
    invariant search.only_added_ways(old search, self, node)

    search.trail.push(link.heading)
    @explore(link.to, edit search)
    search.trail.pop()
  }

  search.on_trail.swap_remove(node)
}
