part of census

spec fn Network.has_link(self, from: Node, heading: Heading, to: Node) -> Bool {
  @links.get(from) is some(links) and links.has(Link { heading, to })
}

spec fn Network.has_way(self, from: Node, way: [Heading], to: Node) -> Bool {
  last = way.last() else return from == to
  any via: Node {
    @has_link(via, last, to) and @has_way(from, way[..way.size - 1], via)
  }
}

// Whether a search is back where it was, and each way that it has added since leads to the goal.
spec fn Search.only_added_ways(self, earlier: Search, network: Network, at: Node) -> Bool {
  @goal == earlier.goal and @trail == earlier.trail and every from: Node {
    if network.has_way(from, @trail, at) {
      every way in @ways { earlier.ways.has(way) or network.has_way(from, way, @goal) }
    }
  }
}

spec fn height_of(survey: Survey, node: Node) -> Int { survey.places.get(node)?.height else 0 }

// Whether the network has none of the survey's misfits.
spec fn Network.agrees_with(self, survey: Survey) -> Bool {
  every from, links in @links {
    every link in links {
      height_of(survey, link.to) == height_of(survey, from) + link.heading.rise()
    }
  }
}

proof fn a_way_agrees(network: Network, survey: Survey, from: Node, way: [Heading], to: Node) {
  require network.has_way(from, way, to)
  claim if network.agrees_with(survey) {
    rise_of(way) == height_of(survey, to) - height_of(survey, from)
  }

  if way.last() is some(last) and network.agrees_with(survey) {
    prove every via: Node {
      if network.has_link(via, last, to) and network.has_way(from, way[..way.size - 1], via) {
        rise_of(way) == height_of(survey, to) - height_of(survey, from)
      }
    } by {
      a_way_agrees(network, survey, from, way[..way.size - 1], via)
    }
  }
}

spec fn Network.is_part_of(self, figure: Figure) -> Bool {
  every from, links in @links {
    every link in links {
      can_leave(figure, from, link.heading) and neighbor(figure, from, link.heading) == link.to
    }
  }
}

proof fn a_way_is_a_walk(network: Network, figure: Figure, from: Node, way: [Heading], to: Node) {
  require network.is_part_of(figure) and network.has_way(from, way, to)
  claim leads(figure, from, way, to)

  if way.last() is some(last) {
    start = way[..way.size - 1]
    prove every via: Node {
      if network.has_link(via, last, to) and network.has_way(from, start, via) {
        leads(figure, from, way, to)
      }
    } by {
      a_way_is_a_walk(network, figure, from, start, via)
      walks.walks_join(figure, from, start, via, [last], to)
    }
  }
}

proof fn a_way_home_is_a_round_trip(
  network: Network,
  figure: Figure,
  strut: Strut,
  way: [Heading],
) {
  require network.is_part_of(figure) and figure.struts.has(strut)
  require network.has_way(head_of(figure, strut), way, foot_of(figure, strut))
  claim is_round_trip(figure, strut.foot, [strut.axis.uphill()] + way)

  (foot, head) = (foot_of(figure, strut), head_of(figure, strut))
  a_way_is_a_walk(network, figure, head, way, foot)
}
