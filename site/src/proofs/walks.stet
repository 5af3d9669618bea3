part of walks

pub proof fn walks_join(
  figure: Figure,
  from: Node,
  first: [Heading],
  via: Node,
  second: [Heading],
  to: Node,
) {
  require leads(figure, from, first, via) and leads(figure, via, second, to)
  claim leads(figure, from, first + second, to)

  if first.size > 0 {
    walks_join(figure, neighbor(figure, from, first[0]), first[1..], via, second, to)
    prove (first + second)[1..] == first[1..] + second
  }
}

pub proof fn a_walk_climbs(figure: Figure, from: Node, steps: [Heading], to: Node) {
  require leads(figure, from, steps, to)
  claim climbs(figure, from, to, rise_of(steps))

  walk = Walk { steps }
  prove leads(figure, from, walk.steps, to) and rise_of(walk.steps) == rise_of(steps)
}

pub proof fn climbs_add_up(
  figure: Figure,
  from: Node,
  via: Node,
  to: Node,
  first: Int,
  second: Int,
) {
  require climbs(figure, from, via, first) and climbs(figure, via, to, second)
  claim climbs(figure, from, to, first + second)

  prove every one: Walk {
    if leads(figure, from, one.steps, via) and rise_of(one.steps) == first {
      climbs(figure, from, to, first + second)
    }
  } by {
    prove every other: Walk {
      if leads(figure, via, other.steps, to) and rise_of(other.steps) == second {
        climbs(figure, from, to, first + second)
      }
    } by {
      walks_join(figure, from, one.steps, via, other.steps, to)
      a_walk_climbs(figure, from, one.steps + other.steps, to)
    }
  }
}

pub proof fn a_strut_goes_both_ways(figure: Figure, strut: Strut) {
  require figure.struts.has(strut)

  spec foot = foot_of(figure, strut)
  spec head = head_of(figure, strut)
  claim can_leave(figure, foot, strut.axis.uphill())
    and neighbor(figure, foot, strut.axis.uphill()) == head
  claim can_leave(figure, head, strut.axis.downhill())
    and neighbor(figure, head, strut.axis.downhill()) == foot
  claim climbs(figure, foot, head, 1) and climbs(figure, head, foot, -1)

  a_walk_climbs(figure, foot, [strut.axis.uphill()], head)
  a_walk_climbs(figure, head, [strut.axis.downhill()], foot)
}

pub proof fn a_step_is_along_a_strut(figure: Figure, from: Node, heading: Heading) {
  require can_leave(figure, from, heading)

  spec strut = Strut.leaving(from.point, heading)
  spec to = neighbor(figure, from, heading)
  claim figure.struts.has(strut)
  claim (heading.rise() == 1 and from == foot_of(figure, strut) and to == head_of(figure, strut))
    or (heading.rise() == -1 and from == head_of(figure, strut) and to == foot_of(figure, strut))
}
