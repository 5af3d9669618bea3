// What the tests of figure.stet's parts share. The tests are beside the parts, in figure/.
import ./fixtures { cross, middle }

fn through_middle(axis: Axis) -> Stroke {
  Stroke { start: middle.step(axis.downhill()), steps: List.filled(2, axis.uphill()) }
}

// The two ends of each strut, in both orders.
fn ends_of(figure: Figure) -> Set<(Point, Point)> {
  Set.of(figure.struts.keys()
    .flat_map(strut => [(strut.foot, strut.head()), (strut.head(), strut.foot)]))
}

// The x beam's second half has been erased, so it ends behind the y beam.
fn cut_cross() -> Figure {
  var figure = cross
  figure.erase([Strut { foot: middle, axis: :x }, Strut { foot: Point { a: 1 }, axis: :x }])
  figure
}
