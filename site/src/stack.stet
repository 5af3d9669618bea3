// Which beam is in front of which, at one point of the grid.
import json { Json }
import ./grid { Axis }

// A higher level is nearer to the eye. Beams on the same level are joined.
pub type Level = Int where 0 <= it <= 2

// At most three beams can meet at a point, one along each axis. The level of an axis that has no
// beam there means nothing. `is_chosen` says that someone set the order by hand.
pub data Stack { x: Level = 0, y: Level = 0, z: Level = 0, is_chosen: Bool = false }
pub Stack is Json

pub fn Stack.level(self, axis: Axis) -> Level {
  match axis {
    :x => @x
    :y => @y
    :z => @z
  }
}

// Whether only the order differs: the same beams are joined, and a choice is still a choice.
pub spec fn Stack.is_a_reordering_of(self, earlier: Stack) -> Bool {
  @is_chosen == earlier.is_chosen
    and (@x == @y) == (earlier.x == earlier.y)
    and (@y == @z) == (earlier.y == earlier.z)
    and (@z == @x) == (earlier.z == earlier.x)
}

// Gives the axes new levels, in the order of their keys.
pub fn Stack.ordered_by(self, key: fn(Axis) -> Int) -> Stack {
  (x, y, z) = (key(:x), key(:y), key(:z))
  Stack { x: rank(x, y, z), y: rank(y, x, z), z: rank(z, x, y), is_chosen: @is_chosen }
}

fn rank(key: Int, second: Int, third: Int) -> Level {
  (if second < key { 1 } else { 0 }) + (if third < key { 1 } else { 0 })
}

// Where a new beam goes among the ones that are already there.
pub type Arrival = in_front | behind | joined_to(Axis)

pub fn Stack.with_beam(self, axis: Axis, arrival: Arrival) -> Stack {
  key: Int = match arrival {
    :in_front => 3
    :behind => -1
    :joined_to(host) => @level(host)
  }

  @ordered_by(other => if other == axis { key } else { Int(@level(other)) })
}

// Brings a beam to the front, along with any that are joined to it. That isn't a choice.
pub fn Stack.brought_forward(self, axis: Axis) -> Stack {
  level = @level(axis)
  @ordered_by(other => if @level(other) == level { 3 } else { Int(@level(other)) })
}

// The same, but by hand, so the order is recorded as chosen.
pub fn Stack.chosen_in_front(self, axis: Axis) -> Stack {
  Stack { ..@brought_forward(axis), is_chosen: true }
}

// Brings each level just far enough forward to be in front of those that it's nearer than. Some
// levels may have no depth to compare, so this can't be a plain sort.
pub fn Stack.by_depth(self, is_nearer: fn(Level, Level) -> Bool) -> Stack {
  @ordered_by(axis => {
    level = @level(axis)
    var goal = level, beaten = 0
    for other in 0..3 {
      if is_nearer(level, other) { (goal, beaten) = (max(goal, other), beaten + 1) }
    }

    // Of those with the same goal the nearer is in front, and a tie keeps its order.
    (goal * 4 + beaten) * 3 + level
  })
}
