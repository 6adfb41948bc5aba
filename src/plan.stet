// A room's floor plan, which never changes during play.
import ./inspector { Inspector }
import ./things { Sought }

pub table Direction | dx: Int | dy: Int {
  north             | 0       | -1
  east              | 1       | 0
  south             | 0       | 1
  west              | -1      | 0
}

// A column and a row, counted from the top left.
pub data Spot { x: Int, y: Int }

pub fn Spot.toward(self, direction: Direction) -> Spot {
  claim result.x - @x == Int(direction is :east) - Int(direction is :west)
  claim result.y - @y == Int(direction is :south) - Int(direction is :north)

  Spot { x: @x + direction.dx, y: @y + direction.dy }
}

// An open bag reaches the clerk's own spot and the four beside it.
pub fn Spot.reaches(self, other: Spot) -> Bool { (@x - other.x).abs() + (@y - other.y).abs() <= 1 }

pub type Tile = wall | floor | checkpoint(Inspector) | counter

// The ticket lists the property that must be carried to the counter.
pub data Plan { rows: List<List<Tile>>, ticket: List<Sought> }

// Everything beyond the edge of the plan is wall.
pub fn Plan.tile(self, spot: Spot) -> Tile {
  claim if 0 <= spot.y < @rows.size and 0 <= spot.x < @rows[spot.y].size {
    result == @rows[spot.y][spot.x]
  } else {
    result is :wall
  }

  row = @rows.get(spot.y) else return :wall
  row.get(spot.x) else :wall
}

// Returns the floor that can be reached from `start` without passing a checkpoint or the counter,
// nearest first and beginning with `start`. Among spots that are equally near, the order is north,
// east, south and west.
pub fn Plan.floor_around(self, start: Spot) -> List<Spot> {
  claim every spot in result { spot == start or @tile(spot) is :floor }

  // Each spot is one step from an earlier one, so a path of floor leads to it from `start`.
  claim result.first() == start
  claim every at in 1..result.size {
    any earlier in 0..at { is_one_step(result[earlier], result[at]) }
  }

  var found: List<Spot> = [start], done = 0
  while done < found.size {
    for direction in Direction.all {
      next = found[done].toward(direction)
      if @tile(next) is :floor { found.push_unique(next) }
    }

    done += 1
  }

  found
}

spec fn is_one_step(from: Spot, to: Spot) -> Bool {
  (to.x - from.x).abs() + (to.y - from.y).abs() == 1
}

pub fn Plan.inspectors(self) -> List<Inspector> {
  @rows.flat_map(row => row.filter_map(tile => if tile is :checkpoint(it) { it } else { none }))
}
