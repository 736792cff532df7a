// The outline of a round maze: a hall in the middle, and corridors that branch out from its doors.
import math { tau }
import random { Rng }
import ./geometry { Point, midpoint, neighbors, polar }

const rings = 5
const sectors = 18
const sectors_between_doors = 6
const hall_radius = 140.0
const ring_spacing = 66.0
const half_corridor = 22.0

// A sector isn't wrapped, so that a corridor can run on past the top of the circle.
data Room { ring: Int, sector: Int }

fn Room.place(self) -> (Int, Int) { (@ring, @sector.floor_mod(sectors)) }

// The four ways out of a room, in the order that a hand on its wall comes to them.
const ways = [(-1, 0), (0, -1), (1, 0), (0, 1)]

fn Room.beyond(self, way: Int) -> Room {
  Room { ring: @ring + ways[way].0, sector: @sector + ways[way].1 }
}

// For each room that has been dug, the way that leads back toward the hall.
type Maze = Map<(Int, Int), Int>

data Bearing { radius: F64, angle: F64 }

pub fn outline(edit rng: Rng) -> List<Point> {
  doors = List.filled_by(sectors / sectors_between_doors, i => Room {
    ring: 0,
    sector: i * sectors_between_doors,
  })

  maze = dig(doors, edit rng)
  var wall = List<Bearing>()
  for door in doors {
    wall.push(bearing(hall_radius, door.sector, -1))
    follow_wall(maze, door, 0, edit wall)
    wall.push(bearing(hall_radius, door.sector, 1))
  }

  wall.push(bearing(hall_radius, sectors, -1))
  rounded(along_arcs(wall))
}

// The diggers take turns, so that each door gets a fair share of the rooms.
fn dig(doors: [Room], edit rng: Rng) -> Maze {
  var maze = Map.of(doors, door => (door.place(), 0))
  var trails: List<List<Room>> = doors.map(door => [door])
  while trails.any(trail => not trail.is_empty()) {
    for edit trail in trails {
      room = copy (trail.last() else continue)
      open = [0, 1, 2, 3].filter(
        way => 0 <= room.beyond(way).ring < rings and not maze.has(room.beyond(way).place())
      )
      if rng.choice(open) is some(way) {
        maze[room.beyond(way).place()] = (way + 2) % 4
        trail.push(room.beyond(way))
      } else {
        _ = trail.pop()
      }
    }
  }

  maze
}

fn follow_wall(maze: Maze, room: Room, way_back: Int, edit wall: List<Bearing>) {
  for turn in 1..=4 {
    way = (way_back + turn) % 4
    wall.push(corner_before(room, way))
    back = (way + 2) % 4
    if way != way_back and maze.get(room.beyond(way).place()) == some(back) {
      follow_wall(maze, room.beyond(way), back, edit wall)
    }
  }
}

fn corner_before(room: Room, way: Int) -> Bearing {
  (this, last) = (ways[way], ways[(way + 3) % 4])
  middle = hall_radius + F64(room.ring + 1) * ring_spacing - half_corridor
  bearing(middle + F64(this.0 + last.0) * half_corridor, room.sector, this.1 + last.1)
}

// A point on one side of a sector's corridor.
fn bearing(radius: F64, sector: Int, side: Int) -> Bearing {
  Bearing { radius, angle: tau * F64(sector) / F64(sectors) + F64(side) * half_corridor / radius }
}

fn along_arcs(wall: [Bearing]) -> List<Point> {
  var points = List<Point>()
  for i in 1..wall.size {
    (from, to) = (wall[i - 1], wall[i])
    (outward, around) = (to.radius - from.radius, to.angle - from.angle)
    count = (outward.hypot(around * from.radius) / 9.0).to_int_clamped(1, 100)
    for step in 0..count {
      part = F64(step) / F64(count)
      points.push(polar(from.radius + outward * part, from.angle + around * part))
    }
  }

  points
}

fn rounded(take sharp: List<Point>) -> List<Point> {
  var points = sharp
  for _ in 0..4 {
    points = List.filled_by(points.size, i => {
      (before, after) = neighbors(points, i)
      midpoint(points[i], midpoint(before, after))
    })
  }

  points
}
