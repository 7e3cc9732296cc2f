import ./examples { Example }
import ./helpers { Shape, block_of, group, part }

type Room = Int where 200 <= it <= 1500

fn are_apart(a: Area, b: Area) -> Bool {
  a.x + a.width <= b.x or b.x + b.width <= a.x or a.y + a.height <= b.y or b.y + b.height <= a.y
}

fn is_inside(inner: Area, outer: Area) -> Bool {
  outer.x <= inner.x
    and inner.x + inner.width <= outer.x + outer.width
    and outer.y <= inner.y
    and inner.y + inner.height <= outer.y + outer.height
}

fn span(a: Point, b: Point) -> Area {
  Area { x: min(a.x, b.x), y: min(a.y, b.y), width: (a.x - b.x).abs(), height: (a.y - b.y).abs() }
}

fn drawing_of(members: [Shape], room: Int) -> Drawing {
  draw(Group { id: 0, name: "", rule: :all, members: members.map(block_of) }, room)
}

test "each place has a tile in the drawing, and nothing crosses a tile" (
  members: List<Shape>,
  room: Room,
) {
  drawing = drawing_of(members, room)
  expect drawing.tiles.map(tile => tile.place) == group(:all, members.map(block_of)).places()
  for index, tile in drawing.tiles {
    expect is_inside(tile.area, Area { x: 0, y: 0, width: drawing.width, height: drawing.height })
    expect drawing.tiles[..index].all(other => are_apart(tile.area, other.area))
    expect drawing.frames.all(it => is_inside(tile.area, it.area) or are_apart(tile.area, it.area))
    for wire in drawing.wires {
      for at in 1..wire.points.size {
        expect are_apart(span(wire.points[at - 1], wire.points[at]), tile.area)
      }
    }
  }
}

// Whether the drawn wires lead from the start to the end, through the tiles of parts that are up.
fn is_connected(drawing: Drawing, down: [Int]) -> Bool {
  var links = drawing.wires.map(wire => (wire.points[0], wire.points[wire.points.size - 1]))
  for tile in drawing.tiles {
    left = Point { x: tile.area.x, y: tile.area.y + tile.area.height / 2 }
    if not down.has(tile.place.part) {
      links.push((left, Point { ..left, x: left.x + tile.area.width }))
    }
  }

  var reached = Set.of([drawing.start])
  while links.first_where(((from, to)) => reached.has(from) and not reached.has(to))
      is some((_, next)) {
    _ = reached.add(next)
  }

  reached.has(drawing.end)
}

test "there's a way through the wires just when the service works" (up: [Bool; 4], room: Room) {
  sites = [group(:all, [part(1), part(0)]), part(2)]
  members: List<Block> = [group(:one, sites), part(3), group(:one, [part(0), part(1)])]
  drawing = draw(Group { id: 0, name: "", rule: :all, members }, room)
  down = [0, 1, 2, 3].filter(id => not up[id])
  expect is_connected(drawing, down)
    == (((up[1] and up[0]) or up[2]) and up[3] and (up[0] or up[1]))
}

test "a line that doesn't fit is wrapped" {
  service = Example.benefit.plan().service
  (narrow, wide) = (draw(service, 960), draw(service, 2000))
  expect narrow.width == 960 and narrow.end.y > narrow.start.y
  expect wide.width == 2000 and wide.end.y == wide.start.y
}
