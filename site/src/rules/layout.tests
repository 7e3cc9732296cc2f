import ./examples { Example }
import ./helpers { Shape, block_of, finished, group, part, plan_of }

type Room = Int where 200 <= it <= 1500

fn are_apart(a: Area, b: Area) -> Bool {
  a.x + a.width <= b.x or b.x + b.width <= a.x or a.y + a.height <= b.y or b.y + b.height <= a.y
}

fn is_inside(inner: Area, outer: Area) -> Bool {
  outer.x <= inner.x
    and inner.x + inner.width <= outer.x + outer.width
    and outer.y <= inner.y
    and inner.y + inner.height <= outer.y + outer.height
}

fn span(a: Point, b: Point) -> Area {
  Area { x: min(a.x, b.x), y: min(a.y, b.y), width: (a.x - b.x).abs(), height: (a.y - b.y).abs() }
}

fn drawing_of(members: [Shape], room: Int) -> Drawing {
  draw(Group { id: 0, name: "", rule: :all, members: members.map(block_of) }, room)
}

test "each place has a tile in the drawing, and nothing crosses a tile" (
  members: List<Shape>,
  room: Room,
) {
  drawing = drawing_of(members, room)
  expect drawing.tiles.map(tile => tile.place) == group(:all, members.map(block_of)).places()
  for index, tile in drawing.tiles {
    expect is_inside(tile.area, Area { x: 0, y: 0, width: drawing.width, height: drawing.height })
    expect drawing.tiles[..index].all(other => are_apart(tile.area, other.area))
    expect drawing.frames.all(it => is_inside(tile.area, it.area) or are_apart(tile.area, it.area))
    for wire in drawing.wires {
      for at in 1..wire.points.size {
        expect are_apart(span(wire.points[at - 1], wire.points[at]), tile.area)
      }
    }
  }
}

test "there's a way through the wires just when the service works" (up: [Bool; 4], room: Room) {
  sites = [group(:all, [part(1), part(0)]), part(2)]
  members: List<Block> = [group(:one, sites), part(3), group(:one, [part(0), part(1)])]
  drawing = draw(Group { id: 0, name: "", rule: :all, members }, room)
  down = [0, 1, 2, 3].filter(id => not up[id])
  expect points_reached(drawing, down).has(drawing.end)
    == (((up[1] and up[0]) or up[2]) and up[3] and (up[0] or up[1]))
}

// The points that a request gets to. It passes a gate only if enough of its wires bring it there.
fn points_reached(drawing: Drawing, down: [Int]) -> Set<Point> {
  var links = drawing.wires.map(wire => (wire.points[0], wire.points[wire.points.size - 1]))
  for tile in drawing.tiles {
    left = Point { x: tile.area.x, y: tile.area.y + tile.area.height / 2 }
    if not down.has(tile.place.part) {
      links.push((left, Point { ..left, x: left.x + tile.area.width }))
    }
  }

  var reached = Set.of([drawing.start])
  loop {
    before = reached.size
    for (_, point) in links {
      needed = drawing.frames.first_where(frame => frame.gate == point)?.group.needed() else 1
      if links.count(((from, to)) => to == point and reached.has(from)) >= needed {
        _ = reached.add(point)
      }
    }

    if reached.size == before { return reached }
  }
}

test "the drill lights just the wires that a request can get to" (
  shapes: [Shape; 3],
  up: [Bool; 5],
  room: Room,
) {
  plan = plan_of(shapes.map(shape => block_of(finished(shape))), [99, 99, 99, 99, 99])
  down = [0, 1, 2, 3, 4].filter(id => not up[id])
  failing =
    plan.root().flattened().filter(it => not plan.works_without(it, down)).map(it => it.id())
  drawing = draw(plan.service, room)
  reached = points_reached(drawing, down)
  expect reached.has(drawing.end) == plan.works_without(plan.root(), down)
  for wire in drawing.wires {
    expect reached.has(wire.points[0]) == not wire.after.any(id => failing.has(id))
  }
}

test "a line that doesn't fit is wrapped" {
  service = Example.benefit.plan().service
  (narrow, wide) = (draw(service, 960), draw(service, 2000))
  expect narrow.width == 960 and narrow.end.y > narrow.start.y
  expect wide.width == 2000 and wide.end.y == wide.start.y
}
