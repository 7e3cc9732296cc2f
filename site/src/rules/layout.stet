// Lays out a reliability block diagram. Blocks that must all work are in a line, and alternatives
// are one above another. Sizes are in pixels at full scale.
import ./blocks { Block, Group, Place }

const tile_width = 136
const tile_height = 58
const line_gap = 22
const stack_gap = 8
const padding = 8
const heading_height = 42
const rail_inset = 20  // From a frame's side to the rail that joins its alternatives.
const lead = 14        // From that rail to the widest of them.
const margin = 12
const terminal_width = 60
const row_gap = 28
const bottom_margin = 50  // The buttons to zoom with go here.

pub data Point { x: Int, y: Int }
pub data Area { x: Int, y: Int, width: Int, height: Int }
pub data Tile { place: Place, area: Area }

// `gate` is where the wires from a group's alternatives meet again.
pub data Frame { group: Group, area: Area, has_heading: Bool, gate: Point? }

// A request reaches a wire only if every block in `after` works.
pub data Wire { points: List<Point>, after: List<Int> }

pub data Drawing {
  width: Int = 0,
  height: Int = 0,
  start: Point = Point { x: 0, y: 0 },
  end: Point = Point { x: 0, y: 0 },
  tiles: List<Tile> = [],
  frames: List<Frame> = [],
  wires: List<Wire> = [],
}

// The room that a block takes. Its wire goes in and out `axis` below its top.
data Extent { width: Int, height: Int, axis: Int }

const tile_extent = Extent { width: tile_width, height: tile_height, axis: tile_height / 2 }

// The service's line of blocks wraps as text does. The drawing is only wider than `room` if a
// single block is.
pub fn draw(service: Group, room: Int) -> Drawing {
  line: List<Block> = if service.rule == :all and not service.members.is_empty() {
    service.members
  } else {
    [:group(service)]
  }

  sides = 2 * (margin + terminal_width)
  rows = wrap(line, room - sides)
  widest = rows.map(row => measure_line(row).width).max() else 0
  var drawing = Drawing { width: max(room, widest + sides) }
  left = (drawing.width - widest) / 2

  var top = margin, after = List<Int>(), path = List<Point>()
  for row in rows {
    extent = measure_line(row)
    entry = Point { x: left, y: top + extent.axis }
    if path.is_empty() {
      drawing.start = Point { ..entry, x: left - terminal_width / 2 - 4 }
      path.push(drawing.start)
    } else {
      path.extend(way_back(path[0], entry, top - row_gap / 2))
    }

    drawing.add_wire(path + [entry], after)
    drawing.add_line(row, entry, after)
    after.append(row.map(block => block.id()))
    path = [Point { ..entry, x: left + extent.width }]
    top += extent.height + row_gap
  }

  drawing.end = Point { ..path[0], x: path[0].x + terminal_width / 2 + 4 }
  drawing.add_wire([path[0], drawing.end], after)
  drawing.height = top - row_gap + bottom_margin
  drawing
}

fn wrap(line: [Block], room: Int) -> List<List<Block>> {
  var rows = List<List<Block>>()
  for block in line {
    if edit rows.last() is some(row)
        and measure_line(row).width + line_gap + measure(block).width <= room {
      row.push(block)
    } else {
      rows.push([block])
    }
  }

  rows
}

// The corners of the wire from the end of one row to the start of the next.
fn way_back(exit: Point, entry: Point, between: Int) -> [Point; 4] {
  (right, left) = (exit.x + line_gap, entry.x - line_gap)
  [
    Point { ..exit, x: right },
    Point { x: right, y: between },
    Point { x: left, y: between },
    Point { ..entry, x: left },
  ]
}

// A plain line of blocks speaks for itself.
fn has_heading(group: Group) -> Bool {
  group.rule != :all or not group.name.is_empty() or group.members.is_empty()
}

fn top_of_members(group: Group) -> Int {
  if has_heading(group) { heading_height } else { padding }
}

fn measure(block: Block) -> Extent {
  :group(group) = block else return tile_extent
  if group.members.is_empty() { return tile_extent }
  (inside, side) = if group.rule == :all {
    (measure_line(group.members), padding)
  } else {
    (measure_stack(group.members), rail_inset + lead)
  }

  top = top_of_members(group)
  Extent {
    width: inside.width + 2 * side,
    height: top + inside.height + padding,
    axis: top + inside.axis,
  }
}

fn measure_line(members: [Block]) -> Extent {
  extents = members.map(member => measure(member))
  above = extents.map(it => it.axis).max() else 0
  below = extents.map(it => it.height - it.axis).max() else 0
  Extent {
    width: extents.sum(it => it.width + line_gap) - line_gap,
    height: above + below,
    axis: above,
  }
}

// The wire meets a stack at its middle member, or halfway between the middle two.
fn measure_stack(members: [Block]) -> Extent {
  var width = 0, top = 0, axes = List<Int>()
  for member in members {
    extent = measure(member)
    width = max(width, extent.width)
    axes.push(top + extent.axis)
    top += extent.height + stack_gap
  }

  Extent {
    width,
    height: top - stack_gap,
    axis: (axes[(axes.size - 1) / 2] + axes[axes.size / 2]) / 2,
  }
}

fn Drawing.add_wire(edit self, points: [Point], after: [Int]) {
  @wires.push(Wire { points, after })
}

// Draws a block whose wire comes in at `entry`.
fn Drawing.add_block(edit self, block: Block, entry: Point, after: [Int]) {
  extent = measure(block)
  area = Area { x: entry.x, y: entry.y - extent.axis, width: extent.width, height: extent.height }
  match block {
    :place(place) => @tiles.push(Tile { place, area })
    :group(group) => @add_group(group, area, entry, after)
  }
}

fn Drawing.add_group(edit self, group: Group, area: Area, entry: Point, after: [Int]) {
  exit = Point { ..entry, x: area.x + area.width }
  gate = Point { ..exit, x: exit.x - rail_inset }
  is_stack = group.rule != :all and not group.members.is_empty()
  @frames.push(Frame {
    group,
    area,
    has_heading: has_heading(group),
    gate: if is_stack { gate } else { none },
  })

  if is_stack {
    @add_stack(group.members, area.y + heading_height, entry, gate, after)
    @add_wire([gate, exit], after + [group.id])
  } else if not group.members.is_empty() {
    inner = Point { ..entry, x: entry.x + padding }
    @add_wire([entry, inner], after)
    @add_line(group.members, inner, after)
    @add_wire([Point { ..exit, x: exit.x - padding }, exit], after + [group.id])
  }
}

fn Drawing.add_line(edit self, members: [Block], entry: Point, after: [Int]) {
  var at = entry, passed: List<Int> = after
  for index, member in members {
    if index > 0 {
      @add_wire([at, Point { ..at, x: at.x + line_gap }], passed)
      at.x += line_gap
    }

    @add_block(member, at, passed)
    at.x += measure(member).width
    passed.push(member.id())
  }
}

fn Drawing.add_stack(
  edit self,
  members: [Block],
  first_top: Int,
  entry: Point,
  gate: Point,
  after: [Int],
) {
  fork = Point { ..entry, x: entry.x + rail_inset }
  @add_wire([entry, fork], after)
  var top = first_top
  for member in members {
    extent = measure(member)
    start = Point { x: (fork.x + gate.x - extent.width) / 2, y: top + extent.axis }
    end = Point { ..start, x: start.x + extent.width }
    @add_wire([fork, Point { ..start, x: fork.x }, start], after)
    @add_block(member, start, after)
    @add_wire([end, Point { ..end, x: gate.x }, gate], after + [member.id()])
    top += extent.height + stack_gap
  }
}
