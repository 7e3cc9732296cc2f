// The block diagram. The wires are SVG, and the blocks are buttons that lie over them.
import icons { Icon }
import extra/zoomable { Zoomable }
import ../rules/layout { Area, Drawing, Frame, Point, Tile }
import ../rules/percent
import ../state
import ./marks { SharedMark, hue_among }

var window_width = Window.size().0

// This follows the page's columns in style.css. It needn't be exact, since the drawing is scaled to
// fit.
live room = if @window_width > 1100 {
  (@window_width - 375).clamp(940, 1125)
} else {
  @window_width - 25
}

live drawing = layout.draw(state.plan.service, @room)

task follow_window {
  loop {
    await Window.wait_for(["resize"])
    @window_width = Window.size().0
  }
}

pub view Diagram() {
  <section class="diagram panel" aria-label="Dependency blocks">
    <header>
      <h2>
        <button class="plain" on.click={state.select(state.plan.service.id)}>
          {state.plan.name_of(state.plan.root())}
        </button>
      </h2>
    </header>
    <Zoomable label="Block diagram">
      <div class="drawing" style.--width={@drawing.width} style.--height={@drawing.height}>
        for frame in @drawing.frames key frame.group.id { <GroupFrame frame={frame}/> }
        <Wires/>
        for tile in @drawing.tiles key tile.place.id { <PartTile tile={tile}/> }
        <Terminal at={@drawing.start}>"Request"</Terminal>
        <Terminal at={@drawing.end}>"Answer"</Terminal>
      </div>
    </Zoomable>
    <footer>
      <span><Icon name={icons.link}/>"One part in several places"</span>
      <span><i class="key-bar"></i>"Downtime that improving it could save"</span>
    </footer>
  </section>
}

view Wires() {
  <svg class="wires" viewBox="0 0 {@drawing.width} {@drawing.height}" aria-hidden="true">
    for index, wire in @drawing.wires key index {
      <polyline points={wire.points.map(point => "{point.x},{point.y}").join(" ")}/>
    }
    for frame in @drawing.frames key frame.group.id {
      gate = frame.gate else continue
      <g class="gate">
        <circle cx={gate.x} cy={gate.y} r="10"/>
        <text x={gate.x} y={gate.y}>"{frame.group.needed()}"</text>
      </g>
    }
  </svg>
}

view Placed(area: Area, children: view(), ...button) {
  <button style.--x={area.x} style.--y={area.y} style.--w={area.width} style.--h={area.height} ...>
    children()
  </button>
}

view GroupFrame(frame: Frame) {
  live group = frame.group

  <Placed
    class="plain frame"
    class.unfinished={@group.is_unfinished()}
    area={frame.area}
    aria-label="{state.plan.name_of(:group(@group))}: {@group.rule_text()}"
    aria-current={state.selected.id() == @group.id}
    on.click={state.select(@group.id)}
  >
    if frame.has_heading {
      if not @group.name.is_empty() { <strong>{@group.name}</strong> }
      <small>
        if @group.members.is_empty() { "Empty group" } else { {@group.rule_text()} }
        if state.group_uptimes.get(@group.id) is some(uptime) { " · {percent.show(uptime)}" }
      </small>
    }
  </Placed>
}

view PartTile(tile: Tile) {
  part = state.plan.parts.first_where(it => it.id == tile.place.part) else return

  <Placed
    id="place-{tile.place.id}"
    class="plain tile"
    class.twin={state.selected_part == part.id}
    area={tile.area}
    data-hue={hue_among(state.shared_parts, part.id)}
    aria-current={state.selected.id() == tile.place.id}
    on.click={state.select(tile.place.id)}
  >
    <strong>{part.name}</strong>
    <span class="details">
      <small>{percent.show(part.uptime)}</small><SharedMark part={part.id}/>
    </span>
    <span class="saving" style.width="{state.outlook.bar_length(part.id)}%"></span>
  </Placed>
}

view Terminal(at: Point, children: view()) {
  <span class="terminal" style.--x={at.x} style.--y={at.y}>children()</span>
}
