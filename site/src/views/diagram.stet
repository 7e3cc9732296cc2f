// The block diagram. The wires are SVG, and the blocks are buttons that lie over them.
import browser
import icons { Icon }
import extra/zoomable { Zoom, Zoomable }
import ../choices
import ../drill
import ../rules/framing { Bounds, Span }
import ../rules/layout { Area, Frame, Point, Tile, Wire }
import ../rules/percent
import ../state
import ../viewport
import ./marks { SharedMark, hue_among }

var zoom = Zoom()

live drawing = layout.draw(state.plan.service, viewport.diagram_width)
live is_service_down = drill.failing.has(state.plan.service.id)

fn inspect(block: Int) {
  choices.select(block)
  viewport.reveal_inspector()
}

// Shows the block that Tab is about to give the focus to. A click or a tap gives it too, but
// mustn't move the diagram.
action follow_tab() {
  restart if running

  if @zoom.scale == 1.0 { return }
  scrolled = window.scroll_y
  _ = await Window.next_frame()
  block = document.query_selector(".drawing :focus") else return
  whole = block.closest(".drawing") else panic("the block was found in it")
  label = block.query_selector(".label") else block
  @zoom = framing.showing(@zoom, bounds_in(whole, block), bounds_in(whole, label))

  // The browser has scrolled the page to where the block was, which may be far outside the frame.
  await next_draw()
  window.scroll_to(window.scroll_x, scrolled)
  label.scroll_into_view(block: :nearest)
}

fn bounds_in(whole: Element, inner: Element) -> Bounds {
  (all, it) = (whole.get_bounding_client_rect(), inner.get_bounding_client_rect())
  Bounds {
    across: Span {
      start: (it.left - all.left) / all.width,
      end: (it.right - all.left) / all.width,
    },
    down: Span { start: (it.top - all.top) / all.height, end: (it.bottom - all.top) / all.height },
  }
}

pub view Diagram() {
  <section class="diagram panel" aria-label="Dependency blocks">
    <header>
      <h2>
        <button class="plain" on.click={inspect(state.plan.service.id)}>
          {state.plan.name_of(state.plan.root())}
        </button>
      </h2>
      <div class="segmented" role="group" aria-label="What pressing a part does">
        <button aria-pressed={not drill.is_on} on.click={drill.switch(false)}>
          <Icon name={icons.pencil}/>"Edit"
        </button>
        <button aria-pressed={drill.is_on} on.click={drill.switch(true)}>
          <Icon name={icons.zap_off}/>"Try an outage"
        </button>
      </div>
    </header>
    <Hint/>
    <Zoomable
      label="Block diagram"
      zoom={edit @zoom}
      on.keydown={if event.key == "Tab" { follow_tab() }}
    >
      <div
        class="drawing"
        class.drilling={drill.is_on}
        style.--width={@drawing.width}
        style.--height={@drawing.height}
      >
        for frame in @drawing.frames key frame.group.id { <GroupFrame frame={frame}/> }
        <Wires/>
        for tile in @drawing.tiles key tile.place.id { <PartTile tile={tile}/> }
        <Terminal at={@drawing.start}>"Request"</Terminal>
        <Terminal at={@drawing.end} class.failing={@is_service_down}>"Answer"</Terminal>
      </div>
    </Zoomable>
    <footer>
      <span><i class="key-gate">"2"</i>"How many branches must work"</span>
      <span><Icon name={icons.link}/>"One part in several places"</span>
      <span><i class="key-bar"></i>"Downtime that improving it could save"</span>
    </footer>
  </section>
}

view Hint() {
  <p class="hint" role="status">
    if not drill.is_on {
      "Blocks in a line must all work, and stacked ones are alternatives. Select one to change it."
    } else if drill.down.is_empty() {
      "Press a part to switch it off, in every place at once."
    } else {
      if @is_service_down {
        <b class="danger">"The service is down"</b>
      } else {
        <b class="success">"The service still works"</b>
      }
      " with {drill.down.size.with_noun("part", "parts")} off. "
      <button class="link" on.click={drill.restore_all()}>"Restore all"</button>
    }
  </p>
}

fn points_of(wire: Wire) -> Text { wire.points.map(point => "{point.x},{point.y}").join(" ") }

// Wires overlap at a rail, so those that a request reaches are drawn again, on top.
view Wires() {
  <svg class="wires" viewBox="0 0 {@drawing.width} {@drawing.height}" aria-hidden="true">
    for index, wire in @drawing.wires key index { <polyline points={points_of(wire)}/> }
    for index, wire in @drawing.wires key index {
      if drill.is_on and not wire.after.any(block => drill.failing.has(block)) {
        <polyline class="reached" points={points_of(wire)}/>
      }
    }
    for frame in @drawing.frames key frame.group.id {
      gate = frame.gate else continue
      <g class="gate">
        <circle cx={gate.x} cy={gate.y} r="10"/>
        <text x={gate.x} y={gate.y}>"{frame.group.needed()}"</text>
      </g>
    }
  </svg>
}

view Placed(area: Area, children: view(), ...button) {
  <button style.--x={area.x} style.--y={area.y} style.--w={area.width} style.--h={area.height} ...>
    children()
  </button>
}

view GroupFrame(frame: Frame) {
  live group = frame.group

  <Placed
    class="plain frame"
    class.unfinished={@group.is_unfinished()}
    class.failing={drill.failing.has(@group.id)}
    area={frame.area}
    aria-label="{state.plan.name_of(:group(@group))}: {@group.rule_text()}"
    aria-current={choices.selected.id() == @group.id}
    on.click={inspect(@group.id)}
  >
    if frame.has_heading {
      <span class="label">
        if not @group.name.is_empty() { <strong>{@group.name}</strong> }
        <small>
          if @group.members.is_empty() { "Empty group" } else { {@group.rule_text()} }
          if state.group_uptimes.get(@group.id) is some(uptime) { " · {percent.show(uptime)}" }
        </small>
      </span>
    }
  </Placed>
}

// Two quick presses switch a part off and on again, so they mustn't zoom the picture.
view PartTile(tile: Tile) {
  part = state.plan.part(tile.place.part)

  <Placed
    id="place-{tile.place.id}"
    class="plain tile"
    title={part.name}
    class.twin={choices.selected_part == part.id}
    class.failing={drill.failing.has(tile.place.id)}
    area={tile.area}
    data-hue={hue_among(state.shared_parts, part.id)}
    aria-current={choices.selected.id() == tile.place.id}
    aria-pressed={if drill.is_on { some(drill.down.has(part.id)) } else { none }}
    on.click={if drill.is_on { drill.toggle(part.id) } else { inspect(tile.place.id) }}
    on.pointerdown={if drill.is_on { event.stop_propagation() }}
  >
    <strong>{part.name}</strong>
    <span class="details">
      <small>
        if drill.down.has(part.id) { "Off" } else { {percent.show(part.uptime)} }
      </small>
      <SharedMark part={part.id}/>
    </span>
    <span class="saving" style.width="{state.outlook.bar_length(part.id)}%"></span>
  </Placed>
}

view Terminal(at: Point, children: view(), ...span) {
  <span class="terminal" style.--x={at.x} style.--y={at.y} ...>children()</span>
}
