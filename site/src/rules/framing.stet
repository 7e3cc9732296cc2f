// Where a zoomed diagram has to move to show a block. Positions are shares of the whole drawing,
// from 0 to 1, and the frame is just the drawing's size at a scale of 1.
import extra/zoomable/zoom { Zoom }

pub data Span { start: F64, end: F64 }
pub data Bounds { across: Span, down: Span }

// The view that shows a block's label. If it has to move, it shows the rest of the block as well,
// each way that there's room for it.
pub fn showing(view: Zoom, block: Bounds, label: Bounds) -> Zoom {
  claim result.scale == view.scale

  room = 1.0 / view.scale
  if label.across.is_in_view(view.x, room) and label.down.is_in_view(view.y, room) { return view }
  Zoom(
    scale: view.scale,
    x: middle_to_show(block.across, label.across, room),
    y: middle_to_show(block.down, label.down, room),
  )
}

fn Span.is_in_view(self, middle: F64, room: F64) -> Bool {
  middle - room / 2.0 <= @start and @end <= middle + room / 2.0
}

// The frame stops at the drawing's edges.
fn middle_to_show(block: Span, label: Span, room: F64) -> F64 {
  shown = if block.end - block.start <= room { block } else { label }
  ((shown.start + shown.end) / 2.0).clamp(room / 2.0, 1.0 - room / 2.0)
}
