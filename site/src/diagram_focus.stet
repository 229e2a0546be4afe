// Pans the diagram to the task that has the keyboard's focus.
import page { Rect }
import extra/zoomable { Zoom }
import extra/zoomable/zoom { Extent, drawn_at, point_at }
import ./diagram_close_up { padding_bottom, target_margin }

// Moves the picture as little as it takes to show the task. `picture` and `node` are measured
// together, so it doesn't matter if an earlier pan is still under way.
pub fn panned_to(current: Zoom, node: Rect, picture: Rect, frame: Rect) -> Zoom {
  (left, top) = ((node.x - picture.x) / picture.width, (node.y - picture.y) / picture.height)
  (right, bottom) = (left + node.width / picture.width, top + node.height / picture.height)
  Zoom(
    current.scale,
    middle_showing(left, right, current.x, current.scale, frame.width, F64(target_margin)),
    middle_showing(top, bottom, current.y, current.scale, frame.height, F64(padding_bottom)),
  )
}

// The frame's new middle in one direction, where all but the pixels are shares of the picture.
// The margins shrink if there's no room for them, and a task that doesn't fit is shown from its
// start.
fn middle_showing(from: F64, to: F64, middle: F64, scale: F64, frame: F64, end_margin: F64) -> F64 {
  extent = Extent(frame, frame)
  start = drawn_at(from, middle, scale, extent)
  spare = max(0.0, frame - (drawn_at(to, middle, scale, extent) - start))
  wanted = start.clamp(min(F64(target_margin), spare / 2.0), spare - min(end_margin, spare / 2.0))
  point_at(frame / 2.0 + start - wanted, middle, scale, extent)
}
