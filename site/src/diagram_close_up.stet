// How the diagram opens in a narrow window, where the whole of it would be too small to read.
import extra/zoomable { Zoom }
import ./diagram_shapes { Area, Shapes }

// The space above and below the drawing, which keeps it clear of the zoom buttons.
pub const padding_top = 16
pub const padding_bottom = 48

const wide_window = 1_024
pub const target_margin = 12
const smallest_frame = 160  // across or down, on a small phone that's held either way

// `height` is the room that the drawing has, between its paddings.
pub data CloseUp { height: Int, zoom: Zoom }

// Shows the target at full size. This is none in a wide window, which opens on the whole diagram.
pub fn close_up(shapes: Shapes, target: Area, window_width: Int, window_height: Int) -> CloseUp? {
  if window_width >= wide_window { return none }

  height = max(1, min(shapes.height, most_height(window_height)))
  (frame_width, frame_height) =
    (max(1, window_width - page_margins(window_width)), padding_top + height + padding_bottom)

  // With no zoom, the drawing is shrunk by this much to fit, and is in the middle of its room.
  scale = max(1.0, max(F64(shapes.width) / F64(frame_width), F64(shapes.height) / F64(height)))
  across = from_middle(target.left, target.width, frame_width, shapes.width) / scale
  down = from_middle(target.top, target.height, frame_height, shapes.height) / scale
  level = F64(padding_top) + F64(height) / 2.0 + down
  CloseUp { height, zoom: Zoom(scale, 0.5 + across / F64(frame_width), level / F64(frame_height)) }
}

// The space on both sides of the frame together, with its border, that Stet's look leaves.
fn page_margins(window_width: Int) -> Int {
  if window_width <= 768 { 34 } else { 82 }
}

// A finger on the diagram pans it, so some of the window is left for scrolling the page.
fn most_height(window_height: Int) -> Int { window_height * 3 / 5 }

// Whether the diagram has to open again, now that the window has another width and height. A
// phone's toolbars change its height a little as the page scrolls, and that mustn't undo a pan.
pub fn has_to_reopen(opened: (Int, Int), window: (Int, Int)) -> Bool {
  is_narrow = min(opened.0, window.0) < wide_window
  if opened.0 == window.0 {
    return is_narrow and padding_top + most_height(opened.1) + padding_bottom >= window.1
  }

  is_turned = (opened.0 > opened.1) != (window.0 > window.1)
  is_narrow or is_turned
}

// How far the frame's middle goes from the drawing's, in one direction. A target that doesn't fit
// is shown from its start, and the frame stops at the drawing's edges.
fn from_middle(start: Int, length: Int, frame: Int, drawing: Int) -> F64 {
  if drawing <= frame { return 0.0 }
  frame_start = start - max((frame - length) / 2, target_margin)
  F64(frame_start.clamp(0, drawing - frame)) - F64(drawing - frame) / 2.0
}

// However far the drawing has been shrunk to fit, it can be enlarged to twice its full size.
pub fn most_zoom(shapes: Shapes) -> F64 {
  max(8.0, 2.0 * F64(max(shapes.width, shapes.height)) / F64(smallest_frame))
}
