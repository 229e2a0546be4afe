// The diagram's boxes and arrows, in pixels.
import ../../src/chains { Link }
import ./diagram_grid { Grid, box_height, circle_gap, circle_margin }

const box_width = 216
const column_gap = 64
const side_margin = 52  // for a circle's frame, and the arrows that go round its tasks

pub data Point { x: Int, y: Int }
pub data Area { left: Int, top: Int, width: Int, height: Int }

// A cubic Bézier curve, which leaves `from` toward `out`, and comes to `to` from `back`.
pub data Curve { from: Point, out: Point, back: Point, to: Point }

// It points from the task that's waiting to the one that it waits on.
pub data Arrow { link: Link, curves: List<Curve>, is_in_circle: Bool }

pub data Shapes {
  width: Int,
  height: Int,
  boxes: Map<Text, Area>,
  frames: List<Area>,
  arrows: List<Arrow>,
}

// Each group is a circle or a lone task.
pub fn Shapes.new(groups: [List<Text>], links: [Link]) -> Shapes {
  grid = Grid(groups, links)
  boxes = Map.of(groups.flat_map(ids => ids), id => (id, box_of(grid, id)))
  Shapes {
    width: (boxes.values().map(box => box.left).max() else 0) + box_width + side_margin,
    height: grid.height,
    boxes,
    frames: groups.filter(ids => ids.size > 1).map(ids => frame_around(grid, ids)),
    arrows: links.map(link => arrow_for(grid, link)),
  }
}

// The `d` of an SVG path.
pub fn Arrow.path(self) -> Text {
  steps = @curves.map(it => "C{it.out.pair()} {it.back.pair()} {it.to.pair()}")
  "M{@curves[0].from.pair()} {steps.join(" ")}"
}

fn Point.new(x: Int, y: Int) -> Point { Point { x, y } }
fn Point.pair(self) -> Text { "{@x},{@y}" }

fn left_of(column: Int) -> Int { side_margin + column * (box_width + column_gap) }

fn box_of(grid: Grid, id: Text) -> Area {
  Area { left: left_of(grid.column(id)), top: grid.top(id), width: box_width, height: box_height }
}

fn frame_around(grid: Grid, ids: [Text]) -> Area {
  (first, last) = (box_of(grid, ids[0]), box_of(grid, ids[ids.size - 1]))
  top = first.top - circle_margin
  Area {
    left: first.left - 32,
    top,
    width: box_width + 46,
    height: last.top + box_height + 14 - top,
  }
}

fn arrow_for(grid: Grid, link: Link) -> Arrow {
  (from, to) = (box_of(grid, link.waiting_id), box_of(grid, link.awaited_id))
  if from.left == to.left {
    return Arrow { link, curves: [within_circle(from, to)], is_in_circle: true }
  }

  var stops: List<Point> = [Point(from.left, from.top + box_height / 2)]
  for column in reverse grid.column(link.awaited_id) + 1..grid.column(link.waiting_id) {
    level = grid.lane_level(link.awaited_id, column)
    stops.extend([Point(left_of(column) + box_width, level), Point(left_of(column), level)])
  }

  // It ends with a straight piece, so that its head lines up with it.
  tip = Point(to.left + box_width, to.top + box_height / 2)
  stops.extend([Point(tip.x + 12, tip.y), tip])
  Arrow {
    link,
    curves: List.filled_by(stops.size - 1, at => sideways(stops[at], stops[at + 1])),
    is_in_circle: false,
  }
}

fn sideways(from: Point, to: Point) -> Curve {
  halfway = (from.x + to.x) / 2
  Curve { from, out: Point(halfway, from.y), back: Point(halfway, to.y), to }
}

// An arrow goes straight to the box just above or below, and round the left side to any other.
fn within_circle(from: Area, to: Area) -> Curve {
  (step, center) = (box_height + circle_gap, from.left + box_width / 2)
  if to.top == from.top + step {
    return straight(Point(center - 16, from.top + box_height), Point(center - 16, to.top))
  }

  if to.top == from.top - step {
    return straight(Point(center + 16, from.top), Point(center + 16, to.top + box_height))
  }

  (start, end) = (Point(from.left, from.top + 16), Point(to.left, to.top + box_height - 16))
  Curve { from: start, out: Point(start.x - 32, start.y), back: Point(end.x - 32, end.y), to: end }
}

fn straight(from: Point, to: Point) -> Curve { Curve { from, out: from, back: from, to } }
