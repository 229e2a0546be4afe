import graph

type TaskNumber = Int where 0 <= it < 10

fn shapes_of(waits: [(TaskNumber, TaskNumber)]) -> Shapes {
  edges: List<(Text, Text)> =
    Set.of(waits.filter(((from, to)) => from != to)).keys().map(((from, to)) => ("{from}", "{to}"))
  ids: List<Text> = List.filled_by(10, number => "{number}")
  links =
    edges.map(((waiting_id, awaited_id)) => Link { waiting_id, awaited_id, since: Moment.epoch() })
  Shapes(graph.strongly_connected_components(ids, edges), links)
}

fn Shapes.box(self, id: Str) -> Area { @boxes.get(id) else panic("it has no box") }

// How far inside the area the point is. That's 0 on its edge, and negative outside it.
fn Area.depth_of(self, point: Point) -> Int {
  min(min(point.x - @left, @left + @width - point.x), min(point.y - @top, @top + @height - point.y))
}

fn Curve.points(self) -> List<Point> {
  List.filled_by(
    11,
    tenths => Point(
      blend(@from.x, @out.x, @back.x, @to.x, tenths),
      blend(@from.y, @out.y, @back.y, @to.y, tenths),
    ),
  )
}

fn blend(from: Int, out: Int, back: Int, to: Int, gone: Int) -> Int {
  left = 10 - gone
  (left.pow(3) * from + 3 * left * gone * (left * out + gone * back) + gone.pow(3) * to) / 1_000
}

fn expect_readable(shapes: Shapes) {
  whole = Area { left: 0, top: 0, width: shapes.width, height: shapes.height }
  boxes = shapes.boxes.values()
  for box in boxes {
    for corner in [Point(box.left, box.top), Point(box.left + box.width, box.top + box.height)] {
      expect whole.depth_of(corner) > 0 and boxes.count(other => other.depth_of(corner) >= 0) == 1
    }
  }

  for arrow in shapes.arrows {
    points = arrow.curves.flat_map(curve => curve.points())
    expect shapes.box(arrow.link.waiting_id).depth_of(points[0]) == 0
    expect shapes.box(arrow.link.awaited_id).depth_of(points[points.size - 1]) == 0
    expect points.all(point => boxes.all(box => box.depth_of(point) <= 0))
  }
}

test "no boxes overlap, and each arrow joins its two tasks without crossing any" (
  waits: List<(TaskNumber, TaskNumber)>,
) {
  expect_readable(shapes_of(waits))

  // Random waits soon make one great circle, so this also tries them with no circle.
  expect_readable(shapes_of(waits.filter(((from, to)) => from < to)))
}

test "a task is to the right of all that it waits on, and midway between those that wait on it" {
  shapes = shapes_of([(1, 0), (2, 0), (3, 1), (3, 4)])
  expect shapes.box("0").left < shapes.box("1").left < shapes.box("3").left
  expect shapes.box("0").left == shapes.box("4").left
  expect shapes.box("0").top * 2 == shapes.box("1").top + shapes.box("2").top
}

test "a circle's frame goes round its tasks and no others" {
  shapes = shapes_of([(0, 1), (1, 2), (2, 0), (3, 0), (0, 4), (5, 4)])
  [frame] = shapes.frames else panic("there should be one")
  inside = shapes.boxes.filter((_, box) => frame.depth_of(Point(box.left, box.top)) > 0)
  expect inside.keys().sorted() == ["0", "1", "2"]
}
