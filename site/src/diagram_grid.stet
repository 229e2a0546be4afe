// Where each task goes in the diagram. A task is one column to the right of the farthest thing that
// it waits on, and level with that as far as there's room. So each unblocked task heads a tree.
import graph
import ../../src/chains { Link }

pub const box_height = 72
pub const circle_gap = 28     // between two of a circle's tasks, for an arrow
pub const circle_margin = 34  // above and below a circle's tasks, for its frame
const row_gap = 16

// A slot holds one task, or all of a circle's. One that has none is a lane, which is kept clear for
// the arrows that pass through its column. `parent` is its tree's slot in the column before.
data Slot {
  ids: List<Text>,
  column: Int = 0,
  middle: Int = 0,
  parent: Int? = none,
  neighbors: List<Int> = [],
}

// Slots are known by their indexes. Arrows to the same task share a lane in each column.
pub type Grid {
  slots: List<Slot>,
  slot_of: Map<Text, Int> = Map(),
  lanes: Map<(Text, Int), Int> = Map(),
  pub readonly height: Int = 0,
}

// Each group is a circle or a lone task. Earlier ones go nearer the top.
pub fn Grid.new(groups: [List<Text>], links: [Link]) -> Grid {
  var grid = Grid { slots: groups.map(ids => Slot { ids }) }
  for slot, ids in groups {
    for id in ids { grid.slot_of[id] = slot }
  }

  between_groups = links.filter(link => grid.slot(link.waiting_id) != grid.slot(link.awaited_id))
  grid.choose_columns(between_groups)
  for link in between_groups { grid.connect(link) }
  order = grid.connected_order()
  grid.stack(order)
  grid.stack(order.sorted_by(slot => grid.pull_on(slot)))
  grid
}

pub fn Grid.column(self, id: Str) -> Int { @slots[@slot(id)].column }

pub fn Grid.top(self, id: Text) -> Int {
  slot = @slots[@slot(id)]
  place = slot.ids.find(id) else panic("a task is in its slot")
  slot.middle - slot.tasks_height() / 2 + place * (box_height + circle_gap)
}

pub fn Grid.lane_level(self, awaited_id: Text, column: Int) -> Int {
  @slots[@lanes.get((awaited_id, column)) else panic("`connect` made the lane")].middle
}

fn Grid.slot(self, id: Str) -> Int {
  @slot_of.get(id) else panic("every linked task is in a group")
}

// This ends because each circle is inside one group.
fn Grid.choose_columns(edit self, links: [Link]) {
  var has_moved = true
  while has_moved {
    has_moved = false
    for link in links {
      (waiting, least) = (@slot(link.waiting_id), @column(link.awaited_id) + 1)
      if @slots[waiting].column >= least { continue }
      @slots[waiting].column = least
      has_moved = true
    }
  }
}

// Joins a link's two slots, by way of a lane in each column between them.
fn Grid.connect(edit self, link: Link) {
  (waiting, awaited) = (@slot(link.waiting_id), @slot(link.awaited_id))
  var previous = awaited
  for column in @column(link.awaited_id) + 1..@column(link.waiting_id) {
    previous =
      @lanes.get((link.awaited_id, column)) else @add_lane(link.awaited_id, column, previous)
  }

  @join(previous, waiting)
  if previous == awaited and @slots[waiting].parent is none { @slots[waiting].parent = awaited }
}

fn Grid.add_lane(edit self, awaited_id: Text, column: Int, parent: Int) -> Int {
  lane = @slots.size
  @slots.push(Slot { ids: [], column, parent })
  @lanes[(awaited_id, column)] = lane
  @join(parent, lane)
  lane
}

fn Grid.join(edit self, one: Int, other: Int) {
  @slots[one].neighbors.push(other)
  @slots[other].neighbors.push(one)
}

// All the slots, with those that arrows join kept together.
fn Grid.connected_order(self) -> List<Int> {
  var order = Set<Int>()
  for first in 0..@slots.size {
    if order.has(first) { continue }
    for slot in graph.reachable([Int(first)], it => @slots[it].neighbors) { order.add(slot) }
  }

  order.keys()
}

// The average level of a slot's neighbors. Stacking again in that order uncrosses many arrows. The
// first column keeps its order.
fn Grid.pull_on(self, index: Int) -> Int {
  slot = @slots[index]
  if slot.parent is none { return 0 }
  slot.neighbors.sum(it => @slots[it].middle) / slot.neighbors.size
}

// Gives each slot a band that's tall enough for it and for its children's bands, and puts it in the
// middle of that.
fn Grid.stack(edit self, order: [Int]) {
  parents_first = order.sorted_by(slot => @slots[slot].column)
  var bands = @slots.map(slot => slot.height() + row_gap), children = List.filled(@slots.size, 0)
  for slot in reverse parents_first {
    bands[slot] = max(bands[slot], children[slot])
    if @slots[slot].parent is some(parent) { children[parent] += bands[slot] }
  }

  // For each parent, where its next child's band begins. The first column's parent is -1.
  var next_top = Map<Int, Int>()
  for slot in parents_first {
    parent = @slots[slot].parent else -1
    top = next_top.get(parent) else 0
    @slots[slot].middle = top + bands[slot] / 2
    next_top[parent] = top + bands[slot]
    next_top[slot] = top + (bands[slot] - children[slot]) / 2
  }

  @height = next_top.get(-1) else 0
}

fn Slot.height(self) -> Int {
  @tasks_height() + if @ids.size > 1 { 2 * circle_margin } else { 0 }
}

fn Slot.tasks_height(self) -> Int { max(0, @ids.size * (box_height + circle_gap) - circle_gap) }
