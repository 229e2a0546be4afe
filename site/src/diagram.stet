// The lead's diagram of every wait. Choosing a task picks out its chains.
import avatar { Avatar }
import page
import extra/zoomable { Zoom, Zoomable }
import ../../src/board { Card }
import ../../src/chains { Link }
import ../../src/overview { Focus, Overview }
import ./diagram_close_up { close_up, has_to_reopen, most_zoom, padding_bottom, padding_top }
import ./diagram_focus { panned_to }
import ./diagram_shapes { Area, Shapes }

pub view Diagram(whole: Overview, focus: Focus?, on.choose: Text) {
  live shapes = Shapes(groups(whole), whole.links)
  var window = Window.size()  // as it was when the diagram opened
  live opening = close_up(@shapes, first_area(whole, @shapes), @window.0, @window.1)

  // This is only set as the diagram opens, so that a teammate's change doesn't undo a pan.
  var zoom = @opening?.zoom else Zoom()

  task follow_window {
    loop {
      await Window.wait_for(["resize"])
      if not has_to_reopen(@window, Window.size()) { continue }
      @window = Window.size()
      @zoom = @opening?.zoom else Zoom()
    }
  }

  // A click isn't `:focus-visible`, so it doesn't move a task from under the pointer.
  action show_focused(id: Text) {
    restart if running

    node = page.rect(".diagram .node:focus-visible") else return
    (some(picture), some(frame)) = (page.rect(".zoomable-picture"), page.rect(".zoomable-frame"))
      else panic("the task is in a Zoomable")
    @zoom = panned_to(@zoom, node, picture, frame)

    // The browser has scrolled the page to where the task was.
    await next_draw()
    Window.scroll_into_view("node-{id}")
  }

  <Zoomable label="Diagram of waits" class="diagram" zoom={edit @zoom} most={most_zoom(@shapes)}>
    <svg
      viewBox="0 0 {@shapes.width} {@shapes.height}"
      style.max-width="{@shapes.width}px"
      style.height={if @opening is some(opening) { "{opening.height}px" }}
      style.padding-top="{padding_top}px"
      style.padding-bottom="{padding_bottom}px"
    >
      <defs>
        <marker
          id="head"
          viewBox="0 0 8 8"
          refX="7"
          refY="4"
          markerWidth="9"
          markerHeight="9"
          markerUnits="userSpaceOnUse"
          orient="auto"
        >
          <path d="M0,0 L8,4 L0,8 Z"/>
        </marker>
      </defs>
      for at, frame in @shapes.frames key at { <CircleFrame frame={frame}/> }
      for at, arrow in @shapes.arrows key at {
        <path
          class="arrow"
          class.in-circle={arrow.is_in_circle}
          class.faded={focus is some(chosen) and not is_link_in(chosen, arrow.link)}
          d={arrow.path()}
          marker-end="url(#head)"
        >
          <title>{describe(whole, arrow.link)}</title>
        </path>
      }
      for id, box in @shapes.boxes {
        <foreignObject x={box.left} y={box.top} width={box.width} height={box.height}>
          <Node
            whole={whole}
            card={card_of(whole, id)}
            focus={focus}
            on.choose={on.choose(id)}
            on.focus={show_focused(id)}
          />
        </foreignObject>
      }
    </svg>
  </Zoomable>
}

view CircleFrame(frame: Area) {
  <g class="frame">
    <rect x={frame.left} y={frame.top} width={frame.width} height={frame.height} rx="14"/>
    <text x={frame.left + 34} y={frame.top + 22}>"Circle"</text>
  </g>
}

view Node(whole: Overview, card: Card, focus: Focus?, on.choose, on.focus) {
  live place = whole.ranking.find_where(row => row.card.id == card.id)

  <button
    id="node-{card.id}"
    class="plain node"
    class.unblocked={@place is not none}
    class.first={@place == 0}
    class.in-circle={is_in_circle(whole, card.id)}
    class.faded={focus is some(chosen) and not is_task_in(chosen, card.id)}
    aria-pressed={focus?.card.id == card.id}
    data-tip={card.title}
    on.click={on.choose()}
    on.focus={on.focus()}
  >
    <span class="title">{card.title}</span>
    <span class="foot">
      <Avatar name={card.owner.own_name} class="face"/>
      <span class="owner">{card.owner.name}</span>
      if @place is some(at) {
        <span class="count">"Holds up {whole.ranking[at].people.size}"</span>
      }
    </span>
  </button>
}

// Circles go at the top, and then the unblocked tasks by rank.
fn groups(whole: Overview) -> List<List<Text>> {
  awaited = whole.ranking.filter(row => not row.people.is_empty()).map(row => row.card.id)
  blocked = Set.of(whole.links.map(link => link.waiting_id)).keys()
  var found = whole.circles.map(circle => circle.members.map(member => member.card.id))
  for id in awaited + blocked {
    if not is_in_circle(whole, id) { found.push([id]) }
  }

  found
}

// The first circle, or else the top-ranked task.
fn first_area(whole: Overview, shapes: Shapes) -> Area {
  if shapes.frames.first() is some(frame) { return frame }
  shapes.boxes.get(whole.ranking[0].card.id) else panic("with no circle, it ends a chain")
}

fn is_in_circle(whole: Overview, id: Str) -> Bool {
  whole.circles.any(circle => circle.members.any(member => member.card.id == id))
}

fn is_task_in(focus: Focus, id: Text) -> Bool {
  focus.leading_here.has(id) or focus.leading_on.has(id)
}

fn is_link_in(focus: Focus, link: Link) -> Bool {
  focus.leading_here.has(link.awaited_id) or focus.leading_on.has(link.waiting_id)
}

fn card_of(whole: Overview, id: Str) -> Card {
  whole.cards.first_where(card => card.id == id) else panic("each link is between two cards")
}

fn describe(whole: Overview, link: Link) -> Text {
  "{card_of(whole, link.waiting_id).title} waits on {card_of(whole, link.awaited_id).title}"
}
