// Building a board from the saved tasks and waits. It's all private, since access.stet decides who
// is given which waits.
part of state

// A wait only counts while both of its tasks are current, and the waiting person is on the team.
fn State.current_board(self) -> Board {
  claim @is_whole_board(result)
  claim are_in_order(@current_cards(), result.chains.links)

  cards = @current_cards()
  var links = List<Link>()
  for at, card in cards {
    invariant every link in links {
      @is_counted_wait(link) and has_card(cards[..at], link.waiting_id)
    }

    invariant every link in links { place_among(cards, link.waiting_id) < at }
    invariant every done in cards[..at] {
      every awaited_id: Text {
        if @counts(done.id, awaited_id) { has_link(links, done.id, awaited_id) }
      }
    }

    links.append(@links_from(card.id))
  }

  @board_with(links)
}

// A leaver's task is on the board only if one of these links waits on it. So neither the cards nor
// their order can tell of any other wait.
fn State.board_with(self, links: [Link]) -> Board {
  proved require every link in links { @counts(link.waiting_id, link.awaited_id) }
  proved require links.all_distinct(link => (link.waiting_id, link.awaited_id))
  claim result.chains.links == links and @are_shown_tasks(result.cards, links)

  awaited = Set.of(links.map(link => link.awaited_id)).keys().map(id => @card(id))
  prove awaited.all_distinct(card => card.id)
  prove every card in awaited {
    @is_saved_task(card) and any link in links { link.awaited_id == card.id }
  }

  prove every link in links { has_card(awaited, link.awaited_id) }
  (current, left_behind) = (@current_cards(), awaited.filter(card => @leavers.has(card.owner.id)))
  prove left_behind.all_distinct(card => card.id)
  prove every card in left_behind {
    @is_saved_task(card)
      and @is_unfinished(card.id)
      and not @is_worked_on(card.id)
      and any link in links { link.awaited_id == card.id }
  }

  prove every link in links {
    @is_worked_on(link.awaited_id) or has_card(left_behind, link.awaited_id)
  }

  Board(current + left_behind, links)
}

fn State.links_from(self, waiting_id: Text) -> List<Link> {
  claim every link in result { link.waiting_id == waiting_id }
  claim if @is_worked_on(waiting_id) {
    every link in result { @is_counted_wait(link) }
  }

  claim every awaited_id: Text {
    if @counts(waiting_id, awaited_id) { has_link(result, waiting_id, awaited_id) }
  }

  claim every at, link in result {
    every earlier in 0..at { result[earlier].awaited_id < link.awaited_id }
  }

  rows = @waits.all().under(waiting_id).to_list()
  prove every row in rows { row.0.0 == waiting_id }
  prove every at, row in rows {
    every earlier in 0..at { rows[earlier].0.1 < row.0.1 }
  }

  rows.filter_map((((_, awaited_id), wait)) => {
    if @is_current(awaited_id) {
      Link { waiting_id, awaited_id, since: wait.since, reason: wait.reason }
    } else {
      none
    }
  })
}
