// Answers to an offer that arrive late, twice or at once. The board is at the top of
// schema_team.tests.
import calls { Seen }
import tasks
import test_tabs { css }
import server/scenarios { becomes_true, wait }
import ./main { play }
import ./my_tasks
import ./offers
import ./scenes {
  accept, add_task, decline, disable, enable, finish_task, hand_over, morning_task, offer,
  offer_in_dialog, offered_titles, own_task, received, remove_first_wait, reopen_last, retitle,
  signed_in, statuses, titles, user_id, version, withdraw_offer,
}
import ./schema_team { SchemaTeam }

with scenarios

type Ending = reopened | recipient_back | owner_back

test "an offer stays ended after the task is reopened or the account is enabled" {
  play(() => {
    SchemaTeam { cy, dana, eli, schema, .. } = SchemaTeam()
    offer(cy, schema, eli)
    seen = received(eli, schema)
    if each(true, false) { eli.send(Server.offers.decline(seen)) }
    ending = each(Ending.all)
    if ending is :reopened {
      finish_task(cy, schema)
      reopen_last(cy)
    } else {
      id = user_id(if ending is :owner_back { cy } else { eli })
      disable(dana, id)
      enable(dana, id)
    }

    (owner, recipient) = (signed_in("Cy"), signed_in("Eli"))
    expect recipient.send(Server.offers.accept(seen)) fails e and e.kind is :not_found
    expect morning_task(owner, schema).handover.offer is none
      and offered_titles(recipient).is_empty()
  })
}

test "an answer is refused after a new offer or a rename, but not after a change to a wait" {
  play(() => {
    SchemaTeam { ann, cy, eli, schema, page, .. } = SchemaTeam()
    offer(cy, schema, eli)
    for is_renamed in [false, true] {
      seen = received(eli, schema)
      if is_renamed {
        retitle(cy, schema, "Tables")
      } else {
        withdraw_offer(cy, schema)
        offer(cy, schema, eli)
      }

      for late in [Server.offers.accept(seen), Server.offers.decline(seen)] {
        expect eli.send(late) fails e and e.code == "changed_elsewhere"
      }
    }

    accepting = Server.offers.accept(received(eli, schema))
    remove_first_wait(ann, page)
    eli.send(accepting)
    expect titles(eli) == ["Tables"]
  })
}

test "an owner's decision from before a handover is refused once the task is handed back" {
  play(() => {
    SchemaTeam { cy, eli, gus, schema, .. } = SchemaTeam()
    finishing = Server.my_tasks.finish(Seen.of(own_task(cy, schema)))
    offering = Server.offers.make(version(cy, schema), user_id(gus))
    hand_over(cy, schema, eli)
    hand_over(eli, schema, cy)
    expect cy.send(finishing) fails e and e.code == "changed_elsewhere"
    expect cy.send(offering) fails e and e.code == "changed_elsewhere"
  })
}

test "a withdrawal from before a decline is refused" {
  play(() => {
    SchemaTeam { cy, eli, schema, .. } = SchemaTeam()
    offer(cy, schema, eli)
    withdrawing = Server.offers.withdraw(version(cy, schema))
    decline(eli, schema)
    expect cy.send(withdrawing) fails e and e.code == "changed_elsewhere"
  })
}

test "an Accept is stopped once if the task was renamed on the open screen" with test_tabs {
  play(() => {
    SchemaTeam { cy, eli, schema, .. } = SchemaTeam()
    offer(cy, schema, eli)
    tab = eli.open_tab("/")
    retitle(cy, schema, "Tables")
    expect becomes_true(3s, () => tab.is_visible("Accept Tables"))
    tab.click("Accept Tables")
    expect titles(eli).is_empty()
    tab.click("Accept Tables")
    expect titles(eli) == ["Tables"]
  })
}

test "an owner who has watched a decline come can offer the task to the next person"
    with test_tabs {
  play(() => {
    SchemaTeam { cy, eli, schema, .. } = SchemaTeam()
    offer(cy, schema, eli)
    tab = cy.open_tab("/")
    decline(eli, schema)
    expect becomes_true(3s, () => statuses(tab) == ["Eli declined"])
    for button in ["More for Schema", "Hand over"] { tab.click(button) }
    offer_in_dialog(tab, "Gus")
    expect statuses(tab) == ["Offered to Gus"]
  })
}

test "an Accept works once, whatever the network does" with test_tabs {
  play(() => {
    SchemaTeam { cy, eli, schema, .. } = SchemaTeam()
    offer(cy, schema, eli)
    tab = eli.open_tab("/")
    tab.set_network(each(:lost_request(1), :lost_reply(1), :repeat(5s)))
    tab.click("Accept Schema")
    wait(45s)
    expect tab.texts(css(".task h3, .offer h3")) == ["Schema"]
      and own_task(eli, schema).revision == 2
    expect not tab.screen().contains("isn't on offer")
  })
}

test "if an Accept is sent with a withdrawal, a new offer or a Finish, just one succeeds" {
  play(() => {
    SchemaTeam { cy, eli, gus, schema, .. } = SchemaTeam()
    offer(cy, schema, eli)
    (accepting, seen) = (Server.offers.accept(received(eli, schema)), version(cy, schema))
    (gus_id, own, rival) = (user_id(gus), own_task(cy, schema), each("withdraw", "offer", "finish"))
    replies = simulate(only: [], () => {
      tasks.map_index(2, at => match (at, rival) {
        (0, _) => eli.post_call(accepting)
        (_, "withdraw") => cy.post_call(Server.offers.withdraw(seen))
        (_, "offer") => cy.post_call(Server.offers.make(seen, gus_id))
        else => cy.post_call(Server.my_tasks.finish(Seen.of(own)))
      })
    })

    expect replies.count(reply => reply.status() == 200) == 1
    expect (titles(eli) == ["Schema"]) == (replies[0].status() == 200)
  })
}

test "someone with one place left accepts two offers at once, and gets just one" {
  play(() => {
    SchemaTeam { ann, cy, eli, schema, page, .. } = SchemaTeam()
    ids = List.filled_by(7, number => add_task(eli, "Task {number}"))
    offer(cy, schema, eli)
    expect accept(eli, schema) fails e and e.kind is :invalid
    finish_task(eli, ids[0])
    offer(ann, page, eli)
    expect offered_titles(eli) == ["Schema", "Page"]

    accepting = [schema, page].map(id => Server.offers.accept(received(eli, id)))
    simulate(only: [], () => {
      replies = tasks.map_index(2, at => eli.post_call(accepting[at]))
      expect replies.count(reply => reply.status() == 200) == 1
    })

    expect titles(eli).size == 7 and offered_titles(eli).size == 1
  })
}
