// Following waits from one task to the next. Tasks are just ids here.
import graph

// One task waiting on another.
pub data Link { waiting_id: Text, awaited_id: Text, since: Moment, reason: Text = "" }

// What it means for a chain of waits to lead from one task to another. Each task leads to itself,
// by a chain of no links.
pub spec fn has_chain(links: [Link], from: Text, to: Text) -> Bool {
  any length: Int { has_chain_within(links, from, to, length) }
}

pub spec fn has_chain_within(links: [Link], from: Text, to: Text, length: Int) -> Bool {
  decreases max(length, 0)

  if from == to { return true }
  length > 0 and any link in links {
    link.waiting_id == from and has_chain_within(links, link.awaited_id, to, length - 1)
  }
}

// All the chains that some links make. They're followed once, so that each question is one lookup.
pub type Chains { pub readonly links: List<Link>, leading_to: Map<Text, Set<Text>> }
  claim every link in @links { @leading_to.has(link.awaited_id) }
  claim every to, found in @leading_to {
    every from: Text { found.has(from) == has_chain(@links, from, to) }
  }
  claim every _, found in @leading_to { has_all_waiters(@links, found) }

pub fn Chains.new(links: [Link]) -> Chains {
  claim result.links == links

  waiting_on = direct_waits(links)
  var leading_to = Map<Text, Set<Text>>()
  for to, _ in waiting_on { leading_to[to] = search(links, waiting_on, to) }
  Chains { links, leading_to }
}

pub fn Chains.leads(self, from: Text, to: Text) -> Bool {
  claim result == has_chain(@links, from, to)

  if @leading_to.get(to) is some(found) { return found.has(from) }

  prove every length: Int {
    if has_chain_within(@links, from, to, length) { from == to }
  } by {
    chain_ends_at_awaited_task(@links, from, to, length)
  }

  prove has_chain_within(@links, to, to, 0)
  from == to
}

// This task, and then each one whose chain leads to it, in order of their shortest chains.
pub fn Chains.nearest_first(self, to: Text) -> List<Text> {
  claim every from: Text { result.has(from) == has_chain(@links, from, to) }

  if @leading_to.get(to) is some(found) { return found.keys() }
  prove every from: Text { has_chain(@links, from, to) == (from == to) } by {
    prove @leads(from, to) == (from == to)
  }

  [to]
}

// For each task that's waited on, the tasks that wait on it directly.
type DirectWaits = Map<Text, List<Text>>

pub spec fn has_link(links: [Link], from: Text, to: Text) -> Bool {
  any link in links { link.waiting_id == from and link.awaited_id == to }
}

spec fn are_direct_waits(links: [Link], waiting_on: DirectWaits) -> Bool {
  has_all = every link in links {
    waiting_on.get(link.awaited_id) is some(ids) and ids.has(link.waiting_id)
  }

  has_all and every to, ids in waiting_on {
    every from in ids { has_link(links, from, to) }
  }
}

fn direct_waits(links: [Link]) -> DirectWaits {
  claim are_direct_waits(links, result)

  var waiting_on: DirectWaits = Map()
  for link in links {
    waiting_on.get_or_insert(link.awaited_id, []).push(link.waiting_id)
  }

  waiting_on
}

// Whatever waits on one of these tasks is among them too.
spec fn has_all_waiters(links: [Link], found: Set<Text>) -> Bool {
  every link in links {
    if found.has(link.awaited_id) { found.has(link.waiting_id) }
  }
}

fn search(links: [Link], waiting_on: DirectWaits, to: Text) -> Set<Text> {
  proved require are_direct_waits(links, waiting_on)
  claim every from: Text { result.has(from) == has_chain(links, from, to) }
  claim has_all_waiters(links, result)

  found = graph.reachable([to], id => waiting_on.get(id) else [])
  prove every at, from in found.keys() { has_chain(links, from, to) } by {
    finds_only_chains(links, found.keys(), to, at, at)
  }

  prove every from: Text {
    every length: Int {
      if has_chain_within(links, from, to, length) { found.has(from) }
    }
  } by {
    misses_no_chain(links, found, from, to, length)
  }

  found
}

// ## Lemmas

pub proof fn link_is_chain(links: [Link], link: Link) {
  require links.has(link)
  claim has_chain(links, link.waiting_id, link.awaited_id)

  prove has_chain_within(links, link.awaited_id, link.awaited_id, 0)
  prove has_chain_within(links, link.waiting_id, link.awaited_id, 1)
}

pub proof fn chain_begins_with_link(links: [Link], from: Text, to: Text) {
  claim if from != to and has_chain(links, from, to) {
    any link in links {
      link.waiting_id == from and has_chain(links, link.awaited_id, to)
    }
  }
}

pub proof fn chain_ends_with_link(links: [Link], from: Text, to: Text) {
  claim if from != to and has_chain(links, from, to) {
    any link in links { link.awaited_id == to }
  }

  if any link in links { link.awaited_id == to } { return }
  prove every length: Int {
    if has_chain_within(links, from, to, length) { from == to }
  } by {
    chain_ends_at_awaited_task(links, from, to, length)
  }
}

// One chain can be put on the end of another.
pub proof fn chains_join(chains: Chains, from: Text, via: Text, to: Text) {
  claim if has_chain(chains.links, from, via) and has_chain(chains.links, via, to) {
    has_chain(chains.links, from, to)
  }

  if not has_chain(chains.links, via, to) { return }
  if chains.leading_to.get(to) is some(found) {
    prove every length: Int {
      if has_chain_within(chains.links, from, via, length) { found.has(from) }
    } by {
      misses_no_chain(chains.links, found, from, via, length)
    }
  } else {
    prove every length: Int {
      if has_chain_within(chains.links, via, to, length) { via == to }
    } by {
      chain_ends_at_awaited_task(chains.links, via, to, length)
    }
  }
}

pub proof fn more_links_keep_chains(links: [Link], more: [Link], from: Text, to: Text) {
  require every link in links { has_link(more, link.waiting_id, link.awaited_id) }
  claim if has_chain(links, from, to) { has_chain(more, from, to) }

  prove every length: Int {
    if has_chain_within(links, from, to, length) { has_chain_within(more, from, to, length) }
  } by {
    follow_in_both(links, more, _ => true, from, to, length)
  }
}

// A chain is still there if every link on the way from its start to its end is kept.
pub proof fn chain_is_kept(chains: Chains, kept: [Link], from: Text, to: Text) {
  spec links = chains.links

  require every link in links {
    if has_chain(links, from, link.waiting_id) and has_chain(links, link.awaited_id, to) {
      has_link(kept, link.waiting_id, link.awaited_id)
    }
  }

  claim if has_chain(links, from, to) { has_chain(kept, from, to) }

  prove has_chain_within(links, from, from, 0)
  prove every link in links {
    if has_chain(links, from, link.waiting_id) { has_chain(links, from, link.awaited_id) }
  } by {
    link_is_chain(links, link)
    chains_join(chains, from, link.waiting_id, link.awaited_id)
  }

  prove every length: Int {
    if has_chain_within(links, from, to, length) { has_chain_within(kept, from, to, length) }
  } by {
    follow_in_both(links, kept, id => has_chain(links, from, id), from, to, length)
  }
}

// Follows a chain a link at a time, through tasks whose links toward `to` are in `others` too.
proof fn follow_in_both(
  links: [Link],
  others: [Link],
  is_on_the_way: fn(Text) -> Bool,
  from: Text,
  to: Text,
  length: Int,
) {
  require every link in links {
    if is_on_the_way(link.waiting_id) and has_chain(links, link.awaited_id, to) {
      is_on_the_way(link.awaited_id) and has_link(others, link.waiting_id, link.awaited_id)
    }
  }

  claim if is_on_the_way(from) and has_chain_within(links, from, to, length) {
    has_chain_within(others, from, to, length)
  }

  decreases max(length, 0)

  if length <= 0 { return }
  prove every link in links {
    if is_on_the_way(link.awaited_id) and has_chain_within(links, link.awaited_id, to, length - 1) {
      has_chain_within(others, link.awaited_id, to, length - 1)
    }
  } by {
    follow_in_both(links, others, is_on_the_way, link.awaited_id, to, length - 1)
  }
}

// Each task that a search finds waits on one that it found earlier, and so has a chain to the
// first.
proof fn finds_only_chains(links: [Link], found: [Text], to: Text, at: Int, length: Int) {
  require 0 <= at < found.size and at <= length
  require every later, id in found {
    id == to or any earlier in 0..later { has_link(links, id, found[earlier]) }
  }

  claim has_chain_within(links, found[at], to, length)
  decreases at

  prove every earlier in 0..at { has_chain_within(links, found[earlier], to, length - 1) } by {
    finds_only_chains(links, found, to, earlier, length - 1)
  }
}

// A search only stops once it has whatever waits on a task that it has, so it has each whole chain.
proof fn misses_no_chain(links: [Link], found: Set<Text>, from: Text, to: Text, length: Int) {
  require found.has(to) and has_all_waiters(links, found)
  claim if has_chain_within(links, from, to, length) { found.has(from) }
  decreases max(length, 0)

  if length <= 0 { return }
  prove every link in links {
    if has_chain_within(links, link.awaited_id, to, length - 1) { found.has(link.awaited_id) }
  } by {
    misses_no_chain(links, found, link.awaited_id, to, length - 1)
  }
}

proof fn chain_ends_at_awaited_task(links: [Link], from: Text, to: Text, length: Int) {
  require every link in links { link.awaited_id != to }
  claim if has_chain_within(links, from, to, length) { from == to }
  decreases max(length, 0)

  if length <= 0 { return }
  prove every link in links { not has_chain_within(links, link.awaited_id, to, length - 1) } by {
    chain_ends_at_awaited_task(links, link.awaited_id, to, length - 1)
  }
}
