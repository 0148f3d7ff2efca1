// Searches for the best readings of a text whose counts can't be trusted.
//
// A reading is a path through the parser's states, from the start of the text to its end. Paths
// that reach the same state share all their later work, so a text with many stale counts doesn't
// take exponential time.
//
// States are expanded in order of their doubts, including those that are sure to come, and then of
// their place in the text. Every step moves forward and none lowers that total, so by a state's
// turn its best path is known, and so is whether another has as few doubts.

part proofs/search

import ./correction { Correction, are_in_openings, keep_list_sizes }
import ./outline { Outline }
import ./stale_length { has_a_misfit }
import ./token { Count, Token, closer, token_at }

// `best` has the fewest corrections among the readings with the fewest doubts. `rival` is another
// that's just as good, or failing that, another without doubts. If the search ran out of steps,
// they're only the best so far. `keeps_misfit` says that a string or payload which `best` leaves
// alone holds a length that doesn't fit, as stale_length.stet describes.
pub data Findings {
  best: List<Correction>?,
  rival: List<Correction>?,
  doubts: Size,
  keeps_misfit: Bool,
  is_complete: Bool,
}

// Says that the findings report the best path through this graph, and any rival that matters.
pub spec fn Findings.are_of(self, graph: Graph) -> Bool {
  (@best is not none) == graph.has_reading()
    and @doubts == graph.doubts()
    and @keeps_misfit == graph.keeps_misfit()
    and (@doubts > 0 or (keep_list_sizes(@best else []) and keep_list_sizes(@rival else [])))
    and (@rival is not none) == (graph.has_tie() or (graph.has_rival() and graph.doubts() == 0))
    and if @rival is some(rival) {
      @best is some(best)
        and best.size <= rival.size
        and (best.size == rival.size) == graph.has_tie()
    }
}

pub spec fn Findings.are_in_openings_of(self, text: [u8]) -> Bool {
  are_in_openings(text, @best else []) and are_in_openings(text, @rival else [])
}

// Expands at most `budget` states.
pub fn search(text: [u8], budget: Size) -> Findings {
  claim result.are_in_openings_of(text)

  if is_cut_short(text) { return no_reading(true) }
  var graph = Graph(text)
  is_complete = graph.explore(budget)
  graph.findings(is_complete)
}

fn no_reading(is_complete: Bool) -> Findings {
  Findings { best: none, rival: none, doubts: 0, keeps_misfit: false, is_complete }
}

// Says whether the text opens something, and doesn't end with its closer. That's common, as when a
// database column was too narrow, and the search would spend its whole budget to find it out.
fn is_cut_short(text: [u8]) -> Bool {
  count = token_at(text, 0)?.count() else return false
  not text.trim_end().ends_with(closer(count.kind))
}

type Expecting =
  | only_value  // The value that's the whole text, or the whole of a nested string.
  | end         // The end of the text, or of a nested string.
  | key(Int)    // A key, or the end of a list that has this many entries left, or too many.
  | entry_value(Int)
  | string_end  // The end of a stale string. It could be here, or further on.

fn Expecting.after_value(self) -> Expecting {
  match self {
    :only_value => :end
    :key(left) => :entry_value(left)
    :entry_value(left) => :key(left - 1)
    :end | :string_end => panic("no value is read in this state")
  }
}

type NodeId = Size

// `opener` is the node that read the opening of the innermost unfinished list or string. Its state
// has an opener in turn, so this stands for the parser's whole stack.
//
// `nesting` counts the strings that are being read as serialized text. Inside one, `growth` is the
// bytes that corrections have added since the opening, as when a 9 becomes a 10, which its length
// has to include. Elsewhere it's kept at 0, so that it doesn't stop paths from meeting.
data State { at: Size, expecting: Expecting, opener: NodeId?, nesting: Size = 0, growth: Int = 0 }

// Doubts come first in the order. NOTES.md says what they are, and why they matter.
data Cost { doubts: Size, corrections: Size }

Cost is Ordered

// A list or a string ended, and `actual` is what its count should say.
data Closing { opener: NodeId, actual: Size }

data Step { from: NodeId, closing: Closing? }

// `step` is the last step of the cheapest path here, and `rival` that of another with as few
// doubts. `is_tied` says that the rival has as few corrections too.
// `short_lists` counts the unfinished lists that are sure to end short, at a doubt each.
data Node { state: State, cost: Cost, short_lists: Size, step: Step?, rival: Step?, is_tied: Bool }

fn Node.least_doubts(self) -> Size { @cost.doubts + @short_lists }

// Takes in another path with as few doubts. Whichever is cheaper, the node is left with a rival.
fn Node.meet(edit self, step: Step?, corrections: Size) {
  if corrections < @cost.corrections {
    @cost.corrections = corrections
    @rival = replace(edit @step, step)
    @is_tied = false
  } else if corrections == @cost.corrections {
    @rival = step
    @is_tied = true
  } else if @rival is none {
    @rival = step
  }
}

data Turn { doubts: Size, at: Size, id: NodeId }

fn comes_first(a: Turn, b: Turn) -> Bool { (a.doubts, a.at) < (b.doubts, b.at) }

// It's public only so that `repair` can make claims about it, whose terms are in
// proofs/search.stet.
pub type Graph {
  text: [u8],
  outline: Outline,
  nodes: List<Node>,
  ids: Map<State, NodeId>,
  turns: Heap<Turn>,
  now: ProofOnly<Turn> = proof_only(Turn { doubts: 0, at: 0, id: 0 }),  // The latest turn.
}
  claim @outline.is_of(@text)
  claim every state, id in @ids { id < @nodes.size and @nodes[id].state == state }
  claim every id, node in @nodes { @ids.get(node.state) == id }
  claim every node in @nodes {
    @has_opener_of(node.state) and node.short_lists == @short_lists_in(node.state)
  }

  claim every node in @nodes { @accounts_for(node) }
  claim every node in @nodes { @doubts_every_resize(node) }

  // Turns are taken in order, and none is queued behind the latest.
  claim is_heap(@turns.items(), comes_first)
  claim every turn in @turns.items() {
    turn.id < @nodes.size and turn.at == @nodes[turn.id].state.at and not comes_first(turn, @now)
  }

  // So a state's paths are all known by its turn, and none that's found later can change it.
  claim every method except [explore, take_turn] { @builds_on(old self) }

fn Graph.new(text: [u8]) -> Graph {
  trimmed = text.trim_end()
  var graph = Graph {
    text: trimmed,
    outline: Outline(trimmed),
    nodes: [],
    ids: Map(),
    turns: Heap(),
  }

  graph.reach(
    State { at: 0, expecting: :only_value, opener: none },
    Cost { doubts: 0, corrections: 0 },
    none,
  )
  graph
}

fn Graph.finish(self) -> State { State { at: @text.size, expecting: :end, opener: none } }

// Returns false if the budget ran out while a better reading or a rival could still be found.
fn Graph.explore(edit self, budget: Size) -> Bool {
  claim Graph.expand.calls.size <= budget
  claim result or Graph.expand.calls.size == budget
  claim if result { @is_explored() }
  claim identical(explored(old self, budget), if result { some(self) } else { none })

  var steps = 0
  while @take_turn() is some(id) {
    invariant Graph.expand.calls.size == steps and steps <= budget
    invariant identical(explored(self, budget - steps), explored(old self, budget))

    if steps == budget { return false }
    steps += 1
    @expand(id)
  }

  true
}

// Returns the node to expand next, or none if the search is over.
fn Graph.take_turn(edit self) -> NodeId? {
  claim if result is some(id) { @is_turn_of(id) } else { @is_explored() }

  while @turns.pop(comes_first) is some(turn) {
    // The node was reached with fewer doubts after this turn was queued, and has had its turn.
    if turn.doubts != @nodes[turn.id].least_doubts() { continue }
    if @nodes[turn.id].state == @finish() { break }
    @now = proof_only(turn)
    return turn.id
  }

  none
}

// Records a path to a state, as its cheapest or as a rival, unless one with fewer doubts is known.
fn Graph.reach(edit self, state: State, cost_before: Cost, step: Step?) {
  proved require if step is some(last) {
    @is_turn_of(last.from)
      and @moves_on(last.from, state, cost_before.doubts - @nodes[last.from].cost.doubts)
  } else {
    @nodes.is_empty() and state.opener is none and @now.doubts == 0 and @now.at == 0
  }

  proved require @leads_to(step, state.at) and cost_before.corrections == @corrections_by(step)
  proved require @fits_its_list(state, cost_before.doubts)
  proved require cost_before.doubts > 0 or @is_sure_of(step)
  claim @ids.get(state) is some(id)
    and @nodes[id].has_taken_in(
      (old self).node_of(state),
      cost_before.doubts + (old self).size_doubts(state),
      cost_before.corrections,
    )
  claim every id, node in old @nodes { node.state == state or @nodes[id] == node }

  cost = Cost { ..cost_before, doubts: cost_before.doubts + @size_doubts(state) }
  node = Node { state, cost, short_lists: @short_lists(state), step, rival: none, is_tied: false }
  id = @ids.get_or_insert(state, @nodes.size)
  turn = Turn { doubts: node.least_doubts(), at: state.at, id }
  if id == @nodes.size {
    @nodes.push(node)
    @turns.push(turn, comes_first)
  } else if cost.doubts < @nodes[id].cost.doubts {
    @nodes[id] = node
    @turns.push(turn, comes_first)
  } else if cost.doubts == @nodes[id].cost.doubts {
    @nodes[id].meet(step, cost.corrections)
  }
}

// Returns the doubts about a list's size that come with this state. An entry too many costs as much
// as hiding its key and value in a string would, so that corrections decide between the two.
fn Graph.size_doubts(self, state: State) -> Size {
  :key(left) = state.expecting else return 0
  if @is_list_end(state.at) { Int(left > 0) } else if left <= 0 { 2 } else { 0 }
}

// A list is sure to end short if it needs more tokens than the text has left. Without this, a long
// list in which many counts fit by chance is searched once for each number of entries lost that
// way.
fn Graph.short_lists(self, state: State) -> Size {
  claim result == @short_lists_in(state)

  opener = state.opener else return 0
  tokens_left = @outline.tokens_between(state.at, @text.size)
  is_short = match state.expecting {
    :key(left) => left > tokens_left / 2 and not @is_list_end(state.at)
    :entry_value(left) => left > (tokens_left + 1) / 2
    :only_value | :end | :string_end => false
  }

  @nodes[opener].short_lists + Int(is_short)
}

// Takes a step that closes nothing.
fn Graph.advance(edit self, from: NodeId, state: State, doubts: Size = 0) {
  proved require @moves_on(from, state, doubts)
  proved require @fits_its_list(state, @nodes[from].cost.doubts + doubts)

  cost = @nodes[from].cost
  @reach(state, Cost { ..cost, doubts: cost.doubts + doubts }, Step { from, closing: none })
}

// Takes a step that closes a list or a string, whose closer is at `end`. `growth` is that of the
// counts inside it.
fn Graph.close(edit self, from: NodeId, closing: Closing, end: Size, growth: Int = 0) {
  proved require @could_close(from, closing.opener) and @nodes[from].state.at <= end
  proved require @nodes[from].cost.doubts > 0 or @keeps_size(Step { from, closing })

  outer = @nodes[closing.opener].state
  cost = @nodes[from].cost
  corrections = @corrections_at(closing)
  state = State {
    ..outer,
    at: end + closer(count_of(@opening(closing.opener)).kind).size,
    expecting: outer.expecting.after_value(),
    growth: if outer.nesting == 0 {
      0
    } else {
      outer.growth + growth + corrections.sum(each => each.growth())
    },
  }

  @reach(
    state,
    Cost { ..cost, corrections: cost.corrections + corrections.size },
    Step { from, closing },
  )
}

fn Graph.expand(edit self, id: NodeId) {
  proved require @is_turn_of(id)

  state = @nodes[id].state
  match state.expecting {
    :only_value | :entry_value(_) => @read_value(id)
    :key(left) => if @is_list_end(state.at) { @close_list(id, left) } else { @read_value(id) }
    :string_end => @close_or_extend_string(id)
    :end => if state.opener is not none { @close_nested_string(id) }
  }
}

fn Graph.read_value(edit self, id: NodeId) {
  proved require @is_turn_of(id) and not ends_list(@text, @nodes[id].state)

  state = @nodes[id].state
  nesting = state.nesting
  next = @outline.token_at(state.at) else return
  if state.expecting is :key(_) and not next.can_be_key() { return }

  match next.shape {
    :null | :bool(_) | :int(_) | :float(_) | :object_reference(_) | :reference(_) => {
      @advance(id, State { ..state, at: next.end, expecting: state.expecting.after_value() })
    }
    :list(size) | :object(_, size) => {
      @advance(id, State { at: next.end, expecting: :key(size.stated), opener: id, nesting })
    }
    :string(length) | :enum_case(length) | :custom(_, length) => {
      // A count that fits may do so by chance, so the other endings are tried as well.
      if length.stated_end(@text, next.end) is some(end) {
        @close(id, Closing { opener: id, actual: length.stated }, end)
      }

      @extend_string(id, id, next.end, next.end)
      if @outline.token_at(next.end) is not none {
        @advance(id, State {
          at: next.end,
          expecting: :only_value,
          opener: id,
          nesting: nesting + 1,
        })
      }
    }
  }
}

fn Graph.is_list_end(self, at: Size) -> Bool { @text.get(at) == '}' }

fn Graph.close_list(edit self, id: NodeId, entries_left: Int) {
  proved require @is_turn_of(id) and @is_list_end(@nodes[id].state.at)
  proved require @nodes[id].state.expecting == :key(entries_left)

  state = @nodes[id].state
  opener = @opener_of(id)
  actual = count_of(@opening(opener)).stated - entries_left
  @close(id, Closing { opener, actual }, state.at, state.growth)
}

// A string that ends where its count says is valid whatever it holds, so it's never read as nested.
fn Graph.close_nested_string(edit self, id: NodeId) {
  proved require @is_turn_of(id) and @nodes[id].state.expecting is :end

  state = @nodes[id].state
  opener = @opener_of(id)
  opening = @opening(opener)
  length = count_of(opening)
  written = state.at - opening.end
  if written != length.stated and @text[state.at..].starts_with(closer(length.kind)) {
    @close(id, Closing { opener, actual: written + state.growth }, state.at, state.growth)
  }
}

fn Graph.close_or_extend_string(edit self, id: NodeId) {
  proved require @is_turn_of(id) and @nodes[id].state.expecting is :string_end

  at = @nodes[id].state.at
  opener = @opener_of(id)
  @close(id, Closing { opener, actual: at - @opening(opener).end }, at)
  @extend_string(id, opener, at, at + 1)
}

// Extends a stale string from `reached` to its first ending at or after `earliest`. The ending that
// its count names is passed over, since the string isn't stale if it ends there.
fn Graph.extend_string(edit self, from: NodeId, opener: NodeId, reached: Size, earliest: Size) {
  proved require @could_close(from, opener) and @nodes[from].state.at < earliest
  proved require @list_size_at(opener) is none

  opening = @opening(opener)
  length = count_of(opening)
  var end = @outline.next_ending(length.kind, earliest) else return
  if end - opening.end == length.stated {
    end = @outline.next_ending(length.kind, end + 1) else return
  }

  hidden = @outline.tokens_between(reached, end)
  @advance(from, State { at: end, expecting: :string_end, opener }, hidden)
}

fn Graph.opener_of(self, id: NodeId) -> NodeId {
  @nodes[id].state.opener else panic("this state is inside a list or a string")
}

fn Graph.opening(self, opener: NodeId) -> Token {
  @outline.token_at(@nodes[opener].state.at) else panic("an opener has read a token")
}

fn count_of(opening: Token) -> Count { opening.count() else panic("an opening has a count") }

// Returns the corrections to the opening of the list or string that was closed.
fn Graph.corrections_at(self, closing: Closing) -> List<Correction> {
  claim result.size == @corrections_in(Step { from: 0, closing })
  claim are_in_openings(@text, result)
  claim if @keeps_size(Step { from: 0, closing }) { keep_list_sizes(result) }

  opening = @opening(closing.opener)
  nesting = @nodes[closing.opener].state.nesting
  var corrections = List<Correction>()
  if opening.shape is :object(class, _) | :custom(class, _) {
    add_if_stale(edit corrections, class.length, class.end - class.start, nesting)
  }

  add_if_stale(edit corrections, count_of(opening), closing.actual, nesting)
  corrections
}

fn add_if_stale(edit corrections: List<Correction>, count: Count, actual: Size, nesting: Size) {
  Count { kind, start, end, stated } = count
  if actual != stated {
    corrections.push(Correction { kind, start, end, stated, actual, nesting })
  }
}

fn Graph.findings(self, is_complete: Bool) -> Findings {
  claim result.is_complete == is_complete and result.are_of(self)
  claim result.are_in_openings_of(@text)

  finish = @ids.get(@finish()) else return no_reading(is_complete)
  best = @path_to(finish, none)
  doubts = @nodes[finish].cost.doubts

  // A rival at any node of the best path can finish as that path does. And any other reading with
  // as few doubts has left a rival at the node where it last joins that path.
  ids = [finish] + best.map(step => step.from)
  fork = ids.first_where(id => @nodes[id].is_tied)
    else ids.first_where(id => doubts == 0 and @nodes[id].rival is not none)
  Findings {
    best: @corrections_on(best),
    rival: fork.map(id => @corrections_on(@path_to(finish, id))),
    doubts,
    keeps_misfit: ids.any(id => has_a_misfit(@left_alone_before(id))),
    is_complete,
  }
}

// Returns the content of the string or payload that the cheapest step to this node left alone, and
// is empty for any other step. Only such a string is opened and closed in one step.
fn Graph.left_alone_before(self, id: NodeId) -> [u8] {
  step = @nodes[id].step else return []
  closing = step.closing else return []
  if closing.opener != step.from { return [] }
  start = @opening(closing.opener).end
  @text[start..start + closing.actual]
}

// Returns the steps of the cheapest path, last first. It comes to `fork` by that node's rival step.
fn Graph.path_to(self, finish: NodeId, fork: NodeId?) -> List<Step> {
  proved require finish < @nodes.size
  claim result.sum(step => @corrections_in(step)) == @corrections_to(finish, fork)
  claim if @nodes[finish].cost.doubts == 0 { result.all(step => @keeps_size(step)) }
  claim if fork is none {
    every other: NodeId {
      @passes(finish, other) == (other == finish or result.any(step => step.from == other))
    }
  }

  var steps = List<Step>(), id = finish
  while (if id == fork { @nodes[id].rival } else { @nodes[id].step }) is some(step) {
    invariant id < @nodes.size
    invariant if @nodes[finish].cost.doubts == 0 {
      @nodes[id].cost.doubts == 0 and steps.all(each => @keeps_size(each))
    }

    invariant steps.sum(each => @corrections_in(each)) + @corrections_to(id, fork)
      == @corrections_to(finish, fork)
    invariant id == finish or steps.any(each => each.from == id)
    invariant if fork is none {
      every other: NodeId {
        @passes(finish, other)
          == (other == finish or steps.any(each => each.from == other) or @passes(id, other))
      }
    }

    steps.push(step)
    id = step.from
  }

  steps
}

fn Graph.corrections_on(self, path: [Step]) -> List<Correction> {
  claim result.size == path.sum(step => @corrections_in(step))
  claim are_in_openings(@text, result)
  claim if path.all(step => @keeps_size(step)) { keep_list_sizes(result) }

  var corrections = List<Correction>()
  for step in path {
    invariant if path.all(each => @keeps_size(each)) { keep_list_sizes(corrections) }

    if step.closing is some(closing) { corrections.append(@corrections_at(closing)) }
  }

  corrections.sort_by_int(correction => correction.start)
  corrections
}
