// The facts that the search's proofs keep about its graph.

part of search

spec fn is_before(doubts: Int, at: Int, later_doubts: Int, later_at: Int) -> Bool {
  doubts < later_doubts or (doubts == later_doubts and at < later_at)
}

spec fn Node.total_doubts(self) -> Int { @cost.doubts + @short_lists }

// A node is settled once the search has got as far as its turn.
spec fn Node.is_settled(self, now: Turn) -> Bool {
  not is_before(now.doubts, now.at, @total_doubts(), @state.at)
}

spec fn Graph.is_turn_of(self, id: NodeId) -> Bool {
  id < @nodes.size and @nodes[id].total_doubts() == @now.doubts and @nodes[id].state.at == @now.at
}

// Says that no node is lost or given another state, and that no settled one has changed at all.
spec fn Graph.builds_on(self, earlier: Graph) -> Bool {
  @text == earlier.text
    and identical(@outline, earlier.outline)
    and @now == earlier.now
    and earlier.nodes.size <= @nodes.size
    and every id, node in earlier.nodes {
      @nodes[id].state == node.state
        and @nodes[id].short_lists == node.short_lists
        and (not node.is_settled(@now) or @nodes[id] == node)
    }
}

spec fn Graph.has_opener_of(self, state: State) -> Bool {
  opener = state.opener else return true
  opener < @nodes.size and @nodes[opener].state.at <= state.at
}

spec fn Graph.short_lists_in(self, state: State) -> Int {
  opener = state.opener else return 0
  (@nodes.get(opener)?.short_lists else 0) + Int(is_short(@text, @outline, state))
}

spec fn is_short(text: [u8], outline: Outline, state: State) -> Bool {
  tokens_left = outline.tokens_from(state.at)
  match state.expecting {
    :key(left) => left > tokens_left / 2 and text.get(state.at) != '}'
    :entry_value(left) => left > (tokens_left + 1) / 2
    :only_value | :end | :string_end => false
  }
}

// Says that a step from `from` to this state, with these further doubts, leads to a later turn.
spec fn Graph.moves_on(self, from: NodeId, state: State, doubts: Int) -> Bool {
  @is_turn_of(from)
    and @has_opener_of(state)
    and @nodes[from].state.at < state.at
    and @nodes[from].short_lists <= doubts + @size_doubts(state) + @short_lists_in(state)
}

// How many of an opening's counts are wrong, if `actual` is what its last one should say.
spec fn stale_counts(opening: Token?, actual: Int) -> Int {
  claim result >= 0

  token = opening else return 0
  match token.shape {
    :object(class, count) | :custom(class, count) =>
      Int(class.length.stated != class.end - class.start) + Int(count.stated != actual)
    :string(count) | :enum_case(count) | :list(count) => Int(count.stated != actual)
    else => 0
  }
}

spec fn Graph.corrections_in(self, step: Step) -> Int {
  closing = step.closing else return 0
  opener = @nodes.get(closing.opener) else return 0
  stale_counts(@outline.token_at(opener.state.at), closing.actual)
}

// The corrections on the path that ends with this step.
spec fn Graph.corrections_by(self, step: Step?) -> Int {
  last = step else return 0
  (@nodes.get(last.from)?.cost.corrections else 0) + @corrections_in(last)
}

spec fn Graph.leads_to(self, step: Step?, at: Int) -> Bool {
  last = step else return true
  last.from < @nodes.size
    and @nodes[last.from].is_settled(@now)
    and @nodes[last.from].state.at < at
    and (last.closing?.opener else 0) < @nodes.size
}

// Says that the node's cost is that of its path, and that its rival is no cheaper.
spec fn Graph.accounts_for(self, node: Node) -> Bool {
  @leads_to(node.step, node.state.at)
    and @leads_to(node.rival, node.state.at)
    and node.cost.corrections == @corrections_by(node.step)
    and (node.rival is none or @corrections_by(node.rival) >= node.cost.corrections)
    and node.is_tied
      == (node.rival is not none and @corrections_by(node.rival) == node.cost.corrections)
}

// Says that the step corrects no list's size.
spec fn Graph.keeps_size(self, step: Step) -> Bool {
  closing = step.closing else return true
  @list_size_at(closing.opener) is none or @list_size_at(closing.opener) == closing.actual
}

// The stated size of the list or the object that opens at this node, if one does.
spec fn Graph.list_size_at(self, opener: NodeId) -> Int? {
  node = try @nodes.get(opener)
  token = try @outline.token_at(node.state.at)
  if token.shape is :list(size) | :object(_, size) { size.stated } else { none }
}

// Says that the state expects entries only inside a list, and that with so few doubts, it has lost
// count of none.
spec fn Graph.fits_its_list(self, state: State, doubts: Int) -> Bool {
  (doubts > 0 or match state.expecting {
    :key(left) => left >= 0
    :entry_value(left) => left >= 1
    :only_value | :end | :string_end => true
  })
    and if state.opener is some(opener) {
      opener < @nodes.size
        and @nodes[opener].is_settled(@now)
        and not ends_list(@text, @nodes[opener].state)
        and @nodes[opener].cost.doubts <= doubts
        and (@list_size_at(opener) is none or state.expecting is :key(_) | :entry_value(_))
    }
}

spec fn Graph.is_sure_of(self, step: Step?) -> Bool {
  last = step else return true
  @nodes.get(last.from)?.cost.doubts == 0 and @keeps_size(last)
}

// Says that a path without doubts has corrected no list's size, and won't have to for one that ends
// at this node.
spec fn Graph.doubts_every_resize(self, node: Node) -> Bool {
  @fits_its_list(node.state, node.cost.doubts)
    and (node.cost.doubts > 0
      or (@is_sure_of(node.step) and @is_sure_of(node.rival) and is_in_size(@text, node.state)))
}

spec fn ends_list(text: [u8], state: State) -> Bool {
  state.expecting is :key(_) and text.get(state.at) == '}'
}

// Says that it's the turn of `from`, which could close what `opener` opened.
spec fn Graph.could_close(self, from: NodeId, opener: NodeId) -> Bool {
  @is_turn_of(from)
    and opener < @nodes.size
    and not ends_list(@text, @nodes[opener].state)
    and @nodes[opener].state.at <= @nodes[from].state.at
    and @nodes[opener].short_lists == @nodes[from].short_lists
    and @nodes[opener].cost.doubts <= @nodes[from].cost.doubts
}

spec fn is_in_size(text: [u8], state: State) -> Bool {
  :key(left) = state.expecting else return true
  (left == 0) == (text.get(state.at) == '}')
}

// Says whether the cheapest path to `last` goes through `id`.
spec fn Graph.passes(self, last: NodeId, id: NodeId) -> Bool {
  decreases @nodes.get(last)?.state.at else 0
  claim if result {
    id < @nodes.size
      and last < @nodes.size
      and (id == last or @nodes[id].state.at < @nodes[last].state.at)
  }

  node = @nodes.get(last) else return false
  if last == id { return true }
  step = node.step else return false
  step.from < @nodes.size and @nodes[step.from].state.at < node.state.at and @passes(step.from, id)
}

// The corrections on the cheapest path to `last`, if it comes to `fork` by that node's rival step.
spec fn Graph.corrections_to(self, last: NodeId, fork: NodeId?) -> Int {
  node = @nodes.get(last) else return 0
  if fork is some(id) and @passes(last, id) {
    node.cost.corrections + @corrections_by(@nodes[id].rival) - @nodes[id].cost.corrections
  } else {
    node.cost.corrections
  }
}

spec fn Graph.finish_id(self) -> NodeId? { @ids.get(@finish()) }

pub spec fn Graph.has_reading(self) -> Bool { @finish_id() is not none }

// Says that no state is still waiting whose turn comes before that of the end of the text.
spec fn Graph.is_explored(self) -> Bool {
  finish = @node_of(@finish()) else return @turns.items().size == 0
  every turn in @turns.items() {
    not is_before(turn.doubts, turn.at, finish.total_doubts(), finish.state.at)
  }
}

// Says whether two paths with as few doubts and corrections meet on the best one.
pub spec fn Graph.has_tie(self) -> Bool {
  finish = @finish_id() else return false
  any id in 0..@nodes.size { @passes(finish, id) and @nodes[id].is_tied }
}

// Says whether two paths with as few doubts meet on the best one.
pub spec fn Graph.has_rival(self) -> Bool {
  finish = @finish_id() else return false
  any id in 0..@nodes.size { @passes(finish, id) and @nodes[id].rival is not none }
}

// Says whether the best path leaves alone a string or payload that holds a length which doesn't
// fit.
pub spec fn Graph.keeps_misfit(self) -> Bool {
  finish = @finish_id() else return false
  any id in 0..@nodes.size { @passes(finish, id) and has_a_misfit(@left_alone_before(id)) }
}

pub spec fn Graph.doubts(self) -> Int {
  finish = @finish_id() else return 0
  @nodes.get(finish)?.cost.doubts else 0
}

spec fn Graph.node_of(self, state: State) -> Node? { @nodes.get(try @ids.get(state)) }

// Says that the node has the better of this cost and the one that it had `before`, and that it
// hasn't forgotten a second path with as few doubts.
spec fn Node.has_taken_in(self, before: Node?, doubts: Int, corrections: Int) -> Bool {
  is_only_path = @cost.doubts == doubts and @cost.corrections == corrections and @rival is none
  known = before else return is_only_path
  if doubts < known.cost.doubts { return is_only_path }
  if doubts > known.cost.doubts { return self == known }
  @cost.doubts == doubts
    and @cost.corrections == min(corrections, known.cost.corrections)
    and @rival is not none
    and @is_tied
      == (corrections == known.cost.corrections
        or (known.is_tied and corrections > known.cost.corrections))
}

// Returns the graph after its next step, and whether the search was over before that.
fn stepped(graph: Graph) -> (Graph, Bool)? {
  var next = copy graph
  id = next.take_turn() else return (next, true)
  next.expand(id)
  (next, false)
}

// The graph when the search is over, if that takes no more than `budget` steps.
spec fn explored(graph: Graph, budget: Int) -> Graph? {
  decreases budget

  (next, is_over) = try stepped(graph)
  if is_over { next } else if budget <= 0 { none } else { explored(next, budget - 1) }
}

proof fn more_steps_explore_the_same(graph: Graph, small: Int, large: Int) {
  require small <= large
  decreases small
  claim if explored(graph, small) returns some(done) {
    identical(explored(graph, large), some(done))
  }

  if small > 0 and stepped(graph) is some((next, _)) {
    more_steps_explore_the_same(next, small - 1, large - 1)
  }
}

pub proof fn more_steps_find_the_same(text: [u8], small: Size, large: Size) {
  require small <= large
  claim if search(text, small) returns found
      and found.is_complete
      and search(text, large) returns again {
    again == found
  }

  if Graph(text) returns graph { more_steps_explore_the_same(graph, small, large) }
}
