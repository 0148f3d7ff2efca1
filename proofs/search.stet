// The facts that the search's proofs keep about its graph.

part of search

spec fn is_before(doubts: Int, at: Int, later_doubts: Int, later_at: Int) -> Bool {
  doubts < later_doubts or (doubts == later_doubts and at < later_at)
}

spec fn Node.total_doubts(self) -> Int { @cost.doubts + @short_lists }

// A node is settled once the search has got as far as its turn.
spec fn Node.is_settled(self, now: Turn) -> Bool {
  not is_before(now.doubts, now.at, @total_doubts(), @state.at)
}

spec fn Graph.is_turn_of(self, id: NodeId) -> Bool {
  id < @nodes.size and @nodes[id].total_doubts() == @now.doubts and @nodes[id].state.at == @now.at
}

// Says that no node is lost or given another state, and that no settled one has changed at all.
spec fn Graph.builds_on(self, earlier: Graph) -> Bool {
  @text == earlier.text
    and identical(@outline, earlier.outline)
    and @now == earlier.now
    and earlier.nodes.size <= @nodes.size
    and every id, node in earlier.nodes {
      @nodes[id].state == node.state
        and @nodes[id].short_lists == node.short_lists
        and (not node.is_settled(@now) or @nodes[id] == node)
    }
}

spec fn Graph.has_opener_of(self, state: State) -> Bool {
  opener = state.opener else return true
  opener < @nodes.size and @nodes[opener].state.at <= state.at
}

spec fn Graph.short_lists_in(self, state: State) -> Int {
  opener = state.opener else return 0
  (@nodes.get(opener)?.short_lists else 0) + Int(is_short(@text, @outline, state))
}

spec fn is_short(text: [u8], outline: Outline, state: State) -> Bool {
  tokens_left = outline.tokens_from(state.at)
  match state.expecting {
    :key(left) => left > tokens_left / 2 and text.get(state.at) != '}'
    :entry_value(left) => left > (tokens_left + 1) / 2
    :only_value | :end | :string_end => false
  }
}

// Says that a step from `from` to this state, with these further doubts, leads to a later turn.
spec fn Graph.moves_on(self, from: NodeId, state: State, doubts: Int) -> Bool {
  @is_turn_of(from)
    and @has_opener_of(state)
    and @nodes[from].state.at < state.at
    and @nodes[from].short_lists <= doubts + @size_doubts(state) + @short_lists_in(state)
}
