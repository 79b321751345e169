// Numbers a study's words, and links each cue to its responses.
import ./network { Network, Node }

// Each word of `words` is the node of that number.
pub type Lexicon {
  pub readonly words: List<Text> = [],
  pub readonly nodes: Map<Text, Node> = Map(),
  pub readonly network: Network = Network.new(),
}
  claim @words.size == @network.size()
  claim every word, node in @nodes { node < @words.size and @words[node] == word }
  claim every node, word in @words { @nodes.get(word) == node }

pub fn Lexicon.new() -> Lexicon { Lexicon {} }

pub spec fn Lexicon.has_link(self, cue: Str, response: Str) -> Bool {
  @nodes.get(cue) is some(from) and @nodes.get(response) is some(to) and @network.has_link(from, to)
}

pub spec fn Lexicon.has_same_links(self, other: Lexicon) -> Bool {
  every cue: Text {
    every response: Text { @has_link(cue, response) == other.has_link(cue, response) }
  }
}

pub fn Lexicon.add_word(edit self, word: Str) -> Node {
  claim @nodes.get(word) == result and @words.size >= (old @words).size
  claim @has_same_links(old self)

  if @nodes.get(word) is some(node) { return node }
  node = @network.add_node()
  @words.push(word)
  @nodes[word] = node
  node
}

pub fn Lexicon.add_link(edit self, cue: Str, response: Str) {
  claim every one: Text {
    every other: Text {
      @has_link(one, other)
        == ((old self).has_link(one, other) or (one == cue and other == response))
    }
  }

  from = @add_word(cue)
  to = @add_word(response)
  @network.add_link(from, to)
}
