// Reads the server's replies.
import json
import server/scenarios { Reply }
import ../design { Item }
import ../plan { Shortfall }

pub fn is_conflict(reply: Reply, code: Str) -> Bool {
  reply.status() == 409 and reply.text_at("code") == code
}

// ## Lists

// A trial as a client reads it.
pub data ShownTrial is json.Json {
  prime: Text,
  target: Text,
  condition: Text,
  distance: Int = 0,
  matched_to: Text?,
  path: List<Text> = [],
}

pub fn shown_trials(list: Reply) -> List<ShownTrial> {
  json.decode<List<ShownTrial>>(list.json_at("trials"))
}

pub fn pairs_in(list: Reply) -> Text {
  List
    .filled_by(
      list.int_at("trials.size"),
      i => "{list.text_at("trials.{i}.prime")}>{list.text_at("trials.{i}.target")}",
    )
    .join(" ")
}

// Gives the number found of each kind of pair that the list is short of, as in "direct 2 of 4".
pub fn shortfalls_in(list: Reply) -> Text {
  json.decode<List<Shortfall>>(list.json_at("shortfalls"))
    .map(each => "{each.condition} {each.found} of {each.wanted}")
    .join(", ")
}

// ## Sets

// Gives each item's words in one text, from its target to its control word.
pub fn items_in(set: Reply) -> List<Text> {
  json.decode<List<Item>>(set.json_at("items")).map(item => "{item.target} {item.primes.join(" ")}")
}

pub fn lists_in(set: Reply) -> List<List<ShownTrial>> {
  List.filled_by(set.int_at("lists.size"), j => {
    expect set.int_at("lists.{j}.number") == j + 1
    json.decode<List<ShownTrial>>(set.json_at("lists.{j}.trials"))
  })
}
