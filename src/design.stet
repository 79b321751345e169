// What a counterbalanced set is made of, and its rules that don't depend on a study's data.
import json { Json }
import ./set_plan { SetPlan }
import ./trials { Trial }

// It has a prime for each condition, so the last is its control word.
pub data Item { target: Text, primes: List<Text> }
pub Item is Json

// `orders[list]` has the numbers of the items, in the order that the list shows them. The rules are
// tested whenever a design is built, or read from the database.
pub data Design { plan: SetPlan, items: List<Item>, orders: List<List<Size>> }
  where items.size <= plan.targets
    and (every item in items { item.primes.size == plan.condition_count() })
    and has_each_word_once(items)
    and orders.size == plan.condition_count()
    and every list, order in orders {
      has_each_item_once(order, items.size) and has_short_runs(order, list, plan)
    }

pub Design is Json { is_saved = true }

fn has_each_word_once(items: [Item]) -> Bool {
  claim if result {
    every i in 0..items.size {
      every j in 0..i { items[j].target != items[i].target }
    }
  }

  var seen = Set<Text>()
  for item in items {
    if not seen.add(item.target) { return false }
  }

  for prime in items.flat_map(item => item.primes) {
    if not seen.add(prime) { return false }
  }

  true
}

fn has_each_item_once(order: [Size], item_count: Size) -> Bool {
  order.size == item_count
    and order.all(item => item < item_count)
    and every item in 0..item_count { order.count(each => each == item) == 1 }
}

fn has_short_runs(order: [Size], list: Size, plan: SetPlan) -> Bool {
  every start in 0..order.size - plan.max_run {
    any at in start..=start + plan.max_run {
      condition_of(order[at], list, plan) != condition_of(order[start], list, plan)
    }
  }
}

// The condition in which a list shows an item. All three are counted from 0. Frozen sets are shown
// by this too, so it mustn't change.
pub fn condition_of(item: Size, list: Size, plan: SetPlan) -> Size {
  (item + list) % plan.condition_count()
}

// Just one list shows an item in each condition.
pub proof fn is_counterbalanced(item: Size, condition: Size, plan: SetPlan) {
  require condition < plan.condition_count()
  claim any list in 0..plan.condition_count() {
    every other in 0..plan.condition_count() {
      (condition_of(item, other, plan) == condition) == (other == list)
    }
  }

  count = plan.condition_count()
  ahead = condition - item % count
  showing = if ahead < 0 { ahead + count } else { ahead }
  prove every other in 0..count {
    (condition_of(item, other, plan) == condition) == (other == showing)
  }
}

pub fn Design.trial(self, item: Size, list: Size) -> Trial {
  require item < @items.size

  Item { target, primes } = @items[item]
  condition = condition_of(item, list, @plan)
  Trial {
    prime: primes[condition],
    target,
    relation: match @plan.distance_of(condition) {
      some(distance) => :related(distance)
      none => :unrelated(primes[0])
    },
  }
}

// A list's trials, in the order to show them.
pub fn Design.trials(self, list: Size) -> List<Trial> {
  require list < @orders.size
  claim result.size == @items.size
  claim every at, item in @orders[list] { result[at] == @trial(item, list) }

  // No participant sees a target twice, or misses one.
  claim every item in @items { result.count(trial => trial.target == item.target) == 1 }

  @orders[list].map(item => @trial(item, list))
}
