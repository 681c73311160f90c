// A system of rules has a solution if each rule gives one key's weight in terms of keys whose rules
// were made later, or that have none. None of this is built into the program.
import ../fraction { Fraction }
import ./rational { Rational, zero }
import ./weights { Weights }

// A key weighs as much as `product`, plus `offset`.
pub spec data Rule { product: SpecMap<Int, Fraction>, offset: Rational }

pub spec fn rule_for(rules: [Rule?], key: Int) -> Rule? {
  if 0 <= key < rules.size { rules[key] } else { none }
}

// `order` lists the keys as their rules were made. This is a key's last position in it.
pub spec fn turn(order: [Int], key: Int) -> Int {
  claim -1 <= result < order.size

  last = order.last() else return -1
  if last == key { order.size - 1 } else { turn(order[..order.size - 1], key) }
}

pub proof fn next_turn(order: [Int], next: Int) {
  claim turn(order + [next], next) == order.size
  claim every key: Int { key == next or turn(order + [next], key) == turn(order, key) }
}

pub spec fn has_no_cycle(rules: [Rule?], order: [Int]) -> Bool {
  every key: Int {
    every named: Int {
      if rule_for(rules, key) is some(rule)
          and rule.product.has(named)
          and rule_for(rules, named) is not none {
        turn(order, named) > turn(order, key)
      }
    }
  }
}

// A key with no rule weighs nothing.
pub spec fn follows_rule(weights: Weights, rules: [Rule?], key: Int) -> Bool {
  weights.at(key)
    == if rule_for(rules, key) is some(rule) {
      weights.of(rule.product).plus(rule.offset)
    } else {
      zero()
    }
}

// Returns weights that follow the rules from turn `first` on, by working back from the last.
pub spec fn solved(rules: [Rule?], order: [Int], first: Int) -> Weights {
  opaque

  require has_no_cycle(rules, order)
  decreases order.size - first
  claim every key: Int {
    if rule_for(rules, key) is none or turn(order, key) >= first {
      follows_rule(result, rules, key)
    }
  }

  if first >= order.size { return Weights { values: [] } }
  later = solved(rules, order, first + 1)
  found = Weights {
    values: range_list(0, rules.size).map(key => next_weight(later, rules, order, first, key)),
  }

  prove every key: Int {
    if rule_for(rules, key) is none or turn(order, key) != first { found.at(key) == later.at(key) }
  } by {
    prove rule_for(rules, key) is not none or follows_rule(later, rules, key)
  }

  prove every key: Int {
    if rule_for(rules, key) is some(rule) and turn(order, key) >= first {
      found.of(rule.product) == later.of(rule.product)
    }
  } by {
    if rule_for(rules, key) is some(rule) { found.agree_on(later, rule.product) }
  }

  found
}

spec fn next_weight(
  later: Weights,
  rules: [Rule?],
  order: [Int],
  first: Int,
  key: Int,
) -> Rational {
  if rule_for(rules, key) is some(rule) and turn(order, key) == first {
    later.of(rule.product).plus(rule.offset)
  } else {
    later.at(key)
  }
}
