// Why a value has its unit. Reasons share their parts, so a long chain of assignments costs one
// step for each, and is only spelled out if it ends in a clash.

// A line that helped to establish a unit. A remark says what the line alone doesn't show.
pub data Fact { script: Size, line: Size, remark: Text? = none }

// A position in Evidence.steps, or none if nothing has been established.
pub type Reason = Size?

type Step { fact: Fact?, earlier: [Reason; 2], is_withdrawal: Bool = false }
pub type Evidence { steps: List<Step> }

pub fn Evidence.new() -> Evidence { Evidence { steps: [] } }

pub fn Evidence.note(edit self, take fact: Fact, earlier: Reason = none) -> Reason {
  @steps.push(Step { fact, earlier: [earlier, none] })
  @steps.size - 1
}

// Returns a reason that has all the facts of `earlier` but this one.
pub fn Evidence.without(edit self, take fact: Fact, earlier: Reason) -> Reason {
  @steps.push(Step { fact, earlier: [earlier, none], is_withdrawal: true })
  @steps.size - 1
}

pub fn Evidence.both(edit self, first: Reason, second: Reason) -> Reason {
  if first is none or first == second { return second }
  if second is none { return first }
  @steps.push(Step { fact: none, earlier: [first, second] })
  @steps.size - 1
}

// Returns each fact behind a reason once, in the order of the scripts' lines.
pub fn Evidence.facts(self, reason: Reason) -> List<Fact> {
  var facts = Set<Fact>(), withdrawn = Set<Fact>()
  var seen = Set<Size>(), pending: List<Reason> = [reason]
  while pending.pop() is some(next) {
    at = next else continue
    if seen.has(at) { continue }
    seen.add(at)
    if @steps[at].fact is some(fact) {
      if @steps[at].is_withdrawal { withdrawn.add(fact) } else { facts.add(fact) }
    }

    pending.extend(@steps[at].earlier)
  }

  facts.difference(withdrawn)
    .keys()
    .sorted_by(fact => (fact.script, fact.line, fact.remark else ""))
}
