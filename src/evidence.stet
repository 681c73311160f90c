// Why a value has its unit. Reasons share their parts, so a long chain of assignments costs one
// step for each, and is only spelled out if it ends in a clash.

// A line that helped to establish a unit. A remark says what the line alone doesn't show.
pub data Fact { script: Size, line: Size, remark: Text? = none, is_declaration: Bool = false }

// A position in Evidence.steps, or none if nothing has been established.
pub type Reason = Size?

type Step {
  fact: Fact?,
  earlier: [Reason; 2],
  is_withdrawal: Bool = false,
  aside: Int? = none,
  has_declaration: Bool = false,  // whether it or an earlier step cites one
}

pub type Evidence { steps: List<Step>, opened: Set<Int> = Set() }

pub fn Evidence.new() -> Evidence { Evidence { steps: [] } }

fn Evidence.add(edit self, take step: Step) -> Size {
  step.has_declaration =
    step.fact?.is_declaration == true or step.earlier.any(reason => @has_declaration(reason))
  @steps.push(step)
  @steps.size - 1
}

pub fn Evidence.has_declaration(self, reason: Reason) -> Bool {
  reason is some(at) and @steps[at].has_declaration
}

pub fn Evidence.note(edit self, take fact: Fact, earlier: Reason = none) -> Reason {
  @add(Step { fact, earlier: [earlier, none] })
}

// Returns a reason that has all the facts of `earlier` but this one.
pub fn Evidence.without(edit self, take fact: Fact, earlier: Reason) -> Reason {
  @add(Step { fact, earlier: [earlier, none], is_withdrawal: true })
}

// Returns a reason that only has the facts of `earlier` once `key` has been opened.
pub fn Evidence.aside(edit self, key: Int, earlier: Reason) -> Reason {
  @add(Step { fact: none, earlier: [earlier, none], aside: key })
}

// Returns a step that adds no fact, and that `behind` finds in whatever comes to rely on it.
pub fn Evidence.mark(edit self, earlier: Reason) -> Size {
  @add(Step { fact: none, earlier: [earlier, none] })
}

pub fn Evidence.open_aside(edit self, key: Int) { @opened.add(key) }

pub fn Evidence.both(edit self, first: Reason, second: Reason) -> Reason {
  if first is none or first == second { return second }
  if second is none { return first }
  @add(Step { fact: none, earlier: [first, second] })
}

// Returns the position of each step behind a reason.
pub fn Evidence.behind(self, reason: Reason) -> Set<Size> {
  var seen = Set<Size>(), pending: List<Reason> = [reason]
  while pending.pop() is some(next) {
    at = next else continue
    if seen.has(at) { continue }
    seen.add(at)
    if @steps[at].aside is some(key) and not @opened.has(key) { continue }
    pending.extend(@steps[at].earlier)
  }

  seen
}

pub fn Evidence.asides(self, reason: Reason) -> List<Int> {
  @behind(reason).filter_map(at => @steps[at].aside)
}

// Returns each fact behind a reason once, in the order of the scripts' lines.
pub fn Evidence.facts(self, reason: Reason) -> List<Fact> {
  var facts = Set<Fact>(), withdrawn = Set<Fact>()
  for at in @behind(reason) {
    fact = @steps[at].fact else continue
    if @steps[at].is_withdrawal { withdrawn.add(fact) } else { facts.add(fact) }
  }

  facts.difference(withdrawn)
    .keys()
    .sorted_by(fact => (fact.script, fact.line, fact.remark else ""))
}
