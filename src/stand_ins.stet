// Values that would stand in for a conversion. Solving `oil_m3d = liquid_bpd * (1 - cut)` makes the
// cut m^3/bbl, but a value that meets a bare number is a pure number instead.
//
// The number may come after the product, and the solver can't take anything back. So a survey runs
// through the scripts to find such values, and the next run makes them pure from their first use.
part of checker

// Why a value is a pure number: the first number that it meets, and the lines that lead there.
type Purity { number: Place, lines: List<Fact> }

// What the surveys have found. It goes by the code, since each run has unknowns of its own.
type StandIns {
  watched: Map<Place, Watch> = Map(),
  places: Map<Place, Purity> = Map(),
  calls: Map<Occasion, Purity> = Map(),  // those of a function that are pure in just this call
  numbers: Set<Occasion> = Set(),        // named numbers, which are checked as conversions instead
}

// The code that meets a number, and the calls that it's checked for.
type Occasion { ratio: Place, calls: Calls }

// Tells one value of unknown unit from another, where the units can't: `water / total_bpd` is a
// factor of `total_bpd * (water / total_bpd)`, and isn't one of `water`. It's the key of a lone
// unknown, or else negative. Scaling by a bare number leaves it as it was.
type Identity = Int

// What a step of the evidence has done with a value.
type Tie =
  | factor(Identity)
  | term(Identity, sum: Identity)  // of a sum with a bare number, or a `min` or the like
  | same(Identity, Identity, Fact)
  | copied(own: Identity, in_call: Identity, call: Place)

type Survey {
  ties: Map<Size, Tie> = Map(),  // by their positions in the evidence
  first_uses: Map<Identity, (Place, Quantity)> = Map(),
  copies: Map<(Identity, Place), Identity> = Map(),  // by a function's own, and the call
  last_identity: Identity = 0,
}

// The lines that lead from a value's number to one of its equals, and how many others came first.
type Route { reason: Reason, rank: Size }

// A ratio that has clashed with a number, and that got its unit as a factor of some product.
type StandIn {
  meeting: Meeting,
  occasion: Occasion,
  aliases: Map<Identity, Route>,  // itself and its equals
  factors: List<Identity>,        // all the factors that its unit depends on
}

// Returns none if this first run can stand as it is.
fn Checker.find_stand_ins(self) -> StandIns? {
  var found = StandIns { watched: @cells.watched() }, has_any = false
  if found.watched.is_empty() and not @ratios.clashed.any(each => each.meeting.was_unknown) {
    return none
  }

  loop {
    var checker = Checker {
      known: @known,
      sources: @sources,
      catalog: @catalog,
      declared: @declared,
      stand_ins: found,
      survey: Survey {},
    }

    checker.run_scripts()
    if not checker.add_stand_ins(edit found) {
      return if has_any { found } else { none }
    }

    has_any = true
  }
}

// Returns false if there are no more. One whose unit depends on another's is left to the next
// survey, since it may be a real ratio once that other is pure.
fn Checker.add_stand_ins(edit self, edit found: StandIns) -> Bool {
  candidates = (copy @ratios.clashed).filter_map(suspect => @as_stand_in(suspect))
  var taken = Set<Identity>(), added = List<StandIn>()
  for candidate in candidates.sorted_by(each => each.factors.size) {
    is_dependent = candidate.factors.any(key => taken.has(key) and not candidate.aliases.has(key))
    if is_dependent or @is_ruled(candidate, found) { continue }
    taken.extend(candidate.aliases.keys())
    added.push(candidate)
  }

  for stand_in in added.sorted_by(each => each.meeting.number.place.position(@sources)) {
    @rule(stand_in, edit found)
  }

  not added.is_empty()
}

fn Checker.is_ruled(edit self, stand_in: StandIn, found: StandIns) -> Bool {
  if @is_named_number(stand_in) { return found.numbers.has(stand_in.occasion) }
  (stand_in.occasion.calls.0 is none or found.calls.has(stand_in.occasion))
    and @places_of(stand_in).all(((place, _)) => found.places.has(place))
}

// Of its equals, only a call's copies count. Any other may be a limit that it was compared with.
fn Checker.is_named_number(self, stand_in: StandIn) -> Bool {
  stand_in.aliases.any((identity, _) => {
    @numbers.holders.has(identity) and (identity < 0 or identity == stand_in.meeting.identity)
  })
}

// An earlier ruling has the earlier number, so it stays.
fn Checker.rule(edit self, stand_in: StandIn, edit found: StandIns) {
  if @is_named_number(stand_in) {
    found.numbers.add(stand_in.occasion)
    return
  }

  number = stand_in.meeting.number.place
  places = @places_of(stand_in)
  for (place, reason) in places {
    if not found.places.has(place) { found.places[place] = @purity(number, reason) }
  }

  if stand_in.occasion.calls.0 is none or found.calls.has(stand_in.occasion) { return }
  var first = @purity(number, stand_in.meeting.reason)
  for (place, _) in places {
    purity = found.places.get(place) else panic("it has been ruled")
    if purity.number.position(@sources) < first.number.position(@sources) { first = purity }
  }

  found.calls[stand_in.occasion] = first
}

fn Checker.purity(self, number: Place, reason: Reason) -> Purity {
  Purity { number, lines: @solver.evidence.facts(reason) }
}

// Returns none for a ratio that was worked out, or that was just set equal to one.
fn Checker.as_stand_in(edit self, suspect: Suspect) -> StandIn? {
  identity = try identity_of(suspect.quantity)
  steps = @solver.evidence.behind(@solver.settle(suspect.quantity).reason)
  survey = @survey else panic("this run is a survey")
  ties = steps.keys().sorted().filter_map(step => copy survey.ties.get(step))
  aliases = @aliases_of(identity, suspect.meeting.reason, ties)
  factors = ties.filter_map(tie => factor_in(tie, aliases))
  if not factors.any(factor => aliases.has(factor)) { return none }
  for alias, _ in aliases {
    if @watch_of(alias)?.key is some(key) and @is_cell_value(key, suspect.quantity) { return none }
  }

  StandIn { meeting: suspect.meeting, occasion: suspect.occasion(), aliases, factors }
}

// In `a_bar / b_psi > 1 + margin`, the margin gets its unit from the sum as it would from a
// product. But the sum doesn't get its own that way, so the term has to have been reached first.
fn factor_in(tie: Tie, aliases: Map<Identity, Route>) -> Identity? {
  match tie {
    :factor(factor) => factor
    :term(term, sum) => {
      is_from_sum = aliases.get(sum) is some(outer)
        and aliases.get(term) is some(inner)
        and outer.rank < inner.rank
      if is_from_sum { none } else { term }
    }
    :same(_, _, _) | :copied(_, _, _) => none
  }
}

fn Checker.watch_of(self, identity: Identity) -> Watch? {
  copy @stand_ins.watched.get((try @survey?.first_uses.get(identity)).0)
}

// A way into a function only leads out again by the same call.
fn Checker.aliases_of(
  edit self,
  value: Identity,
  reason: Reason,
  ties: [Tie],
) -> Map<Identity, Route> {
  var links = Map<Identity, List<(Identity, Tie)>>()
  for tie in ties {
    (:term(first, second) | :same(first, second, _) | :copied(first, second, _)) = tie else continue
    links.get_or_insert(first, []).push((second, tie))
    links.get_or_insert(second, []).push((first, tie))
  }

  var aliases = Map<Identity, Route>(), pending: List<Identity> = [value]
  var entered = Set<Place>()
  aliases[value] = Route { reason, rank: 0 }
  while pending.pop() is some(next) {
    for (other, tie) in links.get(next) else [] {
      if aliases.has(other) { continue }
      if tie is :copied(own, _, call) {
        if other == own { entered.add(call) } else if not entered.has(call) { continue }
      }

      var route = (aliases.get(next) else panic("it has been reached")).reason
      if tie is :same(_, _, fact) { route = @solver.evidence.note(fact, route) }
      aliases[other] = Route { reason: route, rank: aliases.size }
      pending.push(other)
    }
  }

  aliases
}

// Returns the code to make pure. That includes what meets the number, so that the 100 in
// `1 + margin / 100` is settled as a plain factor.
fn Checker.places_of(edit self, stand_in: StandIn) -> List<(Place, Reason)> {
  var places = List<(Place, Reason)>()
  for identity, route in stand_in.aliases {
    (place, quantity) = copy @survey?.first_uses.get(identity) else continue

    // In a function, a value that each call solves afresh may be anything in another call.
    watch = @watch_of(identity)
    if watch is none and @solver.known_unit(quantity) is none { continue }
    places.push((watch?.first_read else place, route.reason))
    if identity == stand_in.meeting.identity { places.push((stand_in.meeting.ratio, route.reason)) }
  }

  places
}

// Returns the value of the code at `place`, which is pure if a survey has found that it should be.
fn Checker.as_ruled(edit self, take value: Value, place: Place) -> Value {
  if value is :unknown { value = @watched_value(place) }
  :quantity(quantity) = value else return value
  if copy @stand_ins.places.get(place) is some(purity) { @make_pure(quantity, purity) }
  edit survey = @survey else return value
  if quantity.unknowns.is_one() and quantity.identity is none { return value }
  identity = identity_of(quantity) else survey.new_identity()
  _ = survey.first_uses.get_or_insert(identity, (place, copy quantity))
  :quantity(
    if identity_of(quantity) is none { Quantity { ..quantity, identity } } else { quantity }
  )
}

// A value that has another unit by now keeps it.
fn Checker.make_pure(edit self, quantity: Quantity, purity: Purity) {
  pure = @pure(purity)
  _ = @solver.reconcile(@known, quantity, pure, @number_fact(purity.number))
  @made_pure.extend(quantity.unknowns.exponents.keys())
}

// Makes this call's copies pure, before its arguments can make them ratios.
fn Checker.rule_in_call(edit self, suspects: [Suspect], call: Place, edit renaming: Renaming) {
  if @stand_ins.calls.is_empty() { return }
  for suspect in suspects {
    occasion = Occasion { ratio: suspect.meeting.ratio, calls: (call, suspect.calls.0) }
    purity = copy @stand_ins.calls.get(occasion) else continue
    @make_pure(@solver.instantiate(suspect.quantity, edit renaming), purity)
  }
}

fn Checker.is_made_pure(edit self, argument: Operand?) -> Bool {
  some(:quantity(quantity)) = argument?.value else return false
  quantity.unknowns.exponents.any((key, _) => @made_pure.has(key))
    and @listed_unit(quantity)?.is_one() == true
}

fn Checker.pure(edit self, purity: Purity) -> Quantity {
  var reason = @solver.evidence.note(@number_fact(purity.number))
  for fact in purity.lines { reason = @solver.evidence.note(fact, reason) }
  Quantity.of(Powers.one(), reason)
}

fn Checker.number_fact(self, number: Place) -> Fact {
  @fact(number, "{@excerpt(number)} is a bare number")
}

fn identity_of(quantity: Quantity) -> Identity? { quantity.identity else lone_unknown(quantity) }

fn Survey.new_identity(edit self) -> Identity {
  @last_identity -= 1
  @last_identity
}

// Returns the quantity with a step in its evidence that a survey can trace.
fn Checker.tied(edit self, take quantity: Quantity, take tie: Tie) -> Quantity {
  step = @solver.evidence.mark(quantity.reason)
  edit survey = @survey else panic("this run is a survey")
  survey.ties[step] = tie
  Quantity { ..quantity, reason: step }
}

// Returns `found`, which a survey ties to the value that it's about to be set equal to.
fn Checker.tied_as_equal(
  edit self,
  take found: Quantity,
  expected: Quantity,
  place: Place,
) -> Quantity {
  if @survey is none { return found }
  (some(first), some(second)) = (identity_of(expected), identity_of(found)) else return found
  @tied(found, :same(first, second, @fact(place)))
}

// Returns one call's copy of a function's value, which a survey ties to the function's own.
fn Checker.in_call(edit self, own: Quantity, call: Place, edit renaming: Renaming) -> Quantity {
  copied = @solver.instantiate(own, edit renaming)
  original = identity_of(own) else return copied
  edit survey = @survey else return copied
  if @solver.unknowns_deeper_than(own, renaming.deeper_than).is_empty() {
    return Quantity { ..copied, identity: original }
  }

  identity = survey.copies.get((original, call)) else survey.new_identity()
  survey.copies[(original, call)] = identity
  @tied(Quantity { ..copied, identity }, :copied(original, identity, call))
}

// Returns a product or a power, which a survey ties to its factors.
fn Checker.made_of(edit self, take product: Quantity, factors: [Value]) -> Quantity {
  if @survey is none or product.unknowns.is_one() { return Quantity { ..product, identity: none } }
  others = factors.filter(factor => not @only_scales(factor)).filter_map(factor_of)
  if factors.size > 1 and others is [scaled] {
    identity = if lone_unknown(product) is none { identity_of(scaled) } else { scaled.identity }
    return Quantity { ..product, identity }
  }

  for factor in others.filter_map(identity_of) { product = @tied(product, :factor(factor)) }
  edit survey = @survey else panic("this run is a survey")
  Quantity { ..product, identity: survey.new_identity() }
}

// Returns the result of a sum or the like, which a survey ties to its term if there's a bare
// number.
fn Checker.as_sum(edit self, take value: Value, operands: [Operand]) -> Value {
  edit survey = @survey else return value
  :quantity(quantity) = value else return value
  term = identity_of(quantity) else return value
  if first_bare_number(operands) is none { return value }
  identity = survey.new_identity()
  :quantity(@tied(Quantity { ..quantity, identity }, :term(term, identity)))
}

fn Checker.only_scales(edit self, value: Value) -> Bool {
  if value is :quantity(quantity) { return @is_declared_pure(quantity) }
  is_bare(value) and factor_of(value) is some(factor) and @listed_unit(factor)?.is_one() == true
}
