// Claims compare products of powers by weighing them. Each key is given a weight, and a product
// weighs the sum of its exponents times their keys' weights. If m weighs 1, and bbl 3, then bbl/m
// weighs 2. None of this is built into the program.
import ../fraction { Fraction }
import ./rational { Rational, commute, distribute, identities, regroup_product, regroup_sum, zero }

pub spec data Weights { values: List<Rational> }

pub spec fn Weights.at(self, key: Int) -> Rational {
  if 0 <= key < @values.size { @values[key] } else { zero() }
}

pub spec fn exponent_of(product: SpecMap<Int, Fraction>, key: Int) -> Rational {
  if product.get(key) is some(exponent) { exponent.value() } else { zero() }
}

// Weighs the keys below `count`.
spec fn Weights.of_first(self, product: SpecMap<Int, Fraction>, count: Int) -> Rational {
  if count <= 0 { return zero() }
  @of_first(product, count - 1).plus(exponent_of(product, count - 1).times(@at(count - 1)))
}

pub spec fn Weights.of(self, product: SpecMap<Int, Fraction>) -> Rational {
  opaque
  @of_first(product, @values.size)
}

pub proof fn swap_terms(a: Rational, b: Rational, c: Rational) {
  claim a.plus(b).plus(c) == a.plus(c).plus(b)

  regroup_sum(a, b, c)
  commute(b, c)
}

// (a + k * b) + (c + k * d) == (a + c) + k * (b + d)
pub proof fn collect_terms(a: Rational, b: Rational, c: Rational, d: Rational, k: Rational) {
  claim a.plus(k.times(b)).plus(c.plus(k.times(d))) == a.plus(c).plus(k.times(b.plus(d)))

  distribute(k, b, d)
  swap_terms(a, k.times(b), c)
  regroup_sum(a.plus(c), k.times(b), k.times(d))
}

// (a + b) * c == a * c + b * c
pub proof fn distribute_right(a: Rational, b: Rational, c: Rational) {
  claim a.plus(b).times(c) == a.times(c).plus(b.times(c))

  distribute(c, a, b)
}

// Says that `product` is `a` times `b` to the power `power`.
pub spec fn is_product(
  product: SpecMap<Int, Fraction>,
  a: SpecMap<Int, Fraction>,
  b: SpecMap<Int, Fraction>,
  power: Rational,
) -> Bool {
  every key: Int {
    exponent_of(product, key) == exponent_of(a, key).plus(power.times(exponent_of(b, key)))
  }
}

pub proof fn Weights.of_product(
  self,
  product: SpecMap<Int, Fraction>,
  a: SpecMap<Int, Fraction>,
  b: SpecMap<Int, Fraction>,
  power: Rational,
) {
  require is_product(product, a, b, power)
  claim @of(product) == @of(a).plus(power.times(@of(b)))

  @first_of_product(product, a, b, power, @values.size)
}

proof fn Weights.first_of_product(
  self,
  product: SpecMap<Int, Fraction>,
  a: SpecMap<Int, Fraction>,
  b: SpecMap<Int, Fraction>,
  power: Rational,
  count: Int,
) {
  require is_product(product, a, b, power)
  decreases count
  claim @of_first(product, count) == @of_first(a, count).plus(power.times(@of_first(b, count)))

  identities(power)
  identities(zero())
  if count > 0 {
    (x, y, weight) = (exponent_of(a, count - 1), exponent_of(b, count - 1), @at(count - 1))
    @first_of_product(product, a, b, power, count - 1)
    prove exponent_of(product, count - 1) == x.plus(power.times(y))
    distribute_right(x, power.times(y), weight)
    regroup_product(power, y, weight)
    collect_terms(
      @of_first(a, count - 1),
      @of_first(b, count - 1),
      x.times(weight),
      y.times(weight),
      power,
    )
  }
}

// Raising one exponent by `step` adds that many of its key's weight.
pub proof fn Weights.of_step(
  self,
  after: SpecMap<Int, Fraction>,
  before: SpecMap<Int, Fraction>,
  key: Int,
  step: Rational,
) {
  require exponent_of(after, key) == exponent_of(before, key).plus(step)
  require every other: Int { other == key or after.get(other) == before.get(other) }
  claim @of(after) == @of(before).plus(step.times(@at(key)))

  @first_of_step(after, before, key, step, @values.size)
  identities(step)
  identities(@of(before))
}

proof fn Weights.first_of_step(
  self,
  after: SpecMap<Int, Fraction>,
  before: SpecMap<Int, Fraction>,
  key: Int,
  step: Rational,
  count: Int,
) {
  require exponent_of(after, key) == exponent_of(before, key).plus(step)
  require every other: Int { other == key or after.get(other) == before.get(other) }
  decreases count
  claim @of_first(after, count)
    == if 0 <= key < count {
      @of_first(before, count).plus(step.times(@at(key)))
    } else {
      @of_first(before, count)
    }

  if count > 0 {
    (rest, last) =
      (@of_first(before, count - 1), exponent_of(before, count - 1).times(@at(count - 1)))
    @first_of_step(after, before, key, step, count - 1)
    distribute_right(exponent_of(before, key), step, @at(key))
    regroup_sum(rest, last, step.times(@at(key)))
    swap_terms(rest, last, step.times(@at(key)))
  }
}

// A loop over a product's keys takes one at a time out of what's left.
proof fn Weights.of_rest(self, product: SpecMap<Int, Fraction>, key: Int) {
  require product.has(key)
  claim @of(product) == @of(product.without(key)).plus(exponent_of(product, key).times(@at(key)))

  identities(exponent_of(product, key))
  @of_step(product, product.without(key), key, exponent_of(product, key))
}

// So what's done and what's left weigh the same together, after each key.
pub proof fn Weights.of_next(self, left: SpecMap<Int, Fraction>, key: Int, done: Rational) {
  require left.has(key)
  claim done.plus(exponent_of(left, key).times(@at(key))).plus(@of(left.without(key)))
    == done.plus(@of(left))

  term = exponent_of(left, key).times(@at(key))
  @of_rest(left, key)
  regroup_sum(done, term, @of(left.without(key)))
}

pub proof fn Weights.of_none_left(self, left: SpecMap<Int, Fraction>, done: Rational) {
  require every key: Int { not left.has(key) }
  claim done.plus(@of(left)) == done

  @of_weightless(left)
  identities(done)
}

// The order of a product's keys doesn't matter.
pub proof fn Weights.of_equal(self, a: SpecMap<Int, Fraction>, b: SpecMap<Int, Fraction>) {
  require every key: Int { a.get(key) == b.get(key) }
  claim @of(a) == @of(b)
}

// Only the weights of a product's own keys matter.
pub proof fn Weights.agree_on(self, other: Weights, product: SpecMap<Int, Fraction>) {
  require every key: Int { not product.has(key) or @at(key) == other.at(key) }
  claim @of(product) == other.of(product)

  @first_agree_on(other, product, max(@values.size, other.values.size))
  other.past_the_end(product, max(@values.size, other.values.size))
}

proof fn Weights.first_agree_on(self, other: Weights, product: SpecMap<Int, Fraction>, count: Int) {
  require every key: Int { not product.has(key) or @at(key) == other.at(key) }
  decreases count
  claim @of_first(product, count) == other.of_first(product, count)

  if count > 0 {
    @first_agree_on(other, product, count - 1)
    identities(@at(count - 1))
    identities(other.at(count - 1))
  }
}

proof fn Weights.past_the_end(self, product: SpecMap<Int, Fraction>, count: Int) {
  require count >= @values.size
  decreases count
  claim @of_first(product, count) == @of(product)

  if count > @values.size {
    @past_the_end(product, count - 1)
    identities(exponent_of(product, count - 1))
    identities(@of(product))
  }
}

pub proof fn Weights.of_weightless(self, product: SpecMap<Int, Fraction>) {
  require every key: Int { not product.has(key) or @at(key) == zero() }
  claim @of(product) == zero()

  nothing = Weights { values: [] }
  @agree_on(nothing, product)
}

// If all the other keys are weightless, only `key` counts.
pub proof fn Weights.of_only(self, product: SpecMap<Int, Fraction>, key: Int) {
  require every other: Int {
    other == key or not product.has(other) or @at(other) == zero()
  }

  claim @of(product) == exponent_of(product, key).times(@at(key))

  identities(@at(key))
  if product.has(key) {
    @of_rest(product, key)
    @of_weightless(product.without(key))
    identities(exponent_of(product, key).times(@at(key)))
  }
}
