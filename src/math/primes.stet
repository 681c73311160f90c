// Primes, and how often one divides a number, for claims. None of this is built into the program.
import big { power }
import ./divisors { divides, divides_combination, divides_multiple, euclid }

spec fn is_prime(number: Int) -> Bool {
  opaque
  number > 1 and every divisor in 2..number { not divides(divisor, number) }
}

pub spec data Prime { value: Int } where value > 1 and is_prime(value)

// How many times the prime divides the number.
pub spec fn Prime.count_in(self, number: Int) -> Int {
  opaque

  decreases number
  claim result >= 0, (result > 0) == (number > 0 and divides(@value, number))

  if number > 0 and divides(@value, number) { 1 + @count_in(number / @value) } else { 0 }
}

proof fn divides_in_turn(a: Int, b: Int, c: Int) {
  require divides(a, b), divides(b, c)
  claim divides(a, c)
}

// Returns the least divisor of `number`, of those from `start` up.
spec fn least_divisor(number: Int, start: Int) -> Int {
  require 2 <= start <= number
  decreases number - start
  claim start <= result <= number and divides(result, number)
  claim every other in start..result { not divides(other, number) }

  if start == number or divides(start, number) { start } else { least_divisor(number, start + 1) }
}

pub spec fn Prime.in_number(number: Int) -> Prime {
  opaque

  require number > 1
  claim result.count_in(number) > 0

  least = least_divisor(number, 2)
  prove every other in 2..least { not divides(other, least) } by {
    divides_in_turn(other, least, number)
  }

  prove is_prime(least) by { unfold is_prime(least) }
  Prime { value: least }
}

// Euclid's lemma.
proof fn Prime.divides_a_factor(self, a: Int, b: Int) {
  require a > 0, divides(@value, a * b), not divides(@value, a)
  claim divides(@value, b)

  found = euclid(@value, a)
  divides_multiple(found.common, found.a_part)
  divides_multiple(found.common, found.b_part)
  prove found.common <= @value
}

pub proof fn Prime.count_in_product(self, a: Int, b: Int) {
  require a > 0, b > 0
  decreases a + b
  claim @count_in(a * b) == @count_in(a) + @count_in(b)

  if divides(@value, a) {
    rest = a / @value
    divides_multiple(@value, rest * b)
    @count_in_product(rest, b)
  } else {
    if divides(@value, b) {
      rest = b / @value
      divides_multiple(@value, a * rest)
      @count_in_product(a, rest)
    } else {
      if divides(@value, a * b) { @divides_a_factor(a, b) }
    }
  }
}

pub proof fn Prime.count_in_power(self, base: Int, count: Int) {
  require base > 0, count >= 0
  decreases count
  claim @count_in(power(base, count)) == count * @count_in(base)

  if count > 0 {
    @count_in_power(base, count - 1)
    @count_in_product(base, power(base, count - 1))
  }
}

pub spec fn share_no_prime(a: Int, b: Int) -> Bool {
  every prime: Prime { prime.count_in(a) == 0 or prime.count_in(b) == 0 }
}

// Returns a prime that divides one number more often than the other. So a number's primes say just
// which number it is.
pub spec fn Prime.telling_apart(a: Int, b: Int) -> Prime {
  opaque

  require a > 0, b > 0, a != b
  claim result.count_in(a) != result.count_in(b)

  found = euclid(a, b)
  prove found.a_part > 0, found.b_part > 0, found.a_part != found.b_part
  prime = Prime.in_number(max(found.a_part, found.b_part))
  proof {
    prime.count_in_product(found.common, found.a_part)
    prime.count_in_product(found.common, found.b_part)
    if divides(prime.value, found.a_part) and divides(prime.value, found.b_part) {
      divides_combination(prime.value, found.a_part, found.x, found.b_part, found.y)
    }
  }

  prime
}
