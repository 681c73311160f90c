// Divisors and primes, for claims. None of this is built into the program.

pub spec fn divides(divisor: Int, number: Int) -> Bool { divisor > 0 and number % divisor == 0 }

pub proof fn divides_multiple(divisor: Int, times: Int) {
  require divisor > 0
  claim divides(divisor, divisor * times), (divisor * times) / divisor == times
}

pub proof fn divides_combination(divisor: Int, a: Int, x: Int, b: Int, y: Int) {
  require divides(divisor, a), divides(divisor, b)
  claim divides(divisor, a * x + b * y)
}

// The greatest common divisor of a and b is `common`, and is also `a * x + b * y`.
pub spec data Euclid { common: Int, a_part: Int, b_part: Int, x: Int, y: Int }

pub spec fn euclid(a: Int, b: Int) -> Euclid {
  opaque

  require a >= 0, b >= 0, a + b > 0
  decreases b
  claim result.common > 0
  claim a == result.common * result.a_part, b == result.common * result.b_part
  claim result.a_part * result.x + result.b_part * result.y == 1

  if b == 0 {
    return Euclid { common: a, a_part: 1, b_part: 0, x: 1, y: 0 }
  }

  (times, inner) = (a / b, euclid(b, a % b))
  prove a == b * times + a % b
  Euclid {
    common: inner.common,
    a_part: inner.a_part * times + inner.b_part,
    b_part: inner.a_part,
    x: inner.y,
    y: inner.x - times * inner.y,
  }
}
