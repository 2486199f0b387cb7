// Exact fractions of a box. Like the sums in items.stet, they fail if a number gets too large.
import ./items { Count, Number, Quantity }

// It's in its lowest terms.
pub type Ratio { pub readonly numerator: Count, pub readonly denominator: Quantity }

pub fn Ratio.new(numerator: Count, denominator: Quantity) -> Ratio {
  common = numerator.gcd(denominator)
  Ratio { numerator: numerator / common, denominator: denominator / common }
}

pub fn Ratio.whole(count: Count) -> Ratio { Ratio { numerator: count, denominator: 1 } }

pub fn Ratio.is_above(self, other: Ratio) -> Bool {
  i128(@numerator) * i128(other.denominator) > i128(other.numerator) * i128(@denominator)
}

pub fn Ratio.plus(self, other: Ratio, number: Number) -> Ratio {
  common = @denominator.gcd(other.denominator)
  own = items.times(@numerator, other.denominator / common, number)
  others = items.times(other.numerator, @denominator / common, number)
  denominator = items.times(@denominator / common, other.denominator, number)
  Ratio(items.plus(own, others, number), denominator)
}

pub fn Ratio.times(self, other: Ratio, number: Number) -> Ratio {
  // Canceling first keeps the products as small as the answer.
  a = Ratio(@numerator, other.denominator)
  b = Ratio(other.numerator, @denominator)
  Ratio {
    numerator: items.times(a.numerator, b.numerator, number),
    denominator: items.times(a.denominator, b.denominator, number),
  }
}

expect Ratio(1, 6).plus(Ratio(3, 4), "A") == Ratio(11, 12)
expect Ratio(Int.max_value(), 2).times(Ratio(4, Int.max_value()), "A") == Ratio.whole(2)
expect Ratio(2, 3).is_above(Ratio(3, 5)) and not Ratio(2, 3).is_above(Ratio(4, 6))
