// Counts choices and orders exactly, among up to a colony's worth of cats.
import big { Nat }
import ./nats { nat }

pub type Counting {
  factorials: List<Nat>,
  pascal: List<List<Nat>>,  // The rows of Pascal's triangle.
  merges: List<Nat>,        // For each n, the total's factorial divided by n's.
}

pub fn Counting.new(total: Int) -> Counting {
  require total >= 0

  var factorials: List<Nat> = [nat(1)], merges: List<Nat> = [nat(1)]
  var pascal: List<List<Nat>> = [[nat(1)]]
  for n in 0..total {
    factorials.push(factorials[n].mul(nat(n + 1)))
    merges.push(merges[n].mul(nat(total - n)))
    pascal.push(convolve(pascal[n], [nat(1), nat(1)]))
  }

  merges.reverse()
  Counting { factorials, pascal, merges }
}

// Returns how many orders `n` cats can come in.
pub fn Counting.orders(self, n: Int) -> read Nat { @factorials[n] }

// Returns how many orders of all the cats agree with one given order of `n` of them.
pub fn Counting.orders_around(self, n: Int) -> read Nat { @merges[n] }

// Returns how many ways there are to choose `k` of `n` cats.
pub fn Counting.choices(self, n: Int, k: Int) -> Nat {
  if k > n { Nat.zero() } else { @pascal[n][k] }
}

// Given the weight of each value of two independent counts, returns that of each value of their
// sum.
pub fn convolve(first: [Nat], second: [Nat]) -> List<Nat> {
  require not first.is_empty(), not second.is_empty()

  var sums = List.filled(first.size + second.size - 1, Nat.zero())
  for i, left in first {
    for j, right in second { sums[i + j] = sums[i + j].add(left.mul(right)) }
  }

  sums
}

// Adds up each of `weights` times the value at its position.
pub fn weighted_sum(weights: [Nat], values: [Nat]) -> Nat {
  require weights.size <= values.size

  var sum = Nat.zero()
  for at, weight in weights { sum = sum.add(weight.mul(values[at])) }
  sum
}
