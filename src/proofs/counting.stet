// Facts about counts and sums over two lists of the same size, which have nothing to do with hosts.

pub proof fn count_at_most<A: Exact, B: Exact>(
  xs: [A],
  ys: [B],
  f: fn(A) -> Bool,
  g: fn(B) -> Bool,
) {
  require xs.size == ys.size, every at, x in xs { not f(x) or g(ys[at]) }
  claim xs.count(f) <= ys.count(g)

  if not xs.is_empty() { count_at_most(xs[..xs.size - 1], ys[..ys.size - 1], f, g) }
}

pub proof fn sum_falls<T: Exact>(xs: [T], ys: [T], f: fn(T) -> Int, g: fn(T) -> Int, at: Int) {
  require xs.size == ys.size, every i, x in xs { g(ys[i]) <= f(x) }
  claim ys.sum(g) <= xs.sum(f)
  claim if 0 <= at < xs.size and g(ys[at]) < f(xs[at]) { ys.sum(g) < xs.sum(f) }

  if not xs.is_empty() { sum_falls(xs[..xs.size - 1], ys[..ys.size - 1], f, g, at) }
}
