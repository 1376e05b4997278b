// Multiplies complex polynomials modulo t^size - root, eight at a time. Row i of a list holds the
// coefficients of t^i, and each lane has a root of its own.
//
// If w^4 is the root, then t^size - root is the product of t^(size / 4) - u, for u = w, -w, iw and
// -iw. A split replaces a polynomial by its remainders modulo those four, and a merge undoes that.
// The splits form a tree, which is walked depth first so that most of the work stays in the cache.
// Its leaves have 4 to 14 coefficients and are multiplied out, so sizes needn't be powers of two.

import parallel
import ../checking/checksums { mix_ints }
import ./rows { Row, by_lane, lanes, mix_rows, on_circle, zero }

const leaf_sizes = [4, 5, 6, 7, 8, 10, 12, 14]

// Work on fewer rows than this is over before other cores could help with it.
pub const rows_worth_sharing = 4096

// Shared work is cut into this many parts, however many cores there are.
pub const parts = 16

// A size that can be transformed, which is leaf * 4^levels.
pub data Shape { leaf: Size, levels: Size } where leaf_sizes.has(leaf) and levels >= 1

pub const smallest = Shape { leaf: 4, levels: 1 }

pub fn Shape.size(self) -> Size { @leaf * @gain() }

// Returns the factor that a product comes out too large by, since a merge doesn't divide by 4.
pub fn Shape.gain(self) -> Size { 1 << (2 * @levels) }

// Returns the next larger shape.
pub fn Shape.next(self) -> Shape {
  leaf = leaf_sizes.first_where(size => size > @leaf)
    else return Shape { leaf: leaf_sizes[0], levels: @levels + 1 }

  Shape { leaf, levels: @levels }
}

// The first three powers of a node's w.
data Twiddles { w1: Row, w2: Row, w3: Row }

// The children of node i are 4i + 1 to 4i + 4.
pub type Fft { pub readonly shape: Shape, nodes: List<Twiddles> }

// Each lane's root is numerator / denominator of the way around the unit circle.
pub fn Fft.new(shape: Shape, numerators: [Int; lanes], denominator: Int) -> Fft {
  var nodes = List<Twiddles>(), level: List<[Int; lanes]> = [numerators], turn = denominator
  for depth in 1..=shape.levels {
    var below = List<[Int; lanes]>()
    for root in level {
      nodes.push(Twiddles {
        w1: on_circle(root, 4 * turn),
        w2: on_circle(root, 2 * turn),
        w3: on_circle(by_lane(k => 3 * root[k]), 4 * turn),
      })

      if depth == shape.levels { continue }
      for quarters in [0, 2, 1, 3] { below.push(by_lane(k => root[k] + quarters * turn)) }
    }

    level = below
    turn *= 4
  }

  Fft { shape, nodes }
}

pub fn Fft.checksum(self) -> u64 {
  Fft { shape, nodes } = self
  var sum = mix_ints(0, [shape.leaf, shape.levels, nodes.size])
  for node in nodes {
    Twiddles { w1, w2, w3 } = node
    sum = mix_rows(sum, [w1, w2, w3])
  }

  sum
}

// Squares the polynomials.
pub fn Fft.square(self, edit rows: [Row]) {
  require rows.size == @shape.size()

  @convolve_on_cores(edit rows, [], 0)
}

// Splits the polynomials all the way down, so that they can be a factor in any number of products.
pub fn Fft.prepare(self, edit rows: [Row]) {
  require rows.size == @shape.size()

  @split_all(edit rows, 0)
}

// Multiplies the polynomials by ones that have been prepared.
pub fn Fft.multiply(self, edit rows: [Row], factor: [Row]) {
  require rows.size == @shape.size(), factor.size == rows.size

  @convolve_on_cores(edit rows, factor, 0)
}

fn Fft.split_all(self, edit rows: [Row], node: Size) {
  require rows.size >= 4
  decreases rows.size

  n = rows.size / 4
  split(
    edit rows[..n],
    edit rows[n..2 * n],
    edit rows[2 * n..3 * n],
    edit rows[3 * n..],
    @nodes[node],
  )
  if n == @shape.leaf { return }
  for child in 0..4 { @split_all(edit rows.chunk(child, n), 4 * node + 1 + child) }
}

fn Fft.convolve_on_cores(self, edit rows: [Row], factor: [Row], node: Size) {
  decreases rows.size

  if rows.size < rows_worth_sharing { return @convolve(edit rows, factor, node) }

  n = rows.size / 4
  twiddles = @nodes[node]
  split_on_cores(
    edit rows[..n],
    edit rows[n..2 * n],
    edit rows[2 * n..3 * n],
    edit rows[3 * n..],
    twiddles,
  )
  parallel.each_index(4, child => {
    @convolve_on_cores(edit rows.chunk(child, n), quarter(factor, child), 4 * node + 1 + child)
  })

  merge_on_cores(
    edit rows[..n],
    edit rows[n..2 * n],
    edit rows[2 * n..3 * n],
    edit rows[3 * n..],
    twiddles,
  )
}

fn split_on_cores(edit a: [Row], edit b: [Row], edit c: [Row], edit d: [Row], twiddles: Twiddles) {
  require a.size % parts == 0

  n = a.size / parts
  parallel.each_index(parts, k => {
    split(edit a.chunk(k, n), edit b.chunk(k, n), edit c.chunk(k, n), edit d.chunk(k, n), twiddles)
  })
}

fn merge_on_cores(edit a: [Row], edit b: [Row], edit c: [Row], edit d: [Row], twiddles: Twiddles) {
  require a.size % parts == 0

  n = a.size / parts
  parallel.each_index(parts, k => {
    merge(edit a.chunk(k, n), edit b.chunk(k, n), edit c.chunk(k, n), edit d.chunk(k, n), twiddles)
  })
}

// With no factor, it squares.
simd fn Fft.convolve(self, edit rows: [Row], factor: [Row], node: Size) {
  require rows.size >= 4
  decreases rows.size

  n = rows.size / 4
  twiddles = @nodes[node]
  split(edit rows[..n], edit rows[n..2 * n], edit rows[2 * n..3 * n], edit rows[3 * n..], twiddles)
  match n {
    4 => convolve_leaves<4>(edit rows, factor, twiddles.w1)
    5 => convolve_leaves<5>(edit rows, factor, twiddles.w1)
    6 => convolve_leaves<6>(edit rows, factor, twiddles.w1)
    7 => convolve_leaves<7>(edit rows, factor, twiddles.w1)
    8 => convolve_leaves<8>(edit rows, factor, twiddles.w1)
    10 => convolve_leaves<10>(edit rows, factor, twiddles.w1)
    12 => convolve_leaves<12>(edit rows, factor, twiddles.w1)
    14 => convolve_leaves<14>(edit rows, factor, twiddles.w1)
    else => for child in 0..4 {
      @convolve(edit rows.chunk(child, n), quarter(factor, child), 4 * node + 1 + child)
    }
  }

  merge(edit rows[..n], edit rows[n..2 * n], edit rows[2 * n..3 * n], edit rows[3 * n..], twiddles)
}

fn quarter(rows: [Row], which: Size) -> [Row] { rows.chunk(which, rows.size / 4) }

simd fn split(edit a: [Row], edit b: [Row], edit c: [Row], edit d: [Row], twiddles: Twiddles) {
  require b.size == a.size, c.size == a.size, d.size == a.size

  Twiddles { w1, w2, w3 } = twiddles
  for i in 0..a.size {
    even_sum = a[i].plus_product(c[i], w2)
    even_difference = a[i].minus_product(c[i], w2)
    turned = b[i].times(w1)
    odd_sum = turned.plus_product(d[i], w3)
    odd_difference = turned.minus_product(d[i], w3)
    a[i] = even_sum.plus(odd_sum)
    b[i] = even_sum.minus(odd_sum)
    c[i] = even_difference.plus_turned(odd_difference)
    d[i] = even_difference.minus_turned(odd_difference)
  }
}

simd fn merge(edit a: [Row], edit b: [Row], edit c: [Row], edit d: [Row], twiddles: Twiddles) {
  require b.size == a.size, c.size == a.size, d.size == a.size

  Twiddles { w1, w2, w3 } = twiddles
  for i in 0..a.size {
    even_sum = a[i].plus(b[i])
    odd_sum = a[i].minus(b[i])
    even_difference = c[i].plus(d[i])
    odd_difference = c[i].minus(d[i])
    a[i] = even_sum.plus(even_difference)
    b[i] = odd_sum.minus_turned(odd_difference).times_conjugate(w1)
    c[i] = even_sum.minus(even_difference).times_conjugate(w2)
    d[i] = odd_sum.plus_turned(odd_difference).times_conjugate(w3)
  }
}

// Does the four leaves under a node.
simd fn convolve_leaves<m>(edit rows: [Row], factor: [Row], w: Row) {
  require rows.size == 4 * m

  roots = [w, zero.minus(w), zero.plus_turned(w), zero.minus_turned(w)]
  for leaf in 0..rows.size / m {
    if factor.is_empty() {
      square_leaf<m>(edit rows.chunk(leaf, m), roots[leaf])
    } else {
      multiply_leaf<m>(edit rows.chunk(leaf, m), factor.chunk(leaf, m), roots[leaf])
    }
  }
}

inline fn square_leaf<m>(edit rows: [Row], root: Row) {
  require rows.size == m

  var x = [zero; m]
  for i in 0..m { x[i] = rows[i] }
  for k in 0..m {
    var sum = coefficient_of_square<m>(x, k)
    if k < m - 1 {
      sum = sum.plus_product(coefficient_of_square<m>(x, k + m), root)
    }

    rows[k] = sum
  }
}

// Each product of two different coefficients comes up twice, so it's worked out once and doubled.
inline fn coefficient_of_square<m>(x: [Row; m], k: Size) -> Row {
  var sum = zero
  for i in 0..m {
    if i < k - i < m { sum = sum.plus_product(x[i], x[k - i]) }
  }

  sum = sum.plus(sum)
  if k % 2 == 0 { sum.plus_product(x[k / 2], x[k / 2]) } else { sum }
}

inline fn multiply_leaf<m>(edit rows: [Row], factor: [Row], root: Row) {
  require rows.size == m, factor.size == m

  var x = [zero; m]
  for i in 0..m { x[i] = rows[i] }
  for k in 0..m {
    var low = zero, wrapped = zero
    for i in 0..m {
      if i <= k {
        low = low.plus_product(x[i], factor[k - i])
      } else {
        wrapped = wrapped.plus_product(x[i], factor[k + m - i])
      }
    }

    rows[k] = low.plus_product(wrapped, root)
  }
}
