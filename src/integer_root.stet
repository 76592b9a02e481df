// Square roots of integers.

part of integer

// The number is root² + remainder.
pub data SquareRoot { root: Integer, remainder: Integer }

pub spec fn SquareRoot.square(self) -> Int { @root.value() * @root.value() + @remainder.value() }

// A root r is the nearest if (r - ½)² < n < (r + ½)², which is to say -r < remainder <= r.
pub spec fn SquareRoot.is_nearest_to(self, n: Int) -> Bool {
  (root, remainder) = (@root.value(), @remainder.value())
  @square() == n and if n == 0 { root == 0 } else { -root < remainder <= root }
}

pub data NegativeRoot {}

pub NegativeRoot is Shown {
  fn text(self) -> Text { "square root of a negative number" }
}

// Rounds to nearest, as division does, so the remainder may be negative. There can't be a tie.
pub fn Integer.sqrt_nearest(self) -> SquareRoot fails NegativeRoot {
  claim fails == (@value() < 0)
  claim if succeeds { result.is_nearest_to(@value()) }

  if @sign() < 0 { fail NegativeRoot {} }
  nearest_root(self)
}

// Rounds down, as most libraries do, so the remainder is never negative.
pub fn Integer.sqrt_floor(self) -> SquareRoot fails NegativeRoot {
  claim fails == (@value() < 0)
  claim if succeeds {
    root = result.root.value()
    result.square() == @value() and root >= 0 and root * root <= @value() < (root + 1) * (root + 1)
  }

  nearest = @sqrt_nearest()
  if nearest.remainder.sign() < 0 { nearest.step(-1) } else { nearest }
}

// The caller has checked that n isn't negative.
internal fn nearest_root(n: Integer) -> SquareRoot {
  claim result.is_nearest_to(n.value())

  if n.is_zero() { return SquareRoot { root: n, remainder: n } }

  // allow(may-not-terminate): the estimate comes from a number that's half as long.
  var guess = estimate_root(n)

  while guess.remainder.compare(guess.root) > 0 { guess = guess.step(1) }
  while guess.remainder.add(guess.root).sign() <= 0 { guess = guess.step(-1) }
  guess
}

// Zimmermann's method finds the root of the high half, and extends it by one step of Newton's. The
// root is within one of the nearest, and its remainder is exact.
fn estimate_root(n: Integer) -> SquareRoot {
  claim result.square() == n.value()

  if n.to_small() is some(small) {
    root = F64(small).sqrt().round().to_int() else panic("a block's root fits in an Int")
    remainder = small - i128(root) * root
    return SquareRoot { root: Integer.from_int(root), remainder: Integer.from_small(remainder) }
  }

  quarter = n.trit_count() / 4
  proof runs_join(n.blocks, 0, quarter, quarter)
  proof meaning.powers_multiply(quarter, quarter)
  high = nearest_root(n.shift_right(2 * quarter))
  rest = high.remainder.shift_left(quarter).add(n.trits_between(quarter, 2 * quarter))
  low = rest.divide_by_nonzero(high.root.add(high.root))
  square = low.quotient.multiply(low.quotient)
  SquareRoot {
    root: high.root.shift_left(quarter).add(low.quotient),
    remainder: low.remainder.shift_left(quarter).add(n.wrap(quarter)).subtract(square),
  }
}

// Moves the root up or down by one, and keeps root² + remainder the same.
fn SquareRoot.step(self, direction: Trit) -> SquareRoot {
  claim result.root.value() == @root.value() + direction
  claim if direction != 0 { result.square() == @square() }

  root = @root.add(Integer.from_int(direction))
  gap = root.add(@root)
  remainder = if direction > 0 { @remainder.subtract(gap) } else { @remainder.add(gap) }
  SquareRoot { root, remainder }
}
