// Times each operation on numbers of several lengths, or of the lengths on the command line.

import random
import ternary { Float, Integer, Trit }
import extra/timing

fn random_integer(size: Size, seed: Int) -> Integer {
  var rng = random.new(seed)
  Integer.from_trits(List.filled_by(size - 1, _ => Trit(rng.below(3) - 1)) + [1])
}

fn time_operations(edit bench: timing.Bench, size: Size) {
  (a, b) = (random_integer(size, 1), random_integer(size, 2))
  (one, pair) = (timing.inputs([a]), timing.inputs([(a, b)]))
  double = timing.inputs([random_integer(2 * size, 3)])
  floats = timing.inputs([(Float.from_integer(a), Float.from_integer(b))])

  bench.time("{size} add", pair, ((x, y)) => x.add(y))
  bench.time("{size} multiply", pair, ((x, y)) => x.multiply(y))
  bench.time("{size} divide", double, n => n.divide(b))
  bench.time("{size} sqrt", double, n => n.sqrt_nearest())
  bench.time("{size} to decimal", one, n => n.decimal())
  bench.time("{size} from decimal", timing.inputs([a.decimal()]), s => Integer.parse_decimal(s))
  bench.time("{size} to ternary", one, n => n.ternary())
  bench.time("{size} from ternary", timing.inputs([a.ternary()]), s => Integer.parse_ternary(s))
  bench.time("{size} float add", floats, ((x, y)) => x.add(y, size))
  bench.time("{size} float multiply", floats, ((x, y)) => x.multiply(y, size))
  bench.time("{size} float divide", floats, ((x, y)) => x.divide(y, size))
}

data BadLength {}

fn main() {
  var sizes = Env.args().map(arg => arg.to_int() else fail BadLength {})
  if sizes.any(size => size < 1) { fail BadLength {} }
  if sizes.is_empty() { sizes = [27, 243, 10_000, 1_000_000] }

  report = timing.run(timing.Options { time_per_case: 100ms, rounds: 5 }, (edit bench) => {
    for size in sizes { time_operations(edit bench, size) }
  })

  Console.print(report.text())
}
