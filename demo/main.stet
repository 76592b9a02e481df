// A tour of the package, with two decimal integers from the command line, or else 2027 and 42.

import ternary { Float, Integer, Trace }

// A float on this imaginary machine has 27 trits, which is nearly 13 decimal digits.
const precision = 27

fn main() -> u8 {
  match Env.args() {
    [] => tour(Integer.from_int(2027), Integer.from_int(42))
    [a, b] => tour(Integer.parse_decimal(a.text()), Integer.parse_decimal(b.text()))
    else => {
      Log.line("give two integers, or none")
      return 2
    }
  }

  0
}

fn tour(a: Integer, b: Integer) {
  show("a", a)
  show("b", b)
  show("-a", a.negate())
  Console.print("\n{Trace.of_sum(a, b)}\n")

  show("a * b", a.multiply(b))
  show("  in 9 trits", a.multiply(b).wrap(9))
  division = a.divide(b)
  show("a / b", division.quotient)
  show("  remainder", division.remainder)
  show("sqrt |a|", a.abs().sqrt_nearest().root)
  Console.print("")

  (x, y) = (Float.from_integer(a), Float.from_integer(b))
  show_float("a / b", x.divide(y, precision))
  root = x.abs().sqrt(precision)
  show_float("sqrt |a|", root)
  for kept in [18, 9, 3] { show_float("  in {kept} trits", root.round(kept)) }
}

fn show(label: Str, n: Integer) { print_row(label, n.decimal(), n.ternary()) }

fn show_float(label: Str, x: Float) { print_row(label, x.decimal(12), x.ternary()) }

fn print_row(label: Str, decimal: Str, trits: Str) {
  Console.print("{label.pad_end(14)}{decimal.pad_end(14)} {trits}")
}
