import random

// Each place where a command takes a number, with the lowest and highest that it can be.
const places: List<(Text, Int, Int)> = [
  ("CUE geyser # 5000", 100, 50_000),
  ("CUE geyser 3000 #", 0, 1_000_000_000_000),
  ("CUT geyser #", 0, 1_000_000_000_000),
  ("CAP geyser #", 0, 50_000),
  ("WIND # 0", -50_000, 50_000),
  ("WIND 0 #", -50_000, 50_000),
  ("FORECAST # 0 0", -50_000, 50_000),
  ("FORECAST 0 # 0", -50_000, 50_000),
  ("FORECAST 0 0 #", 0, 1_000_000_000_000),
  ("STEP #", 0, 1_000_000_000_000),
  ("REPORTS #", 0, 1 << 56),
  ("WATCH #", 0, 1 << 56),
  ("SUMMARY #", 0, 1 << 56),
]

fn rejection_of(line: Str) -> Rejection? {
  _ = parse(line) catch rejection { return rejection }
  none
}

test "a whole number is judged by its value alone, and nothing else is a number" (seed: u64) {
  var rng = random.new(seed), digits = "0".repeat(rng.below(2) * rng.below(30)), value: i128 = 0
  for _ in 0..=rng.below(30) {
    digit = rng.below(10)
    digits.add_int(digit)
    value = 10 * value + i128(digit)
  }

  sign = ["", "+", "-"][rng.below(3)]
  if sign == "-" { value = -value }
  at = 1 + rng.below(digits.size)
  spoiled = digits[..at] + ["x", ".", "-", "_", "e"][rng.below(5)] + digits[at..]
  for (line, lowest, highest) in places {
    expected: Rejection? = if lowest <= value <= highest { none } else { :out_of_range }
    expect rejection_of(line.replace("#", sign + digits)) == expected
    expect rejection_of(line.replace("#", sign + spoiled)) == :bad_arguments
  }
}
