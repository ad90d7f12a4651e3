import ./model

test "the estimate decides as the exact value does" (up: u8, down: u8) {
  offset = each(0, 260)
  exact = p_value(offset + up, offset + down)
  significance = FloatSignificance.of(each(exact, 0.05)) else 0.5
  quick = quick_p_value(offset + up, offset + down, significance)
  expect (quick.to_fixed(4), quick < 0.0001) == (exact.to_fixed(4), exact < 0.0001)
  expect (quick > significance) == (exact > significance)
}

expect p_value(0, 0) == 1.0
expect p_value(3, 2) == 1.0
expect p_value(5, 0) == 0.0625
expect p_value(2, 8) == 0.109375
expect p_value(0, 2000) == 0.0
expect p_value(60, 40).to_fixed(6) == "0.056888"

test judge {
  5, 0, 0.05   => none
  6, 0, 0.05   => :low
  0, 6, 0.05   => :high
  5, 0, 0.0625 => :low
  60, 40, 0.05 => none
  61, 39, 0.05 => :low
}

test "a split is flagged from its own p-value up, and not below it" {
  for tosses in 1..=40 {
    for up in 0..=tosses {
      down = tosses - up
      p = model.sign_test(up, down)
      if p == 1.0 {
        expect judge(up, down, 0.999_999) is none
        continue
      }

      expect judge(up, down, p) == if up > down { Lean.low } else { :high }
      expect judge(up, down, F64.from_bits(p.bits() - 1)) is none
    }
  }
}

test "every estimate is well within the tolerance of Pascal's triangle" {
  set_time_limit(120s)
  var chances: List<F64> = [1.0]
  for tosses in 1..=max_float_tosses {
    chances.push(0.0)
    for heads in reverse 1..tosses + 1 {
      chances[heads] = (chances[heads] + chances[heads - 1]) / 2.0
    }

    chances[0] /= 2.0

    var exact = 0.0
    for fewer in 0..(tosses + 1) / 2 {
      exact += 2.0 * chances[fewer]
      (up, down) = if fewer % 2 == 0 { (fewer, tosses - fewer) } else { (tosses - fewer, fewer) }
      expect (quick_p_value(up, down, 0.05) - exact).abs() < exact * tolerance / 100.0
    }
  }
}

// The verdicts were worked out with exact fractions.
test "more tosses than floats can count" {
  expect (judge(531, 470, 0.05), judge(532, 469, 0.05)) == (none, :low)
  expect (judge(957, 1043, 0.05), judge(955, 1045, 0.05)) == (none, :high)
}

fn millionths(up: Size, down: Size) -> Int? { Chance.of(up, down)?.millionths() }

test millionths {
  0, 0    => none
  1, 0    => 1_000_000
  4, 4    => 1_000_000
  8, 0    => 7813
  60, 40  => 56_888
  0, 21   => 1
  0, 22   => 0
  0, 2000 => 0
}

test "the exact p-value is the report's" (up: u8, down: u8) {
  Chance { tail, bits } = Chance.of(Int(up) + 1, down) else panic("one went up")
  expect tail.to_integer().divide_to_float(Nat.from_u64(1).shl(bits).to_integer())
    == p_value(Int(up) + 1, down)
}
