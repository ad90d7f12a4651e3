// The two forms of `--significance`. They accept the same values, but each has its own message for
// one that it refuses.
import big { Nat }
import decimal

// The nearest float, which `report` compares with each p-value's nearest float, and prints.
pub type FloatSignificance = F64 where 0.0 < it < 1.0, "has to be between 0 and 1"

// The decimal that was written, which is `digits / 10^places`. `growth` scales it by a ratio of
// counts, and a float could then land on the wrong side of a p-value.
pub type ExactSignificance { pub readonly digits: Nat, pub readonly places: Size }

pub const usual_significance = ExactSignificance { digits: Nat { limbs: [5] }, places: 2 }

pub ExactSignificance is FromText {
  misfit = "must be a number between 0 and 1"

  fn read(text: Str) -> ExactSignificance? {
    _ = try FloatSignificance.of(try text.to_float())
    (digits, scale) = (try decimal.split(text)).significant()
    ExactSignificance { digits: try Nat.parse_decimal(digits, digits.size), places: -scale }
  }
}

pub ExactSignificance is Shown {
  fn text(self) -> Text { "0.{@digits.decimal().pad_start(@places, '0')}" }
}
