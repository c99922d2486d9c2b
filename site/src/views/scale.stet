// Places numbers along the axis of a drawing, in percent.
pub data Scale { low: Int = 0, high: Int }

pub fn Scale.at(self, value: Int) -> F64 { @length(value - @low) }

pub fn Scale.length(self, amount: Int) -> F64 {
  (F64(amount) * 10_000.0 / F64(max(1, @high - @low))).round() / 100.0
}

expect Scale { low: 100, high: 300 }.at(150) == 25.0
expect Scale { high: 0 }.at(0) == 0.0
