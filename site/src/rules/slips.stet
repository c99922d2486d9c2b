// Works out what someone probably meant to type.

pub type SlipKind = extra_zero | doubled_digit | missing_digit
pub data Slip { kind: SlipKind, typed: Int, meant: Int }

// Only the slips that leave a trace are tried. Dropping just any digit would make every honest big
// day look like a mistake.
pub fn too_long(typed: Int, usual: Int) -> Slip? {
  digits = "{typed}"
  var slips = List<Slip>()
  if typed % 10 == 0 {
    slips.push(Slip { kind: :extra_zero, typed, meant: typed / 10 })
  }

  for at in 1..digits.size {
    if digits[at] != digits[at - 1] { continue }
    meant = "{digits[..at]}{digits[at + 1..]}".to_int() else panic("digits make a number")
    kind: SlipKind = if digits[at] == '0' { :extra_zero } else { :doubled_digit }
    slips.push(Slip { kind, typed, meant })
  }

  slips.retain(slip => is_near(slip.meant, usual))
  slips.min_by(slip => (slip.meant - usual).abs())
}

pub fn too_short(typed: Int, usual: Int) -> Slip? {
  if not is_near(typed * 10, usual) { return none }
  Slip { kind: :missing_digit, typed, meant: typed * 10 }
}

fn is_near(steps: Int, usual: Int) -> Bool {
  steps > 0 and usual <= steps * 2 and steps <= usual * 2
}

expect too_long(60_000, 6500) == Slip { kind: :extra_zero, typed: 60_000, meant: 6000 }
expect too_long(88_412, 8000) == Slip { kind: :doubled_digit, typed: 88_412, meant: 8412 }
expect too_long(77_120, 7000)?.meant == 7120
expect too_long(61_234, 6500) is none
expect too_long(30_000, 9000) is none
expect too_short(712, 7000)?.meant == 7120
expect too_short(2500, 7000) is none
expect too_short(0, 0) is none
