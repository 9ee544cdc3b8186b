// How numbers are put into words.

// A change, with a real minus sign, as in "+1,200" or "−35".
pub fn signed(change: Int) -> Text { "{sign_of(change)}{change.abs().with_commas()}" }

// A change as a percentage of where it started, to the nearest tenth, or whole from 100% up.
pub fn percent_change(from: Int, to: Int) -> Text {
  if from == 0 {
    return if to == 0 { "–" } else { "new" }
  }

  gap = (to - from).abs()
  (tenths, whole) = ((gap * 2000 + from) / (from * 2), (gap * 200 + from) / (from * 2))
  size = if tenths < 1000 { "{tenths / 10}.{tenths % 10}" } else { whole.with_commas() }
  "{sign_of(if tenths == 0 { 0 } else { to - from })}{size}%"
}

fn sign_of(change: Int) -> Str {
  if change > 0 { "+" } else if change < 0 { "−" } else { "" }
}

expect [signed(1200), signed(-35), signed(0)] == ["+1,200", "−35", "0"]

expect [percent_change(300, 302), percent_change(8, 7), percent_change(4, 0)]
  == ["+0.7%", "−12.5%", "−100%"]

expect [percent_change(0, 5), percent_change(0, 0), percent_change(9000, 8999)]
  == ["new", "–", "0.0%"]

expect percent_change(1000, 2999) == "+200%"

test "a percentage is within half of its last digit" (from: u16, to: u16) {
  if from == 0 { return }
  text = percent_change(from, to).replace("−", "-").replace(",", "").replace("%", "")
  shown = text.to_float() else panic("{text} isn't a number")
  exact = F64(Int(to) - from) * 100.0 / F64(from)
  expect (shown - exact).abs() < if text.has('.') { 0.050_001 } else { 0.500_001 }
}
