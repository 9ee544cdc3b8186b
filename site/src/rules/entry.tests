test "a plain number replaces the figure" {
  for text in [
    "26000", " 26,000 ", "=26000", "26k", "26K", "2.6万", "2.6w", "２６，０００", "２。６万",
  ] {
    expect read_entry(text, 7) == 26_000
  }

  expect read_entry("0", 7) == 0
}

test "a sign makes it a change" {
  expect read_entry("+50", 200) == 250
  expect read_entry("-50", 200) == 150
  expect read_entry("−1.5k", 2000) == 500
  expect read_entry("+10%", 200) == 220
  expect read_entry("－２．５％", 200) == 195
  expect read_entry("-100%", 200) == 0
}

test "a percentage is rounded to the nearest traveler" {
  expect [read_entry("+1%", 149), read_entry("+1%", 150), read_entry("-1%", 150)] == [150, 152, 148]
}

test "each mistake is named" {
  for text in ["", "+", "+%", "k", "abc", "1,5", ",500", "1.2.3", "--5", "5-", "1e3", "1.5,0"] {
    expect read_entry(text, 200) fails Mistake.unreadable
  }

  expect read_entry("10%", 200) fails Mistake.unsigned_percent
  expect read_entry("12.5", 200) fails Mistake.fraction
  expect read_entry("-201", 200) fails Mistake.below_zero
  expect read_entry("10000000000", 200) fails Mistake.too_large
  expect read_entry("9".repeat(40), 200) fails Mistake.too_large
}

test "a figure reads back as it's shown" (value: Total, current: Total) {
  expect read_entry(value.with_commas(), current) == value
}

test "no text makes it panic" (text: Text, current: Total) {
  _ = read_entry(text, current) catch _ { 0 }
}
