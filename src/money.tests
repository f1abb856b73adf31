test "an amount may have a dollar sign, commas and one or two decimals" {
  for (text, cents) in [
    ("0", 0),
    ("$0.00", 0),
    ("0.05", 5),
    ("950.5", 95_050),
    ("2100", 210_000),
    ("$1,450.50", 145_050),
    ("12,345,678", 1_234_567_800),
    ("999,999,999.99", 99_999_999_999),
    ("000000000000000000000000012", 1200),
  ] {
    expect parse(text) == cents
  }
}

test "anything else isn't an amount" {
  signs: List<Text> = ["", "$", "$$5", "5$", "$ 5", "-5", "+5", "$-5", "(5)", "€5"]
  points: List<Text> = [".", ".5", "5.", "5.123", "5.5.5", "5..5", "5.-5", "5.5,", "5.é"]
  commas: List<Text> = [",", "1,20", ",120", "120,", "1,2000", "1234,567", "1,234567", "1,,234"]
  others: List<Text> = ["1 200", "1_200", "1e3", "0x10", "NaN", "n/a", "５", "1.200,50"]
  too_large: List<Text> = ["1000000000", "1,000,000,000.00", "184467440737095516.17"]
  for text in signs + points + commas + others + too_large { expect parse(text) is none }
}

test "every amount is read as it's written" (cents: Amount, has_sign: Bool, has_commas: Bool) {
  whole = if has_commas { (cents / 100).with_commas() } else { "{cents / 100}" }
  expect parse("{if has_sign { "$" } else { "" }}{whole}.{(cents % 100).zero_pad(2)}") == cents
}

expect [0, 5, 99_999, 123_456_780].map(exact) == ["0.00", "0.05", "999.99", "1,234,567.80"]
expect [0, 49, 50, 250, 99_950].map(whole) == ["0", "0", "1", "3", "1,000"]
expect [0.0, 49.999_999, 50.0, 249.999_999_999_99].map(estimate) == ["0", "0", "1", "3"]
expect [1e14 + 49.0, 1e22].map(estimate) == ["1,000,000,000,000", "100,000,000,000,000,000,000"]
