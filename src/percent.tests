fn reprinted(text: Str) -> Text {
  Percent.parse(text).map(percent => "{percent}") else "refused"
}

test "a percentage is printed without trailing zeros or commas" {
  (typed, printed) = each(
    ("0", "0%"),
    ("0.0000", "0%"),
    ("0.0001", "0.0001%"),
    ("17.50", "17.5%"),
    ("007.0", "7%"),
    ("100", "100%"),
    ("1000.01", "1000.01%"),
  )
  expect reprinted(typed) == printed
}

test "a percentage may be of any size" {
  digits = "9".repeat(each(15, 40, 6000))
  expect reprinted("{digits}.9999") == "{digits}.9999%"
}

test "a percentage is digits, with up to four decimals, and nothing else" {
  malformed = [
    "", ".", ".5", "5.", "5.00000", "0.12345", "1.2.3", "-1", "+1", "1.-5", "1e2", "1.e2", "5%",
    "1,5", "1_0", "1 0", "0x1", "٥", "1.٥",
  ]
  expect reprinted(each(malformed)) == "refused"
}

fn verdict(part: i128, whole: i128, min: Str, max: Str) -> Text {
  [some(low), some(high)] = [Percent.parse(min), Percent.parse(max)] else panic("a malformed limit")
  Limits { min: low, max: high }.outlier(part, whole).map(percent => "{percent}") else "allowed"
}

test "a limit itself is allowed" {
  expect verdict(each(830, 840, 850), 1000, "83", "85") == "allowed"
  expect verdict(0, 1000, "0", "0") == "allowed"
}

test "an outlier is rounded away from the range" {
  expect verdict(1, 3, "33.3333", "33.3334") == "allowed"
  expect verdict(1, 3, "0", "33.3333") == "33.3334%"
  expect verdict(2, 3, "66.6667", "100") == "66.6666%"
}

test "one milligram counts, whatever the amounts" {
  most = i128(Int.max_value())
  expect verdict(most, 2 * most, "50", "50") == "allowed"
  expect verdict(most - 1, 2 * most, "50", "50") == "49.9999%"
  expect verdict(most + 1, 2 * most, "50", "50") == "50.0001%"
  expect verdict(1, 2 * most, "0", "0") == "0.0001%"
  expect verdict(most, 1, "0", "922337203685477580700") == "allowed"
  expect verdict(most, 1, "0", "922337203685477580699.9999") == "922337203685477580700%"
}
