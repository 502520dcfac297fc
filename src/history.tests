fn categories(history: History, first: Year, last: Year) -> List<Category> {
  var found = List<Category>()
  for year in first..=last { found.push(history.category(year)) }
  found
}

test "ground is cleared, regrows and is cleared again" {
  history = History { cleared: [2025, 2020, 2021, 2020], regrown: [2024, 2023] }
  expect categories(history, 2019, 2026) == [
    :never_cleared,
    :first_clearing,
    :still_cleared,
    :still_cleared,
    :regrowth,
    :still_regrowing,
    :repeat_clearing,
    :still_cleared,
  ]
  expect history.changes() == [(2020, :first_clearing), (2023, :regrowth), (2025, :repeat_clearing)]
}

test "regrowth in the year of a clearing is set aside" {
  history = History { cleared: [2020, 2021, 2022], regrown: [2020, 2021] }
  expect categories(history, 2020, 2022) == [:first_clearing, :still_cleared, :still_cleared]
}

test "regrowth before any clearing is set aside" {
  history = History { cleared: [2021], regrown: [2020] }
  expect categories(history, 2020, 2021) == [:never_cleared, :first_clearing]
}

test "reports may be far apart, or missing" {
  expect History { cleared: [9999, 1000], regrown: [5000] }.category(9999) == :repeat_clearing
  expect History {}.category(2020) == :never_cleared
}
