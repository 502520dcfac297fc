import ./world { Recent, span_between }

fn span(first: Year?, last: Year?) -> Span { Span { first, last } }
fn joined(spans: [Span]) -> Text { GardenYears(spans).spans.map(found => "{found}").join(" ") }

test "spans are put in order, and joined unless a year lies between them" {
  spans = [
    span(2022, none),
    span(2015, 2016),
    span(2020, 2020),
    span(2017, 2017),
    span(none, 2012),
    span(2023, 2024),
  ]
  expect joined(spans) == "..2012 2015..2017 2020 2022.."
  expect joined([span(2010, 2020), span(2011, 2012), span(2021, 2021)]) == "2010..2021"
}

test "ground is always a garden only if both ends are open and no year is missed" {
  expect GardenYears([span(2020, none), span(none, 2019)]).is_always()
  expect GardenYears([span(2021, none), span(none, 2019)]).is_shifting()
  expect GardenYears([span(1000, 9999)]).is_shifting()
  expect GardenYears([]).is_never()
}

test "joining keeps just the years that were given, in any order" (ends: List<(Recent?, Recent?)>) {
  spans = ends.map(((a, b)) => span_between(a, b))
  years = GardenYears(spans)
  expect GardenYears(spans.reversed() + spans) == years
  for year in 2019..=2030 {
    expect years.has(year) == spans.any(given => given.has(year))
  }
}
