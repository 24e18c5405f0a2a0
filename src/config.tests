fn read(text: Str) -> Config { json.decode_strict<Config>(text) }

test "the most specific estimate wins" {
  minutes =
    read(`{"minutes": {"issue": 7, "labels": {"Docs": 5, "bug": 40}, "items": {"3": 2}}}`).minutes
  expect minutes.for_item(3, ["bug"], is_pull_request: false) == 2
  expect minutes.for_item(4, ["docs", "bug"], is_pull_request: false) == 40
  expect minutes.for_item(4, ["docs"], is_pull_request: true) == 5
  expect minutes.for_item(4, ["other"], is_pull_request: false) == 7
  expect minutes.for_item(4, [], is_pull_request: true) == 30
}

test "an estimate that couldn't be used is refused" {
  text = each(
    `{"minutes": {"issue": 0}}`,
    `{"minutes": {"labels": {"bug": -5}}}`,
    `{"minutes": {"items": {"#3": 5}}}`,
    `{"minutes": {"isue": 5}}`,
  )
  expect read(text) fails json.Error { .. }
}

expect Config {}.asks_for_details("Needs-Info") and not Config {}.asks_for_details("bug")
