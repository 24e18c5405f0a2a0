const home = Repository { owner: "ann", name: "kite" }
const page = "https://tracker.example/ann/kite/issues/1"

fn short(text: Str) -> Text? { ItemName.parse(text, home, page)?.seen_from(home) }

test "an item can be named in three ways" {
  expect short(each("#12", "Ann/Kite#12", "https://tracker.example/ann/kite/pull/12")) == "#12"
  expect short("https://tracker.example/bob/string.js/issues/3#issuecomment-9") == "bob/string.js#3"
}

test "anything else names no item" {
  expect short(each("", "#", "12", "#-1", "#1x", "kite#1", "../kite#1", "#99999999999999999999"))
    is none
}

expect Repository.parse(each("ann", "ann/", "ann/kite/x", "ann/..", "ann/k?te")) is none
