test "a listener hears what's new, apart from its own doings" {
  var news = News.new()
  news.announce("stale")
  news.announce("by acme", "acme")
  news.announce("by the bell")
  expect news.since(1, "acme") == "* by the bell\n"
  expect news.since(1, "rival") == "* by acme\n* by the bell\n"
  expect news.since(news.latest, "rival") == ""
}

test "only the latest items are kept" {
  var news = News.new()
  for number in 1..=150 { news.announce("{number}") }
  expect news.since(0, "acme").lines().first() == "* 51"
}
