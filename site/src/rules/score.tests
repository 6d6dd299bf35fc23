test "a result changes just its own table's stars, and only if it's better" {
  var progress = Progress()
  progress.record("Moths!", 2)
  progress.record("Valentine", 1)
  progress.record("Moths!", 1)
  expect ["Moths!", "Valentine", "The Cannon"].map(name => progress.stars_at(name)) == [2, 1, 0]
  progress.record("Moths!", 3)
  expect ["Moths!", "Valentine", "The Cannon"].map(name => progress.stars_at(name)) == [3, 1, 0]
}
