test "a result changes just its own table's stars, and only if it's better" {
  var progress = Progress()
  progress.record("Moths!", 2)
  progress.record("Valentine", 1)
  progress.record("Moths!", 1)
  expect ["Moths!", "Valentine", "The Cannon"].map(name => progress.stars_at(name)) == [2, 1, 0]
  progress.record("Moths!", 3)
  expect ["Moths!", "Valentine", "The Cannon"].map(name => progress.stars_at(name)) == [3, 1, 0]
}

fn numbers_at(progress: Progress, table_name: Str) -> List<Int> {
  progress.attempts_at(table_name).map(attempt => Int(attempt.number))
}

test "a table lists its own latest ten yanks, newest first, until it's set" {
  var progress = Progress()
  progress.count_yank("Valentine", Pull { bearing: 7, speed: 200 }, [])
  for yank in 1..=11 {
    progress.count_yank("Moths!", Pull { bearing: yank, speed: 300 }, [])
  }

  expect numbers_at(progress, "Moths!") == [11, 10, 9, 8, 7, 6, 5, 4, 3, 2]
  expect progress.attempts_at("Moths!").all(attempt => attempt.pull.bearing == attempt.number)
  progress.record("Moths!", 1)
  expect numbers_at(progress, "Moths!") == [] and numbers_at(progress, "Valentine") == [1]
}

const old_save = `{"tallies":{"First Cut":{"yanks":2,"hints":1,"last_pull":{"bearing":90,"speed":270},"last_snips":[{"x":-76,"y":30}]}}}`

test "in a save from before the list, it begins with the last yank" {
  var progress = json.decode_saved<Progress>(old_save)
  last = Attempt {
    number: 2,
    pull: Pull { bearing: 90, speed: 270 },
    snips: [Snip { x: -76, y: 30 }],
  }

  expect progress.attempts_at("First Cut") == [last]
  pull = Pull { bearing: 91, speed: 300 }
  progress.count_yank("First Cut", pull, [])
  expect progress.attempts_at("First Cut") == [Attempt { number: 3, pull }, last]
}

test "an old save's last yank stays forgotten once that's been saved" {
  var progress = json.decode_saved<Progress>(old_save)
  progress.forget("First Cut", copy progress.attempts_at("First Cut")[0])
  tally = json.decode_saved<Progress>(json.encode(progress)).tally_at("First Cut")
  expect tally.attempts() == [] and (tally.yanks, tally.hints) == (2, 1)
}
