// sitting.tests checks what's saved through these two, since it can't see the private fields.
pub fn tally_of(pulls: [Pull], hints: Hints) -> Tally {
  if pulls.is_empty() { return Tally { hints } }
  var listed = List.filled_by(pulls.size, i => Attempt { number: i + 1, pull: pulls[i] }).reversed()
  listed.truncate(10)
  Tally { yanks: pulls.size, hints, last_pull: pulls.last(), listed }
}

pub fn last_snips_of(tally: Tally) -> List<Snip> { tally.last_snips }

fn is_readable(numbers: [Int]) -> Bool {
  pull = `{"bearing":90,"speed":270}`
  rows = numbers.map(number => `{"pull":` + pull + `,"number":` + "{number}}").join(",")
  json.try_decode<Tally>(`{"yanks":20,"last_pull":` + pull + `,"listed":[` + rows + "]}")
    is not none
}

test "a saved list that no play could have made isn't read" {
  expect is_readable([]) and is_readable([20, 3, 1])
  expect not is_readable([3, 3]) and not is_readable([1, 3])
  expect not is_readable([21]) and not is_readable([0])
  expect not is_readable([11, 10, 9, 8, 7, 6, 5, 4, 3, 2, 1])
}
