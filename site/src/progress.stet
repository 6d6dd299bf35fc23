// The stars, yanks and hints that are kept in this browser.
import storage
import ./rules/attempt { Attempt }
import ./rules/menu { levels, name_of }
import ./rules/score { Progress, Stars }
import ./rules/sitting { Sitting }

live saved = storage.slot("tablecloth-stars", Progress())

pub live current = @saved.value
pub live total = levels.sum(level => stars_at(level.name))
pub live is_menu_done = levels.all(level => stars_at(level.name) > 0)

pub fn stars_at(table_name: Str) -> Stars { @saved.value.stars_at(table_name) }

// These three go on from the newest that any tab has saved, and return the sitting afterward.
pub fn take_hint(sitting: Sitting) -> Sitting {
  @saved.change(it => {
    var hinted = sitting
    hinted.take_hint(edit it)
    hinted
  })
}

pub fn judge(sitting: Sitting) -> Sitting {
  @saved.change(it => {
    var judged = sitting
    judged.judge(edit it)
    judged
  })
}

pub fn forget(sitting: Sitting, dud: Attempt) -> Sitting {
  @saved.change(it => {
    var laid = sitting
    laid.forget(dud, edit it)
    laid
  })
}

// The first table from `start` on that has never been set.
pub fn first_unset(start: Int = 0) -> Int {
  var number = start
  while stars_at(name_of(number)) > 0 { number += 1 }
  number
}
