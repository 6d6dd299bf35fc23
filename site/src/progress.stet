// The stars, yanks and hints that are kept in this browser.
import storage
import ./rules/attempt { Attempt }
import ./rules/menu { levels, name_of }
import ./rules/score { Progress, Stars }
import ./rules/sitting { Sitting }

live saved = storage.slot("tablecloth-stars", Progress())

pub live current = @saved.value
pub live total = levels.sum(level => stars_at(level.name))
pub live is_menu_done = levels.all(level => stars_at(level.name) > 0)

pub fn stars_at(table_name: Str) -> Stars { @saved.value.stars_at(table_name) }

// Makes a move on the newest that any tab has saved, saves that, and returns the sitting afterward.
fn save_move(sitting: Sitting, move: pure fn(edit Sitting, edit Progress)) -> Sitting {
  @saved.change(newest => {
    var after = sitting
    move(edit after, edit newest)
    after
  })
}

pub fn take_hint(sitting: Sitting) -> Sitting {
  save_move(sitting, (it, progress) => it.take_hint(edit progress))
}

pub fn judge(sitting: Sitting) -> Sitting {
  save_move(sitting, (it, progress) => it.judge(edit progress))
}

pub fn forget(sitting: Sitting, dud: Attempt) -> Sitting {
  save_move(sitting, (it, progress) => it.forget(dud, edit progress))
}

// The first table from `start` on that has never been set.
pub fn first_unset(start: Int = 0) -> Int {
  var number = start
  while stars_at(name_of(number)) > 0 { number += 1 }
  number
}
