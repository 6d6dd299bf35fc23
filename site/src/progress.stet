// The stars that are kept in this browser.
import storage
import ./rules/menu { levels, name_of }
import ./rules/score { Progress, Stars }
import ./rules/sitting { Sitting, has_set_the_table }

live saved = storage.slot("tablecloth-stars", Progress {})

pub live total = levels.sum(level => stars_at(level.name))
pub live is_menu_done = levels.all(level => stars_at(level.name) > 0)

pub fn stars_at(table_name: Str) -> Stars { @saved.value.stars_at(table_name) }

// Whoever calls this has to prove that the yank has been judged, and left the table properly set.
pub fn record(sitting: Sitting) {
  proved require has_set_the_table(sitting)

  @saved.change(it => sitting.reward(edit it))
}

// The first table from `start` on that has never been set.
pub fn first_unset(start: Int = 0) -> Int {
  var number = start
  while stars_at(name_of(number)) > 0 { number += 1 }
  number
}
