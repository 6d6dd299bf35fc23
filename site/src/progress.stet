// The stars that are kept in this browser.
import storage
import ./rules/menu { levels }
import ./rules/score { Progress, Stars }

live saved = storage.slot("tablecloth-stars", Progress {})

pub live total = levels.sum(level => stars_at(level.name))

pub fn stars_at(table_name: Str) -> Stars { @saved.value.stars_at(table_name) }

pub fn record(table_name: Str, stars: Stars) { @saved.change(it => it.record(table_name, stars)) }

// The first table that has never been set, looking from `start` to the end and then from the top.
pub fn first_unset(start: Int = 0) -> Int? {
  numbers = List.filled_by(levels.size, step => (start + step) % levels.size)
  numbers.first_where(number => stars_at(levels[number].name) == 0)
}
