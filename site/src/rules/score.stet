// Stars, and the best that a player has earned at each table.
import json { Json }

pub type Stars = Int where 0 <= it <= 3

// The most yanks that earn three stars, and two.
pub const three_star_yanks = 3
pub const two_star_yanks = 6

// What setting the table on this yank earns.
pub fn stars_for(yanks: Int) -> Stars {
  claim result >= 1
  claim (result == 3) == (yanks <= 3) and (result >= 2) == (yanks <= 6)

  if yanks <= three_star_yanks { 3 } else if yanks <= two_star_yanks { 2 } else { 1 }
}

pub data Progress { best: Map<Text, Stars> = Map() }
pub Progress is Json

pub fn Progress.stars_at(self, table_name: Str) -> Stars { @best.get(table_name) else 0 }

pub fn Progress.record(edit self, table_name: Str, stars: Stars) {
  claim @stars_at(table_name) == max(stars, old @stars_at(table_name))

  // Playing again never costs a star, here or at any other table.
  claim every name, earned in old @best { @stars_at(name) >= earned }

  @best[table_name] = max(stars, @stars_at(table_name))
}
