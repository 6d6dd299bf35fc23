// The row of tables to choose from.
import icons { Icon }
import ./game
import ./progress
import ./rules/menu { levels }
import ./rules/score { Stars }

pub view Tables() {
  <nav aria-label="Tables">
    for number, level in levels key number {
      stars = progress.stars_at(level.name)
      <button
        class="plain"
        aria-label="Table {number + 1}: {level.name}, {stars.with_noun("star")}"
        aria-current={if game.number == number { "true" } else { "false" }}
        data-tip={level.name}
        on.click={game.sit_at(number)}
      >
        "{number + 1}"
        <StarRow stars={stars}/>
      </button>
    }
    <button
      class="plain"
      aria-label="Chef's Surprise"
      aria-current={if game.number >= levels.size { "true" } else { "false" }}
      data-tip="Endless tables, made up on the spot"
      on.click={game.sit_at(progress.first_unset(start: levels.size))}
    >
      <Icon name={icons.chef_hat}/>
    </button>
  </nav>
}

pub view StarRow(stars: Stars) {
  <span class="stars" role="img" aria-label={stars.with_noun("star")}>
    for star in 1..=3 { <span class.earned={star <= stars}>"★"</span> }
  </span>
}
