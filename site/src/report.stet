// The head waiter's word on the yank that's on show: the one just judged, or any that's listed.
import icons { Icon }
import ./game
import ./words { advice_text, pull_text, remark_text, snips_text }

pub view Report() {
  <section class="report">
    <div role="status">
      if game.reported is some(attempt) and game.review is some(review) {
        <p class="tally">
          "Yank {attempt.number}, {pull_text(review.pull)}: {review.served_count()} of {review.remarks.size} in place"
        </p>
        // The cloth on show may have been cut differently since.
        if game.level.has_scissors() { <p class="had">"It had {snips_text(review.snips)}."</p> }
        <p class="advice">{advice_text(review.advice)}</p>
      } else if game.is_cutting {
        <p class="advice">
          "When the cloth is cut, press Yank, or turn the scissors off to drag it."
        </p>
      } else {
        <p class="advice">
          "Drag the cloth the way you want to pull, and let go. A longer drag is a faster yank."
        </p>
      }
    </div>
    if game.review is some(review) {
      <ul class="remarks">
        for i, remark in review.remarks key i {
          place = game.level.places.get(i) else continue
          <li class.served={remark == :served}>
            <Icon name={if remark == :served { icons.check } else { icons.x }}/>
            <span>"{place.kind.noun} "</span>
            <b>{remark_text(remark)}</b>
          </li>
        }
      </ul>
    }
  </section>
}
