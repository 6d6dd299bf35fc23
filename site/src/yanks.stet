// The table's latest yanks, to go back to or forget.
import fields
import extra/data_table { column }
import ./controls { focus_main_button }
import ./game
import ./pointer
import ./rules/attempt { Attempt }
import ./rules/sitting { count_in_place }
import ./words { pull_text, snip_text, snips_text }

data Row { yank: Attempt }
Row is fields.Fields

// A drag that's under way would otherwise go on to change the pull or a snip.
fn go_back_to(yank: Attempt) {
  pointer.cancel()
  game.recall(yank)
}

fn forget(dud: Attempt) {
  game.forget(dud)

  // Until the list goes, the focus falls back to it.
  if game.attempts.is_empty() { focus_main_button() }
}

pub view Yanks() {
  live columns = [
    column("yank.number", "Yank", sortable: false),
    column("pull", "Pull", cell_class: "wrap", has_data: false),
    column("in_place", "In place", numeric: true, has_data: false),
    data_table.actions_column("Forget", width: 64),
  ]
  live rows = game.attempts.map(yank => Row { yank })
  live table = data_table.table(@rows, row => "{row.yank.number}", @columns)

  <section class="yanks">
    <h3>"Your yanks"</h3>
    <data_table.Table table={@table} label="Your yanks" cards={false}>
      view cell(row, field) {
        match field {
          "pull" => <GoBack yank={row.yank}/>
          "in_place" => <InPlace yank={row.yank}/>
          "actions" => <Forget dud={row.yank}/>
          else => "{row.yank.number}"
        }
      }
    </data_table.Table>
  </section>
}

// As a row-link, this covers its whole row.
view GoBack(yank: Attempt) {
  snips = game.level.allowed(yank.snips)
  cut = if game.level.has_scissors() { ", with {snips_text(snips)}" } else { "" }

  <button
    class="plain row-link"
    aria-label="Yank {yank.number}, {pull_text(yank.pull)}{cut}"
    aria-current={if yank == game.reported { "true" } else { none }}
    disabled={game.phase == :pulling}
    on.click={go_back_to(yank)}
  >
    {pull_text(yank.pull)}
    if game.level.has_scissors() {
      <small>
        if snips.is_empty() { "no snip" }
        for i, snip in snips key i { <b>{snip_text(snip)}</b> " " }
      </small>
    }
  </button>
}

view InPlace(yank: Attempt) {
  live count = count_in_place(game.level, yank)

  "{@count} of {game.level.places.size}"
}

view Forget(dud: Attempt) {
  <button
    class="small forget"
    aria-label="Forget yank {dud.number}"
    disabled={game.phase == :pulling}
    on.click={forget(dud)}
  >
    "Forget"
  </button>
}
