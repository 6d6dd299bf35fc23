// How to play, with the measurements of every dish.
import fields
import icons { Icon }
import extra/data_table { column }
import widgets/dialog
import widgets/shortcuts
import ./keys
import ./rules/attempt { most_listed }
import ./rules/crockery { Kind }
import ./rules/place { leeway }
import ./rules/score { three_star_yanks, two_star_yanks }
import ./rules/snip { snip_radius }
import ./rules/vector { centimeter }

data Measurements { dish: Text, height: Int, base: Int, grip: Int, footing: Text }
Measurements is fields.Fields

fn measure(kind: Kind) -> Measurements {
  footing = if kind.build().can_rock() { "can topple" } else { "steady" }
  Measurements { dish: kind.noun, height: kind.height, base: kind.base, grip: kind.grip, footing }
}

pub view Help() {
  var is_open = false

  <button
    class="icon ghost"
    aria-label="How to play"
    data-tip="How to play"
    on.click={@is_open = true}
  >
    <Icon name={icons.circle_question_mark}/>
  </button>
  if @is_open {
    <dialog.Dialog class="help" aria-label="How to play" on.close={@is_open = false}>
      <header>
        <h2>"How to play"</h2>
        <button class="icon ghost" aria-label="Close" on.click={@is_open = false}>
          <Icon name={icons.x}/>
        </button>
      </header>
      <Rules/>
      <h3>"Your yanks"</h3>
      <Listing/>
      <h3>"The scissors"</h3>
      <Cutting/>
      <h3>"The crockery"</h3>
      <Crockery/>
      <h3>"Keys"</h3>
      <shortcuts.Sheet commands={keys.commands}/>
    </dialog.Dialog>
  }
}

view Rules() {
  <p>
    "The waiter has laid every dish in the wrong place, and you have one yank of the cloth to put them right."
  </p>
  <ul>
    <li>
      "A dish is dragged only while its middle is on cloth, and then it skids on the wood. It goes further if you pull slowly, if there's more cloth behind it, or if it has more grip."
    </li>
    <li>
      "A dish rocks if its grip is more than its base divided by its height. Drag it for long enough and it topples."
    </li>
    <li>
      "Each ring takes exactly one upright dish of its own kind, within {leeway / centimeter} cm of its middle."
    </li>
    <li>"Blue crosses show where the yank in the report left the dishes."</li>
    <li>
      "Set a table within {three_star_yanks} yanks for three stars, or {two_star_yanks} for two. A hint costs a star, but never your last."
    </li>
    <li>"A table keeps your yanks and hints until you set it, even if you leave."</li>
  </ul>
}

view Listing() {
  <ul>
    <li>
      "Your latest {most_listed} yanks at a table are listed under the report, until you set it. Press one to bring back its pull, snips, report and crosses. That's free, and nothing is pulled until you yank."
    </li>
    <li>"“Forget” takes a dud off the list for good. It still counts toward your stars."</li>
  </ul>
}

view Cutting() {
  <ul>
    <li>
      "Tables 13 to 18 can't be set until you've cut the cloth, and each allows one to three snips. A snip is a round hole, {2 * snip_radius / centimeter} cm across. Cut one in a dish's gold strip, and that dish won't go as far."
    </li>
    <li>
      "Turn on “Scissors”, and click or tap the table to cut. Drag a snip to move it, or press “Mend” to remove it. While the scissors are on, a drag never yanks, but “Yank!” does."
    </li>
    <li>
      "With the keyboard, “Cut a snip” cuts one in the middle. While it has the focus in the list, the arrow keys move it by 1 cm, or 10 cm with Shift. Its position is in centimeters: right of the table's middle, and toward you."
    </li>
    <li>
      "Cutting, moving and mending are free. The second hint puts the head waiter's snips in place of yours."
    </li>
    <li>
      "Snips have pink zigzag edges, the cloth's own holes have dark ones, and rings are cream. Gold dots mark the head waiter's snips."
    </li>
  </ul>
}

view Crockery() {
  live columns = [
    column("dish", "Dish"),
    column("height", "Height, mm", numeric: true),
    column("base", "Base, mm", numeric: true),
    column("grip", "Grip, %", numeric: true),
    column("footing", "Footing"),
  ]
  live rows = data_table.table(Kind.all.map(measure), row => row.dish, @columns, is_paged: false)

  <data_table.Table table={@rows} label="The crockery"/>
}
