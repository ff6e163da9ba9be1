// The keeper's notebook: a table of every mouse there has been, and a journal of splits, losses and
// ribbons.
import fields { Fields }
import extra/data_table { column }
import ../game
import ../journal
import ../keeper
import ../rules/contest { Contest }
import ../rules/herd
import ../rules/moss
import ../words

data Row {
  id: Int,
  name: Text,
  parent: Text,
  shape: Text,
  grams: Int,
  green: Int,
  centimeters: Int,
  ribbons: Int,
}

pub Row is Fields

fn rows_of(contest: Contest) -> List<Row> {
  herd = contest.glacier.herd
  List.filled_by(herd.mice.size, id => {
    mouse = herd.mice[id]
    Row {
      id,
      name: mouse.name,
      parent: herd.parent_of(id).map(parent => herd.mice[parent].name) else "Founder",
      shape: if mouse.is_lost { "lost" } else { mouse.coat.shape().name },
      grams: moss.grams(mouse.coat.weight()),
      green: mouse.coat.percent_green(),
      centimeters: words.centimeters(mouse.distance_traveled()),
      ribbons: contest.won_by(id).size,
    }
  })
}

pub view Notebook() {
  <div class="notebook">
    <Census/>
    <Journal/>
  </div>
}

view Census() {
  live columns = [
    column("name", "Name", width: 104),
    column("parent", "Parent", width: 104),
    column("shape", "State", width: 72),
    column("grams", "Grams", width: 76, numeric: true),
    column("green", "% green", width: 86, numeric: true),
    column("centimeters", "Trail, cm", width: 86, numeric: true),
    column("ribbons", "Ribbons", width: 80, numeric: true),
  ]
  live table = data_table.table(rows_of(game.contest), row => row.name, @columns, is_paged: false)

  <data_table.Table table={@table} label="The herd" cards={false} class="census">
    view cell(row, field) {
      if field == "name" {
        <button class="link name" on.click={keeper.watch(row.id)}>{row.name}</button>
      } else if field == "parent" {
        <span class="name">{row.parent}</span>
      } else {
        {@table.cell_text(row, field)}
      }
    }
  </data_table.Table>
}

view Journal() {
  live entries = journal.entries(game.glacier.herd, game.contest.tasks).reversed()

  <section class="journal" tabindex="0" aria-label="Journal">
    <h2>"Journal"</h2>
    if @entries.is_empty() {
      <p>
        "Nothing yet. When a mouse of {moss.grams(herd.splitting_weight)} g lands, it splits, and both pieces are written down here. So is each ribbon."
      </p>
    }
    <ol>
      for entry in @entries {
        <li class={entry.kind.name}>
          <small>"{words.date(entry.hour)} "</small><span>{entry.text}</span>
        </li>
      }
    </ol>
  </section>
}
