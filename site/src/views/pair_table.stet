// The table on both screens of results. Each row has a pair to play, how two listeners heard it,
// and a verdict.
import fields
import icons { Icon }
import extra/data_table
import ../rules/pitch { Direction, Note, note_name, opposite }
import ../state/pair

data PairRow { place: Int, title: Text }
pub PairRow is fields.Fields

fn pair_title(first: Note) -> Text { "{note_name(first)} to {note_name(opposite(first))}" }

// `firsts` has each pair's first note. The three views are given the row's place in it.
pub view PairTable(
  label: Str,
  firsts: [Note],
  left_name: Str,
  right_name: Str,
  verdict_heading: Str,
  left_cell: view(Int),
  right_cell: view(Int),
  verdict_cell: view(Int),
) {
  live columns = [
    data_table.column("title", "Pair", sortable: false),
    data_table.column("left", left_name, sortable: false, has_data: false),
    data_table.column("right", right_name, sortable: false, has_data: false),
    data_table.column("verdict", verdict_heading, sortable: false, has_data: false),
  ]
  live rows =
    List.filled_by(firsts.size, place => PairRow { place, title: pair_title(firsts[place]) })
  live table = data_table.table(@rows, row => row.title, @columns)

  <data_table.Table table={@table} label={label} cards={false} class="pair-table">
    view cell(row, field) {
      match field {
        "title" => <PairButton first={firsts[row.place]}/>
        "left" => left_cell(row.place)
        "right" => right_cell(row.place)
        else => verdict_cell(row.place)
      }
    }
  </data_table.Table>
}

view PairButton(first: Note) {
  live title = pair_title(first)

  <button
    class="small pair"
    class.primary={pair.play.running and pair.first == first}
    aria-label="Play {@title}"
    on.click={pair.play(first, pause: 150ms)}
  >
    <Icon name={icons.play}/>
    {@title}
  </button>
}

pub view Way(heard: Direction) {
  <span class={heard.name}>
    if heard == :up { "↑ up" } else { "↓ down" }
  </span>
}
