// The table that sets each stall's live heap beside its calculated share.
import fields
import extra/data_table
import ./game
import ./overlay { Dot }
import ./settling
import ./stalls
import ./village { Stall, stall_count }

// style.css keeps each column at least as wide as what it holds. These widths, in pixels, decide
// where the rest of the room goes: to the two columns that have none, and not to names or wins.
const name_width = 116
const wins_width = 62

pub data Row { stall: Stall, name: Text, heap: Int, ring: Int, wins: Int }
pub Row is fields.Fields

pub view Ledger() {
  live rows = List.filled_by(stall_count, stall => Row {
    stall,
    name: stalls.name(stall),
    heap: game.counted_heaps[stall],
    ring: game.board.shares[stall],
    wins: if game.is_drawing { 0 } else { game.wins[stall] },
  })

  live columns = [
    data_table.column("name", "Stall", width: name_width),
    data_table.column("heap", "Heap", numeric: true),
    data_table.column("ring", "Ring", numeric: true),
    data_table.column("wins", "Wins", width: wins_width, numeric: true),
  ]

  live table =
    data_table.table(@rows, row => row.name, @columns, default_sort: "-ring", is_paged: false)

  <section class="ledger">
    // A new wind reorders the rows. If they were moved and not made afresh, a short window would
    // scroll to follow its top one, and take the wind's slider away from the finger that's on it.
    <data_table.Table key={game.board.wind} table={@table} label="The stalls" cards={false}>
      view cell(row, field) {
        match field {
          "name" => <span class.mine={row.stall == game.board.player}>
            <Dot stall={row.stall}/>{row.name}
          </span>
          "heap" => "{row.heap.with_commas()}"
          "ring" => "{row.ring.with_commas()}"
          else => if row.wins > 0 { "{row.wins}" }
        }
      }
    </data_table.Table>
    <p class="totals muted">
      "{@rows.sum(row => row.heap).with_commas()} in the heaps, and "
      "{@rows.sum(row => row.ring).with_commas()} in the rings"
    </p>
    <p class="out-of-place">
      "{settling.out_of_place(game.counted_heaps, game.board.shares).with_commas()} out of place"
    </p>
  </section>
}
