// The standings, with a row for each player and opponent.
import fields
import extra/data_table { column }
import ./rival { Rank }
import ./session
import ./setup { Color }
import ./standings { Standings, Tally }

data Row { players: Text, won: Int, drawn: Int, lost: Int, won_with_help: Int }
Row is fields.Fields

pub view StandingsTable() {
  live columns = [
    column("players", "Debates", sortable: false),
    column("won", "Won", sortable: false, numeric: true),
    column("drawn", "Drawn", sortable: false, numeric: true),
    column("lost", "Lost", sortable: false, numeric: true),
    column("won_with_help", "Wins with help", sortable: false, numeric: true),
  ]
  live table = data_table.table(rows_of(session.standings), row => row.players, @columns)

  <section class="standings">
    <h3>"Standings"</h3>
    if session.standings.counted.is_empty() {
      <p>"No debate has been finished yet. Play a game and its return, and it will count here."</p>
    } else {
      <data_table.Table table={@table} label="Standings" cards={false}/>
    }
  </section>
}

fn rows_of(standings: Standings) -> List<Row> {
  (blue, red) = (Color.blue.curator, Color.red.curator)
  Rank.all.map(rank => row_of("You v. the {rank.title}", standings.tally(rank, :won))) + [
    row_of("{blue} v. {red}", standings.tally(none, :won)),
    row_of("{red} v. {blue}", standings.tally(none, :lost)),
  ]
}

fn row_of(players: Str, tally: Tally) -> Row {
  Row {
    players,
    won: tally.won,
    drawn: tally.drawn,
    lost: tally.lost,
    won_with_help: tally.won_with_help,
  }
}
