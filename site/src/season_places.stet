// The seasons in which one person is ranked.
import fields
import icons { Icon }
import extra/data_table
import ../../src/season_results { SeasonPlace }
import ./figures { Isolated, Points, Rank }

data Row { id: Text, name: Text, status: Text, has_won: Bool, rank: Int?, points: Int }

Row is fields.Fields

fn row_for(place: SeasonPlace) -> Row {
  has_won = place.is_finished and place.rank == 1
  status = if has_won { "Winner" } else if place.is_finished { "Finished" } else { "Running" }
  Row { id: place.id, name: place.name, status, has_won, rank: place.rank, points: place.points }
}

pub view SeasonPlaces(places: List<SeasonPlace>, person_id: Text) {
  live columns = [
    data_table.column("name", "Season", cell_class: "wrap"),
    data_table.column("status", "Status", cell_class: "card-top"),
    data_table.column("rank", "Rank"),
    data_table.column("points", "Points"),
  ]
  live table = data_table.table(places.map(row_for), row => row.id, @columns)

  <section class="card stack season-places">
    <h2>"Seasons"</h2>
    <data_table.Table table={@table} label="Seasons">
      view cell(row, field) {
        match field {
          "name" => <a href="/leaderboard/seasons/{row.id}?person={person_id}">
            <Isolated text={row.name}/>
          </a>
          "status" if row.has_won => <span class="badge rank-1">
            <Icon name={icons.trophy}/>{row.status}
          </span>
          "rank" => <Rank rank={row.rank}/>
          "points" => <Points hundredths={row.points}/>
          else => "{@table.cell_text(row, field)}"
        }
      }
    </data_table.Table>
    if @table.page_count > 1 { <data_table.Footer table={@table}/> }
  </section>
}
