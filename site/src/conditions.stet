// What's known of each point now.
import locale
import extra/data_table
import ../../src/overview { Condition, Overview }
import ./alaska_time
import ./place { Place }
import ./readings { IceReading, UnknownReading, WaterReading }

pub view ConditionsTable(now: Overview) {
  live columns = [
    data_table.column("point.name", "Point", sortable: false),
    data_table.column("river", "Ice and water", has_data: false),
    data_table.column("seen", "Last word", has_data: false),
  ]
  live table = data_table.table(now.points, row => row.id, @columns, is_paged: false)

  <data_table.Table table={@table} label="Points">
    view cell(row, field) {
      match field {
        "river" => <Readings condition={row.condition}/>
        "seen" => <LastSeen condition={row.condition} as_of={now.as_of}/>
        else => <Place id={row.id} point={row.point}/>
      }
    }
  </data_table.Table>
}

pub view Readings(condition: Condition) {
  <span class="readings">
    match condition {
      :reporting(sighting) => {
        <IceReading ice={sighting.ice}/>
        " "
        <WaterReading water={sighting.water}/>
      }
      :unknown(_) => <UnknownReading/>
    }
  </span>
}

// Ages go by the server's clock, as the twelve hours do.
pub view LastSeen(condition: Condition, as_of: Moment) {
  match condition {
    :reporting(sighting) => "Seen {locale.relative_time(sighting.seen_at, as_of)}"
    :unknown(some(seen_at)) => <span class="muted">
      "Silent since {alaska_time.text_with_year(seen_at)}"
    </span>
    :unknown(none) => <span class="muted">"No reports yet"</span>
  }
}
