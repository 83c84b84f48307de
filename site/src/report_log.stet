// The table of reports, for one point or for the whole river.
import extra/data_table { Query }
import widgets/dialog
import ../../src/reports { LogEntry, LogPage }
import ./alaska_time
import ./place { Place }
import ./readings { IceReading, WaterReading }

pub view ReportLog(log: LogPage, shows_point: Bool = true, on.query: Query) {
  live columns = [
    data_table.column("seen", "Seen", sortable: false),
    data_table.column("point", "Point", sortable: false, hidden: not shows_point),
    data_table.column("ice", "Ice", sortable: false),
    data_table.column("water", "Water", sortable: false),
    data_table.column("note", "In the observer's words", sortable: false, cell_class: "wrap"),
    data_table.actions_column("Withdrawal", width: 120),
  ]
  live table = data_table.table(
    log.rows,
    entry => entry.id,
    @columns,
    log.query,
    server_total: log.total,
    on.query: on.query(value),
  )

  <data_table.Table table={@table} label="Reports" empty="There are no reports yet.">
    view cell(entry, field) {
      match field {
        "seen" => <SeenCell entry={entry}/>
        "point" => <Place id={entry.place.id} point={entry.place.point}/>
        "ice" => <IceReading ice={entry.sighting.ice}/>
        "water" => <WaterReading water={entry.sighting.water}/>
        "note" => if not entry.note.is_blank() { <q>{entry.note}</q> }
        else => <Withdrawal entry={entry}/>
      }
    }
  </data_table.Table>
  <data_table.Footer table={@table}/>
}

view SeenCell(entry: LogEntry) {
  <div class="two-lines">
    <span class="seen">{alaska_time.text_with_year(entry.sighting.seen_at)}</span>
    if entry.received_at - entry.sighting.seen_at >= 1h {
      <small class="muted">"Sent {alaska_time.text(entry.received_at)}"</small>
    }
    if entry.author is some(author) { <small class="muted">"By {author}"</small> }
  </div>
}

view Withdrawal(entry: LogEntry) {
  action withdraw() {
    skip if running

    detail = "{entry.place.point.name}, {alaska_time.text(entry.sighting.seen_at)}. It will stay in the log, but will no longer count."
    if await dialog.confirm(
      "Withdraw this report?",
      detail,
      accept: "Withdraw it",
      is_destructive: true,
    ) {
      await Server.reports.withdraw(entry.id)
    }
  }

  if entry.is_withdrawn { <span class="badge withdrawn">"Withdrawn"</span> }
  if entry.may_withdraw {
    <button class="ghost small" on.click={withdraw()}>"Withdraw"</button>
  }
}
