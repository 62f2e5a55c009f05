// Every entry, as it was written. This is where a mistake is withdrawn.
import fields
import time
import extra/data_table { DataTable }
import ../frame { Frame }
import ../parts/entry_forms { EntryButtons }
import ../rules/clock
import ../rules/diary { Entry }
import ../rules/names { first_spellings, name_key }
import ../state
import ../words

pub data Row {
  id: Text,
  start: Text,  // This is written so that it sorts by time.
  evening: time.Date,
  day: Text,
  times: Text,
  neighbor: Text,  // This is the same in all their rows, so that the filter lists them once.
  spelling: Text,
  what: Text,
  wording: Text,
  status: Text,
}

pub Row is fields.Fields

fn rows_of(entries: [Entry]) -> List<Row> {
  neighbors = first_spellings(entries)
  entries.map(
    entry => row_of(
      entry,
      neighbors.get(name_key(entry.neighbor)) else panic("every entry is by one of them"),
    )
  )
}

fn row_of(entry: Entry, neighbor: Str) -> Row {
  Row {
    id: entry.id,
    start: "{clock.date_of(entry.start)} {clock.time_of(entry.start)}",
    evening: clock.evening_of(clock.night_of(entry.start)),
    day: words.day(entry.start),
    times: words.times(entry.span()),
    neighbor,
    spelling: entry.neighbor,
    what: words.what(entry),
    wording: entry.words,
    status: status_of(entry).label,
  }
}

table Status | label: Str {
  counted    | "Counted"
  withdrawn  | "Withdrawn"
  ahead      | "In the future"
}

fn status_of(entry: Entry) -> Status {
  if state.shown.diary.is_withdrawn(entry.id) { return :withdrawn }
  if diary.has_happened(entry.span(), state.now) { :counted } else { :ahead }
}

pub view Entries() at "/entries" in Frame {
  live rows = rows_of(state.shown.diary.entries.values())
  live columns = [
    data_table.column("start", "When", also_shows: ["day", "times"]),
    data_table.column("neighbor", "Who", filter: true, also_shows: ["spelling"]),
    data_table.column("what", "What", filter: true),
    data_table.column("wording", "Words", sortable: false, cell_class: "wrap"),
    data_table.column("status", "Status", filter: true),
  ]
  live table = data_table.table(@rows, row => row.id, @columns, default_sort: "-start")

  <title>"Entries · Noise Diary"</title>
  <header>
    <hgroup>
      <h1>"Original entries"</h1>
      <p>
        "Nothing here can be reworded. To mend a mistake, withdraw the entry and add a new one."
      </p>
    </hgroup>
    <EntryButtons/>
  </header>
  <DataTable table={@table} label="Entries" empty="There are no entries yet.">
    view cell(row, field) {
      match field {
        "start" => <When row={row}/>
        "neighbor" => "{row.spelling}"
        "wording" => if not row.wording.is_empty() {
          <span class="wording" dir="auto">{row.wording}</span>
        }
        "status" => <StatusCell row={row}/>
        else => "{@table.cell_text(row, field)}"
      }
    }
  </DataTable>
}

view When(row: Row) {
  <span class="when">
    <a href="/nights/{row.evening}">{row.day}</a>
    <small>{row.times}</small>
  </span>
}

view StatusCell(row: Row) {
  is_withdrawn = state.shown.diary.is_withdrawn(row.id)
  verb = if is_withdrawn { "Restore" } else { "Withdraw" }

  <span class="standing">
    <span class="badge" class.warning={row.status != Status.counted.label}>{row.status}</span>
    if not state.is_example {
      <button
        class="small ghost"
        aria-label="{verb} {row.spelling}'s entry for {row.day}, {row.times}"
        on.click={state.set_withdrawn(row.id, not is_withdrawn)}
      >
        {verb}
      </button>
    }
  </span>
}
