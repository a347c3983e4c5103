// The columns that an export's files need. The readers only miss one when a row lacks it, so they'd
// take an empty file, or a one-line error page, for a table with no rows.
import ./tables { Files, Invalid }

// An optional file may also be blank.
table File       | is_optional: Bool | columns: Str {
  stops          | false             | "stop_id"
  routes         | false             | "route_id"
  trips          | false             | "trip_id route_id service_id"
  stop_times     | false             | "trip_id stop_id stop_sequence"
  calendar       | true              | "service_id start_date end_date monday tuesday wednesday thursday friday saturday sunday"
  calendar_dates | true              | "service_id date exception_type"
  frequencies    | true              | "trip_id start_time end_time headway_secs"
}

// This is only for imports, since an edition that was sealed without it still has to be read.
pub fn check_all(files: Files) {
  for each in File.all {
    file = "{each.name}.txt"
    rows = tables.open_optional(files, file)
    if each.is_optional and not rows.has_header() { continue }
    for name in each.columns.words() {
      if rows.column(name).position is none {
        fail Invalid { file, line: none, reason: "the file has no {name} column" }
      }
    }
  }
}
