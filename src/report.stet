// What the commands print.
import unicode
import ./archive { Header }
import ./store { Imported }

pub fn imported(result: Imported) -> Text {
  Header { edition, counts, .. } = result.header
  if not result.is_new { return "Already sealed as edition {edition.number}.\n" }

  """
    Sealed edition {edition.number}, covering {edition.covers.first} to {edition.covers.last}.
    {counts.trips.with_noun("trip", "trips")}: {counts.added} added, {counts.removed} removed, {counts.shifted} shifted.

    """
}

pub fn edition_list(headers: [Header]) -> Text {
  var rows: List<List<Text>> = [
    ["Edition", "Published", "From", "To", "Trips", "Added", "Removed", "Shifted"],
  ]
  for Header { edition, counts, .. } in headers {
    dates = [edition.published, edition.covers.first, edition.covers.last]
    numbers = [counts.trips, counts.added, counts.removed, counts.shifted]
    rows.push(
      ["{edition.number}"] + dates.map(date => "{date}") + numbers.map(number => "{number}")
    )
  }

  unicode.format_table(rows, [:right, :left, :left, :left, :right, :right, :right, :right])
}
