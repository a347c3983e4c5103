import /src/samples { town }

// Why the sample town is refused, if one of its files has these contents.
fn refusal(name: Str, contents: [u8]) -> Text {
  var files = town("t,r1,work,", "")
  files[name] = contents
  _ = load(files) catch e { return "{e}" }
  "accepted"
}

test "a repeated stop or route ID is refused" {
  expect refusal("stops.txt", "stop_id\nA\nA")
    == `stops.txt, line 3: stop_id is "A", but has to be unique`
  expect refusal("routes.txt", "route_id\nr1\nr1")
    == `routes.txt, line 3: route_id is "r1", but has to be unique`
}

test "a list of holidays that can't be read is refused, and not skipped" {
  (file, header) = ("calendar_dates.txt", "service_id,date,exception_type")
  expect refusal(file, [0xFF]) == "{file}: the file isn't UTF-8"
  expect refusal(file, "\"{header}").starts_with("{file}, line 1: ")
  expect refusal(file, "{header}\nwork,20270104,3").ends_with("but has to be 1 or 2")
  expect refusal(file, "{header}\nwork,270104,2").ends_with("but has to be a date, as YYYYMMDD")
}

test "an export needs its stops, routes and trips" {
  name = each("stops.txt", "routes.txt", "trips.txt")
  var files = town("", "")
  files.swap_remove(name)
  expect load(files) fails tables.Invalid { reason: "the file is missing", .. }
}

test "a route goes by its short name, or else its long one, or else its ID" {
  var files = town("a,r1,work,\nb,r2,work,\nc,r3,work,", "")
  files["routes.txt"].extend("r3,,\n")
  expect load(files).labels.map(label => label.route) == ["1", "Night Owl", "r3"]
}
