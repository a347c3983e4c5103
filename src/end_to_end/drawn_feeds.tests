// The three questions on drawn feeds, beside the answers of model.tests.
import random { Rng }
import server/scenarios { CommandResult, run_command }
import /src/feeds { Feed }
import /src/main { on_new_machine, output_of, refused, write_export }
import /src/model { Issue, Question }
import /src/samples { january }

// Imports four revisions of a feed, which may overlap, leave gaps and be published in any order.
// Each is published up to `delays` - 1 days late, so with more of them, more reach back.
fn import_drawn(edit rng: Rng, delays: Int = 3) -> List<Issue> {
  var feed = Feed.draw(edit rng), issues = List<Issue>()
  for number in 1..=4 {
    (published, first) = (number + rng.below(delays), 2 * number + rng.below(8))
    last = first + rng.below(14)
    write_export("export", feed.export(edit rng))
    dates = "--first-day {january(first)} --last-day {january(last)}"
    _ = output_of("store import export --published {january(published)} {dates}")
    issues.push(Issue { number, feed, published, first, last })
    feed.revise(edit rng)
  }

  issues
}

// A minute of the day around which drawn buses leave.
fn draw_minute(edit rng: Rng) -> Int {
  ([0, 8, 23][rng.below(3)] * 60 + 5 * rng.below(13) - rng.below(2)).floor_mod(1440)
}

// A journey on a day, perhaps within some hours, and the arguments that ask about it.
fn draw_journey(edit rng: Rng, day: Int) -> (Question, Text) {
  (origin, destination) = [("A", "C"), ("A", "Birch"), ("Birch", "C"), ("C", "A")][rng.below(4)]
  var question = Question { origin, destination, day, first: 0, last: 1439, since: none }
  var arguments = "{origin} {destination} {january(day)}"
  if rng.below(2) == 0 {
    (first, last) = (draw_minute(edit rng), draw_minute(edit rng))
    (question.first, question.last) = (first, first + (last - first).floor_mod(1440))
    arguments.add(" --between {model.clock(first)}-{model.clock(last)}")
  }

  (question, arguments)
}

// Returns a drawn question for `changes`, and the command that asks it.
fn draw_changes(edit rng: Rng, day: Int) -> (Question, Text) {
  (question, journey) = draw_journey(edit rng, day)
  if rng.below(3) > 0 { return (question, "store changes {journey}") }

  since = 1 + rng.below(4)
  (Question { ..question, since }, "store changes {journey} --since {since}")
}

fn outcome(answer: Text?, day: Int) -> CommandResult {
  stdout = answer else return refused("no edition covers {january(day)}")
  CommandResult { stdout }
}

test "both questions print exactly what a model does, on every day" (seed: u64) with scenarios {
  on_new_machine(() => {
    var rng = random.new(seed)
    issues = import_drawn(edit rng)
    for day in 1..=31 {
      (question, command) = draw_changes(edit rng, day)
      expect (command, run_command(command))
        == (command, outcome(model.changes(issues, question), day))
      expect run_command("store departures {question.origin} {january(day)}")
        == outcome(model.departures(issues, question.origin, day), day)
    }
  })
}

// Returns the command that asks for a drawn outlook, and what the model says that it does.
fn draw_outlook(edit rng: Rng, issues: [Issue]) -> (Text, CommandResult) {
  (question, journey) = draw_journey(edit rng, 1 + rng.below(28))
  var command = "store outlook {journey}"
  var weeks = 4, weekdays = List.filled_by(7, day => day)
  if rng.below(4) > 0 {
    weeks = [1, 2, 12][rng.below(3)]
    command.add(" --weeks {weeks}")
  }

  if rng.below(2) == 0 {
    weekdays = List.filled_by(1 + rng.below(6), _ => rng.below(7))
    names = ["mon", "tue", "wed", "thu", "fri", "sat", "sun"]
    command.add(" --days {weekdays.map(day => names[day]).join(",")}")
  }

  // Drawn shifts are of about these sizes.
  var tolerance = 0
  if rng.below(2) == 0 {
    tolerance = [0, 1, 4, 5, 10, 29, 30][rng.below(7)]
    command.add(" --tolerance {tolerance}")
  }

  stdout = model.outlook(issues, question, weeks, weekdays, tolerance)
    else return (command, refused("no edition covers the days asked about"))
  (command, CommandResult { stdout })
}

test "an outlook prints exactly what a model does" (seed: u64) with scenarios {
  on_new_machine(() => {
    var rng = random.new(seed)
    issues = import_drawn(edit rng, delays: 12)
    for _ in 0..8 {
      (command, expected) = draw_outlook(edit rng, issues)
      expect (command, run_command(command)) == (command, expected)
    }
  })
}

test "republishing the latest edition under new IDs changes no outlook" (seed: u64) with scenarios {
  on_new_machine(() => {
    var rng = random.new(seed)
    issues = import_drawn(edit rng, delays: 12)
    commands = List.filled_by(6, _ => draw_outlook(edit rng, issues).0)
    answers = commands.map(command => run_command(command))

    latest = issues.max_by(issue => (issue.published, issue.number)) else panic("there are four")
    write_export("export", latest.feed.export(edit rng))
    dates = "--first-day {january(latest.first)} --last-day {january(latest.last)}"
    published = january(latest.published + rng.below(3) * rng.below(8))
    expect output_of("store import export --published {published} {dates}")
      .starts_with("Sealed edition 5,")
    expect commands.map(command => run_command(command)) == answers
  })
}
