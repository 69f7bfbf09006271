// Writes the lines of replies. README.md describes them.
import ./needs { DatedNeed, Need }
import ./pieces
import ./plans { Plan }
import ./trips { Trips }

pub fn plan_lines(plan: Plan) -> List<Text> {
  var lines: List<Text> = ["CARD {plan.used} of {plan.capacity}"]
  for title, part in plan.cargo {
    lines.push("CARRY {title} {pieces.format(part.pieces)} {part.bytes}")
  }

  for stop in plan.stops {
    for title, drop in stop.drops {
      lines.push("DROP {stop.village} {title} {pieces.format(drop.pieces)} {drop.outlook.name}")
    }
  }

  for stop in plan.stops {
    for short in stop.shortfalls {
      lines.push("SHORT {stop.village} {short.title} {short.date} {short.bytes}")
    }
  }

  lines
}

pub fn status_lines(wanted: [Need], is_far: Bool) -> List<Text> {
  var lines = wanted.map(status_line)
  if is_far { lines.push("FAR") }
  lines
}

fn status_line(need: Need) -> Text {
  confirmed = pieces.format(need.confirmed)
  awaited = pieces.format(need.awaited)
  missing = pieces.format(need.missing())
  var line: Text = "WANTS {need.title} confirmed {confirmed} awaited {awaited} missing {missing}"
  if need.due is some(date) { line += " due {date}" }
  if need.is_mark_held and not need.unconfirmed().is_empty() { line += " far-held" }
  line
}

pub fn due_line(dated: DatedNeed) -> Text {
  DatedNeed { date, village, need } = dated
  missing = need.book.size_of(need.missing())
  awaited = need.book.size_of(need.awaited)
  state = if need.is_date_held { "held" } else { "open" }
  "DUE {village} {need.title} {date} {missing} {awaited} {state}"
}

pub fn trip_lines(history: Trips) -> List<Text> {
  var lines = List<Text>()
  history.recent.scan_from(1, (number, trip) => {
    route = trip.plan.route()
    lines.push("TRIP {number} {trip.loaded_at} {route.capacity} {route.villages.join(" ")}")
    true
  })

  lines
}
