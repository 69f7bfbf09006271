// Requests with dates, as a reader sees them. The ticket's cases are among these.
import ./helpers { carried, day, Library }

// Alto wants math, and Bajo wants bio and poems. They have 10, 7 and 2 pieces.
fn library_after(lines: [Str]) -> Library {
  var library = Library {}
  library.tell(["BOOK math 1000 100", "BOOK bio 650 100", "BOOK poems 200 100"])
  library.tell(["VILLAGE alto", "VILLAGE bajo"])
  library.tell(["WANT alto math", "WANT bajo bio", "WANT bajo poems"])
  library.tell(lines)
  library
}

// ## Setting a date

const math_unsent = "WANTS math confirmed none awaited none missing 0-9"

test "a date is a real day of this century, in just one form" {
  var library = library_after([])
  for date in ["2028-02-29", "2001-01-01", "2000-01-01", "2099-12-31"] {
    expect library.ask("DUE alto math {date}") == []
    expect library.ask("STATUS alto") == ["{math_unsent} due {date}"]
  }

  for date in [
    "2027-02-29", "2027-2-1", "1999-12-31", "2100-01-01", "2027-04-31", "2027-13-01", "2027-00-10",
    "2027-01-00", "2027-+2-01", "+2027-02-01", "2027/02/01", "20270201", "2027-02-01T00:00", "NONE",
  ] {
    expect library.ask("DUE alto math {date}") fails :bad_date
  }
}

test "only a request can have a date" {
  var library = library_after([])
  date = each("2027-02-01", "none")
  expect library.ask("DUE alto math") fails :bad_arguments
  expect library.ask("DUE alto math {date} {date}") fails :bad_arguments
  expect library.ask("DUE alta mth {date}") fails :unknown_village
  expect library.ask("DUE alto mth {date}") fails :unknown_book
  expect library.ask("DUE alto bio {date}") fails :not_wanted
}

test "a date is its own request's alone" {
  var library = library_after(["WANT bajo math", "DUE bajo math 2027-02-01"])
  expect library.ask("STATUS alto") == [math_unsent]
  expect library.ask("STATUS bajo").map(line => line.ends_with(" due 2027-02-01"))
    == [false, false, true]
}

test "none or CANCEL removes a date" {
  var library = library_after(["DUE alto math none", "DUE alto math 2027-02-01"])
  library.tell([each("DUE alto math none", "CANCEL alto math"), "WANT alto math"])
  expect library.ask("STATUS alto") == [math_unsent]
}

test "a repeated WANT or a confirmed book keeps its date" {
  var library = library_after(["DUE alto math 2027-02-01", "WANT alto math"])
  library.tell(["RECEIPT alto 0 1 math:0-9"])
  expect library.ask("STATUS alto")
    == ["WANTS math confirmed 0-9 awaited none missing none due 2027-02-01"]
}
