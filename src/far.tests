// Far villages, as a reader sees them. The ticket's cases are among these.
import ./helpers { two_schools_after }

// ## Marking a village

const math_unsent = "WANTS math confirmed none awaited none missing 0-9"

test "a far village's STATUS ends with FAR, and the last FAR to arrive wins" {
  var library = two_schools_after([])
  bajo = library.ask("STATUS bajo")
  for word in ["no", "yes", "yes", "no", "no", "yes"] {
    expect library.ask("FAR alto {word}") == []
    expected: List<Text> = if word == "yes" { [math_unsent, "FAR"] } else { [math_unsent] }
    expect library.ask("STATUS alto") == expected
    expect library.ask("STATUS bajo") == bajo
  }
}

test "FAR needs yes or no, and then a known village" {
  var library = two_schools_after([])
  for village in ["alto", "nowhere", "Alto"] {
    for rest in ["", "maybe", "YES", "yes yes"] {
      expect library.ask("FAR {village} {rest}") fails :bad_arguments
    }
  }

  word = each("yes", "no")
  expect library.ask("FAR") fails :bad_arguments
  expect library.ask("FAR {word}") fails :bad_arguments
  expect library.ask("FAR Alto {word}") fails :bad_name
  expect library.ask("FAR nowhere {word}") fails :unknown_village
}

test "a mark needs no request, and VILLAGE, WANT and CANCEL keep it" {
  var library = two_schools_after(["VILLAGE cerro", "FAR cerro yes", "VILLAGE cerro"])
  expect library.ask("STATUS cerro") == ["FAR"]
  library.tell(["WANT cerro math", "WANT cerro bio", "CANCEL cerro bio"])
  expect library.ask("STATUS cerro") == [math_unsent, "FAR"]
}
