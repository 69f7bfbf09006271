// Why a request was rejected. The client gets "ERR", the case's name and its message.
pub table Rejection | message: Str {
  unknown_command   | "there is no such command"
  bad_arguments     | "the command has the wrong number of arguments"
  bad_name          | "a name is 1 to 64 of a-z, 0-9 and -"
  bad_number        | "a number is malformed or out of range"
  bad_date          | "a date is a real day from 2000-01-01 to 2099-12-31, in that form, or none"
  bad_pieces        | "list pieces as in atlas:0-2,4 or atlas:none"
  bad_route         | "a route has at most 32 villages, each named once"
  too_many_pieces   | "a book has at most 1000 pieces, so make them larger"
  book_differs      | "that book is already cut another way"
  unknown_book      | "there is no such book"
  unknown_village   | "there is no such village"
  unknown_piece     | "the book has no such piece"
  unknown_trip      | "that trip hasn't been loaded, or is no longer kept"
  not_wanted        | "that village has no request for that book"
  not_on_route      | "that village wasn't on that trip"
  not_next_trip     | "a new trip's number is one more than the last in TRIPS"
  trip_differs      | "that trip was loaded for another card or route"
  receipt_differs   | "a receipt with that trip and serial listed other pieces"
  quota             | "the server keeps no more of these"
}
