// The date by which a village needs a book. It only orders requests, so no clock is involved.
import time { Date }

pub type DueDate = Date where 2000 <= it.year <= 2099

// `last_trip` is the last that had been loaded when the request got this date.
pub data Due { date: DueDate, last_trip: Size }

pub fn parse(text: Str) -> DueDate? { DueDate.of(try Date.parse(text)) }
