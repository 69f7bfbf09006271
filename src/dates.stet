// The date by which a village needs a book. It only orders requests, so no clock is involved.
import time { Date }

pub type DueDate = Date where 2000 <= it.year <= 2099

pub data Due { date: DueDate }

pub fn parse(text: Str) -> DueDate? { DueDate.of(try Date.parse(text)) }
