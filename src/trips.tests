fn trip() -> Trip {
  plan = Plan { capacity: 300, used: 0, cargo: Map(), stops: [] }
  Trip { loaded_at: Moment.epoch(), plan, missed: ["gloria"] }
}

// Trips 2 to 101 are kept.
fn is_allowed(change: fn(edit Trips)) -> Bool {
  var before = Trips()
  for _ in 1..=101 { before.add(trip(), Receipts()) }
  var after = copy before
  change(edit after)
  after.keeps_history(before)
}

test "the store lets a trip change only by another missed stop" {
  expect is_allowed(after => after.recent.put(2, Trip { ..trip(), missed: ["gloria", "plato"] }))

  altered = each(
    Trip { ..trip(), missed: ["plato"] },
    Trip { ..trip(), loaded_at: Moment.epoch() + 1ms },
    Trip { ..trip(), plan: Plan { ..trip().plan, used: 1 } },
  )
  expect not is_allowed(after => after.recent.put(2, altered))
}

test "the store keeps the last 100 trips, and never uses a number twice" {
  expect is_allowed(after => after.add(trip(), Receipts()))
  expect not is_allowed(after => after.recent.remove(2))
  expect not is_allowed(after => after.recent.put(each(1, 102), trip()))
  expect not is_allowed(after => after.last = 100)
}
