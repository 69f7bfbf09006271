// The recent trips, each with the plan that its card was loaded by.
import server/store
import ./plans { Plan }
import ./rejection { Rejection }

const trips_kept = 100

pub data Trip { loaded_at: Moment, plan: Plan }

// Trips are numbered from 1.
pub type Trips {
  pub readonly last: Size = 0,
  pub readonly recent: store.Table<Int, Trip> = store.Table(max_rows: trips_kept),
}

pub Trips is store.Tables

pub fn Trips.new() -> Trips { Trips {} }

pub fn Trips.get(self, number: Size) -> Trip {
  @recent.get(number) else fail Rejection.unknown_trip
}

pub fn Trips.add(edit self, take trip: Trip) {
  @last += 1
  @recent.insert(@last, trip)
  @recent.remove(@last - trips_kept)
}
