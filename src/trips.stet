// The recent trips, each with the plan that its card was loaded by.
import server/store
import ./drops { Drop }
import ./names { Name }
import ./needs { VillageHistory }
import ./past { Past }
import ./plans { Plan, Stop }
import ./receipts { Receipts }
import ./rejection { Rejection }
import ./visits { Visit }
import ./waste { Waste }

const trips_kept = 100

// `missed` has the villages on the route that the card never reached.
pub data Trip { loaded_at: Moment, plan: Plan, missed: List<Name> = [] }

// What the trip's list says to leave at a village, or none if the card didn't go there.
pub spec fn Trip.drops_at(self, village: Name) -> Map<Name, Drop>? {
  if @missed.has(village) { return none }
  @plan.stops.first_where(stop => stop.village == village)?.drops
}

// Trips are numbered from 1.
pub type Trips {
  pub readonly last: Size = 0,
  pub readonly recent: store.Table<Int, Trip> = store.Table(max_rows: trips_kept),
  past: store.Table<(Name, Name), Past> = store.Table(),  // by village and title
  waste: store.Table<Name, Waste> = store.Table(),  // by village, from the dropped trips alone
}

pub Trips is store.Tables

pub fn Trips.new() -> Trips { Trips {} }

pub fn Trips.get(self, number: Size) -> Trip {
  @recent.get(number) else fail Rejection.unknown_trip
}

pub fn Trips.add(edit self, take trip: Trip, receipts: Receipts) {
  @last += 1
  @recent.insert(@last, trip)
  @retire(@last - trips_kept, receipts)
}

// A trip's list is dropped, but what it did for each village and request is remembered.
fn Trips.retire(edit self, number: Int, receipts: Receipts) {
  trip = @recent.get(number) else return
  for stop in trip.plan.stops {
    if not trip.missed.has(stop.village) {
      visit = Visit { trip: number, loaded_at: trip.loaded_at, drops: stop.drops }
      @remember(visit, stop.village, receipts)
    }
  }

  @recent.remove(number)
}

fn Trips.remember(edit self, visit: Visit, village: Name, receipts: Receipts) {
  @waste.put(village, @past_waste(village).after([visit], village, receipts))

  // A visit can also end the wait or the hold of a book that it has no drop for.
  var titles = Set.of(visit.drops.keys())
  for row in @past.all().under(village) {
    if row.read(past => past.trips_waited > 0 or past.lost_trip is not none) {
      titles.add(row.key().1)
    }
  }

  for title in titles {
    var past = @past_of(village, title)
    past.add_visit(visit.trip, visit.drops.get(title), receipts.holding(village, title))
    @past.put((village, title), past)
  }
}

pub fn Trips.past_of(self, village: Name, title: Name) -> Past {
  @past.get((village, title)) else Past {}
}

fn Trips.past_waste(self, village: Name) -> Waste { @waste.get(village) else Waste {} }

pub fn Trips.mark_missed(edit self, number: Size, village: Name) {
  claim succeeds
    == ((old @recent).row(number) is some(trip)
      and any stop in trip.plan.stops { stop.village == village })

  // Just that stop of that trip no longer counts.
  claim @recent.differs_only_at(old @recent, number)
  claim if succeeds and (old @recent).row(number) is some(before) {
    @recent.row(number) is some(after) and every name: Name {
      after.missed.has(name) == (name == village or before.missed.has(name))
    }
  }

  var trip = @get(number)
  if not trip.plan.route().villages.has(village) { fail Rejection.not_on_route }
  trip.missed.push_unique(village)
  @recent.put(number, trip)
}

// For the store's rules. No number is used twice, and a trip keeps its list, its date and its
// missed stops until it's too old to keep.
pub fn Trips.keeps_history(self, before: Trips) -> Bool {
  @last >= before.last and @recent.all_changes(before.recent, (number, was, now) => {
    earlier = was else return before.last < number <= @last
    later = now else return number <= @last - trips_kept
    later.plan == earlier.plan
      and later.loaded_at == earlier.loaded_at
      and earlier.missed.all(village => later.missed.has(village))
  })
}

// Whether these are the trips that stopped at the village, with none left out.
pub spec fn Trips.are_visits_to(self, visits: [Visit], village: Name) -> Bool {
  are_real = every visit in visits {
    @recent.row(visit.trip) is some(trip)
      and trip.loaded_at == visit.loaded_at
      and identical(trip.drops_at(village), some(visit.drops))
  }

  are_real and every number: Int {
    if @recent.row(number) is some(trip) and trip.drops_at(village) is not none {
      any visit in visits { visit.trip == number }
    }
  }
}

pub fn Trips.history_of(self, village: Name, receipts: Receipts) -> VillageHistory {
  claim @are_visits_to(result.visits, village)

  visits = @visits_to(village)
  waste = @past_waste(village).after(visits, village, receipts)
  VillageHistory { visits, waste }
}

// The oldest comes first.
fn Trips.visits_to(self, village: Name) -> List<Visit> {
  claim @are_visits_to(result, village)

  var visits = List<Visit>()
  for number in @recent.keys_in(:all) {
    // A trip can take megabytes, and `read` doesn't copy it.
    _ = @recent.read(number, trip => {
      if trip.missed.has(village) { return }
      stop = trip.plan.stops.first_where(each => each.village == village) else return
      visits.push(Visit { trip: number, loaded_at: trip.loaded_at, drops: stop.drops })
    })
  }

  visits
}
