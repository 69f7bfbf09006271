// A plan for one route: what goes on the card, and what each stop gets from it.
import ./books { ByteCount }
import ./card { Cargo }
import ./names { Name }
import ./needs { Drop, Need }
import ./planner

pub const max_stops = 32

pub data Route { capacity: ByteCount, villages: List<Name> }

// A stop has a drop for each book that it wants and hasn't confirmed in full.
pub data Stop { village: Name, drops: Map<Name, Drop> }

pub data Plan { capacity: ByteCount, used: Size, cargo: Map<Name, Cargo>, stops: List<Stop> }
  where used <= capacity

// `wanted` has a list of needs for each village on the route.
pub fn make(route: Route, wanted: [List<Need>]) -> Plan {
  require wanted.size == route.villages.size

  claim result.used <= route.capacity
  claim result.used == result.cargo.values().sum(part => part.book.bytes_in(part.pieces))

  load = planner.fill_card(route.capacity, wanted.flat_map(list => list))
  var stops = List<Stop>()
  for index, village in route.villages {
    open = wanted[index].filter(need => not need.unconfirmed().is_empty())
    drops = Map.of(open, need => (need.title, need.drop_from(load)))
    stops.push(Stop { village, drops })
  }

  Plan { capacity: route.capacity, used: load.used, cargo: load.cargo, stops }
}

pub fn Plan.route(self) -> Route {
  Route { capacity: @capacity, villages: @stops.map(stop => stop.village) }
}
