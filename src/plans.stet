// A plan for one route: what goes on the card, and what each stop gets from it.
import ./books { ByteCount }
import ./card { Card }
import ./names { Name }
import ./needs { Drop, Need }
import ./planner

pub const max_stops = 32

pub data Route { capacity: ByteCount, villages: List<Name> }

// A stop has a drop for each book that it wants and hasn't confirmed in full.
pub data Stop { village: Name, drops: Map<Name, Drop> }

pub data Plan { load: Card, stops: List<Stop> }

// `wanted` has a list of needs for each village on the route.
pub fn make(route: Route, wanted: [List<Need>]) -> Plan {
  require wanted.size == route.villages.size

  claim result.load.used <= route.capacity

  load = planner.fill_card(route.capacity, wanted.flat_map(list => list))
  var stops = List<Stop>()
  for index, village in route.villages {
    drops = Map.of(wanted[index], need => (need.title, need.drop_from(load)))
    stops.push(Stop { village, drops })
  }

  Plan { load, stops }
}
