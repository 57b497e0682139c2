// Surprise orders, and the van that comes for them.
import ../rules/cell { Cell }
import ../rules/cheese { Kind }
import ../rules/stock { Stock, Wheel }

const largest_order = 3

pub data Order { kind: Kind, places: List<Cell> }

data Candidate { at: Cell, kind: Kind, in_the_way: Int }

// A buyer always wants the cheese at the back: the ripe wheel that's hardest to reach, and others
// of its kind. It's none if every ripe wheel is spoken for.
pub fn surprise(stored: Stock) -> Order? {
  deepest = candidates(stored).sorted_by(one => -one.in_the_way)
  kind = (try deepest.first()).kind
  var places = deepest.filter(one => one.kind == kind).map(one => one.at)
  places.truncate(largest_order)
  Order { kind, places }
}

fn candidates(stored: Stock) -> List<Candidate> {
  var found = List<Candidate>()
  for at, wheel in stored.wheels {
    if wheel.is_shelved
        and wheel.cheese.is_ripe(stored.now)
        and not wheel.cheese.is_wanted(stored.now) {
      found.push(Candidate {
        at,
        kind: wheel.cheese.kind,
        in_the_way: wheels_in_the_way(stored, at),
      })
    }
  }

  found
}

// How many wheels stand between a cell and the easier of its doors.
pub fn wheels_in_the_way(stored: Stock, at: Cell) -> Int {
  stored.tunnels.lanes
      .filter_map(
        lane => Int(
          lane.cells[..try lane.cells.find(at)].count(ahead => stored.shelved_at(ahead) is not none)
        )
      )
      .min()
    else 0
}

pub const drive_ticks = 18
const linger_ticks = 12

// `nearness` counts up as the van drives in, and on past `drive_ticks` so that it lingers a moment
// before it leaves. `was` is its value a tick ago.
pub data Van { nearness: Int = 0, was: Int = 0, load: List<Wheel> = [] }

pub fn Van.tick(edit self, stored: Stock) {
  is_called =
    stored.wheels.any((_, wheel) => wheel.cheese.is_ordered and wheel.cheese.is_ripe(stored.now))
  @was = @nearness
  @nearness = (@nearness + (if is_called { 1 } else { -1 })).clamp(0, drive_ticks + linger_ticks)
  if @nearness == 0 { @load.clear() }
}
