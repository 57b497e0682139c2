// The shuttles together: who moves first, and how many are awake.
import ../rules/cell { Cell }
import ../rules/layout
import ../rules/stock { Stock }
import ../rules/tunnels { Gallery, Tunnels }
import ./jobs { Board }
import ./reshuffle { Logbook }
import ./shuttle { Shuttle, Surroundings }

pub type Crew { pub readonly shuttles: List<Shuttle>, log: Logbook = Logbook() }

pub fn Crew.new() -> Crew { Crew { shuttles: layout.bays.map(bay => Shuttle(bay)) } }

// The cells that shuttles are in, have just left, or need in order to get out of a gallery.
pub fn Crew.footprint(self, galleries: Tunnels) -> List<Cell> {
  @shuttles.flat_map(one => one.way_out(galleries) + [one.at, one.from])
}

// Whether a shuttle is in this cell, or on its way out of it.
pub fn Crew.is_in(self, cell: Cell) -> Bool {
  @shuttles.any(one => one.at == cell or one.from == cell)
}

// A gallery that no shuttle was in has turned to rock.
pub fn Crew.forget(edit self, gone: Gallery) {
  for edit one in @shuttles { one.renumber(gone) }
  @log.forget(gone)
}

pub fn Crew.tick(edit self, edit stored: Stock) {
  for edit one in @shuttles { (one.before, one.from) = (one.from, one.at) }

  @log.catch_up(stored)
  (galleries, board) = (copy stored.tunnels, Board(stored, @log))
  work = board.shuttles_wanted() + layout.chute.count(at => stored.wheels.has(at))
  for number in @turns() {
    var one = @shuttles[number]
    is_needed = work > @shuttles.count(other => other != one and is_free(other, stored))
    one.act(edit stored, edit @log, Surroundings { galleries, board, crew: @shuttles }, is_needed)
    @shuttles[number] = one
  }
}

// Those on the track go last, so that they give way to one that's coming out of a gallery.
fn Crew.turns(self) -> List<Int> {
  List
    .filled_by(@shuttles.size, number => Int(number))
    .sorted_by(number => @shuttles[number].state == :circling)
}

fn is_free(one: Shuttle, stored: Stock) -> Bool {
  one.state != :parked and one.load(stored) is none
}
