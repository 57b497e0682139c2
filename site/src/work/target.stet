// What a click or a tap acts on. It's settled as the press begins, since the pointer may slip and
// the wheels may move before it's let go.
import ../rules/cell { Cell }
import ./cave { Cave }

pub type Target = wheel(id: Int) | gallery(at: Cell) | chalk(route: List<Cell>) | nothing

// What's shown in a cell, where `route` is chalked from it.
pub fn Target.shown_at(cave: Cave, at: Cell, route: [Cell], is_filling: Bool) -> Target {
  spec has_wheel = any _, one in cave.stock.wheels { one.from == at }
  claim match result {
    :wheel(id) => not is_filling
      and any _, one in cave.stock.wheels { one.id == id and one.from == at }
    :gallery(cell) => is_filling and cell == at and cave.stock.tunnels.lane_at(at) is not none
    :chalk(cells) => not is_filling and not has_wheel and cells == route and route.size > 1
    :nothing => if is_filling {
      cave.stock.tunnels.lane_at(at) is none
    } else {
      not has_wheel and route.size <= 1
    }
  }

  if is_filling {
    return if cave.tunnels().lane_at(at) is none { :nothing } else { :gallery(at) }
  }

  if cave.wheel_seen_at(at) is some(place) { return :wheel(cave.stock.wheels[place].id) }
  if route.size > 1 { :chalk(route) } else { :nothing }
}
