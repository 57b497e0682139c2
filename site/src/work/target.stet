// What a click or a tap acts on. It's settled as the press begins, since the pointer may slip and
// the wheels may move before it's let go.
import ../rules/cell { Cell }
import ./cave { Cave }

pub type Target = wheel(id: Int) | gallery(at: Cell) | chalk(route: List<Cell>) | nothing

// What's shown in a cell, where `route` is chalked from it.
pub fn Target.shown_at(world: Cave, at: Cell, route: [Cell], is_filling: Bool) -> Target {
  if is_filling {
    return if world.tunnels().lane_at(at) is none { :nothing } else { :gallery(at) }
  }

  if world.wheel_seen_at(at) is some(place) { return :wheel(world.stock.wheels[place].id) }
  if route.size > 1 { :chalk(route) } else { :nothing }
}
