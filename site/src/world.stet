// The page's state: the cave, its clock and the view of it. None of it is on the GPU, so it
// outlasts the loss of one.
import extra/gestures { Motion }
import ./rules/calendar
import ./rules/cell { Cell }
import ./viewport { Viewport }
import ./work/cave { Cave }

pub var cave = Cave()
pub var viewport = Viewport {}

// How much of the present tick has passed.
pub var phase = 0.0

pub fn pass_time(seconds: F64) {
  @phase += seconds * F64(calendar.ticks_per_second)
  while @phase >= 1.0 {
    @cave.tick()
    @phase -= 1.0
  }
}

pub fn resize(width: F64, height: F64) {
  (@viewport.width, @viewport.height) = (max(width, 1.0), max(height, 1.0))
}

pub fn move_view(motion: Motion) { @viewport.follow(motion) }

pub fn carve(route: [Cell]) { @cave.carve(route) }

pub fn order(at: Cell) { @cave.order(at) }
