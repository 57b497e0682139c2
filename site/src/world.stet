// The page's state: the cave, its clock and the view of it. None of it is on the GPU, so it
// outlasts the loss of one.
import extra/gestures { Motion }
import ./draw/rubble { Fall }
import ./rules/calendar
import ./rules/cell { Cell }
import ./rules/cheese { Kind }
import ./viewport { Viewport }
import ./work/cave { Cave }
import ./work/orders { Order }
import ./work/reading { Reading }

pub table Pace | rate: F64 {
  paused       | 0.0
  slow         | 1.0
  brisk        | 3.0
  racing       | 8.0
}

pub var pace = Pace.slow
pub var cave = Cave()
pub var viewport = Viewport {}

var reading = Reading()

// Where the wheel that a finger is reading is drawn.
pub live being_read = @reading.seen_at(@cave)

// How much of the present tick has passed.
pub var phase = 0.0

// Rubble falls in real time, so that it can be watched at any pace, and settles in a pause.
pub var falls: List<Fall> = []

// This changes whenever a gallery turns to rock. It's never shown, and is only there to restart
// `hand.chalk_afresh`.
pub var rock_revision = 0

pub fn pass_time(seconds: F64) {
  if not @falls.is_empty() {
    for edit one in @falls { one.seconds += seconds }
    @falls.retain(one => not one.is_over())
  }

  @phase += seconds * @pace.rate * F64(calendar.ticks_per_second)
  while @phase >= 1.0 {
    @cave.tick()
    for way in @cave.fallen {
      @falls.push(Fall { way })
      @rock_revision += 1
    }

    @phase -= 1.0
  }
}

pub fn set_pace(chosen: Pace) { @pace = chosen }

pub fn resize(width: F64, height: F64) {
  (@viewport.width, @viewport.height) = (max(width, 1.0), max(height, 1.0))
}

pub fn move_view(motion: Motion) { @viewport.follow(motion) }

pub fn bring_into_view(at: Cell) { @viewport.bring_into_view(at) }

pub fn carve(route: [Cell]) { @cave.carve(route) }

pub fn order(at: Cell) { @cave.order(at) }

pub fn mark_or_keep(at: Cell) { @cave.mark_or_keep(at) }

pub fn tap(at: Cell) { @reading.tap(edit @cave, at) }

pub fn stop_reading() { @reading = Reading() }

pub fn call_surprise_order() -> Order? { @cave.call_surprise_order() }

pub fn ask_for_extra_batch() -> Kind? { @cave.ask_for_extra_batch() }
