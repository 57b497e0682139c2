// What the buttons and the keys do, and each one's label, key and tooltip.
import extra/gestures
import widgets/shortcuts { Command }
import widgets/toasts
import ./hand { Direction }
import ./words
import ./world { Pace }

pub type Action =
  | surprise
  | extra_batch
  | fill_in
  | set_pace(Pace)
  | point(Direction)
  | drag(Direction)
  | click

// Only those that have a button have a tooltip.
pub data Control { label: Text, keys: Text, tip: Text? = none }

pub fn Action.control(self) -> Control {
  match self {
    :surprise => button("Surprise order", "o", "Ask for the ripe cheese that's hardest to reach")
    :extra_batch => button("Extra batch", "b", "Have the dairy make four more wheels")
    :fill_in => button("Fill in", "f", "Give a gallery back to the rock")
    :set_pace(:paused) => button("Pause", "p", "Stop the clock")
    :set_pace(:slow) => button("1×", "1", "A day in two minutes")
    :set_pace(:brisk) => button("3×", "3", "A day in 40 seconds")
    :set_pace(:racing) => button("8×", "8", "A day in 15 seconds")
    :point(way) => Control { label: "Point {way.name}", keys: key_toward(way) }
    :drag(way) => Control { label: "Drag {way.name}", keys: "shift+{key_toward(way)}" }
    :click => Control { label: "Click", keys: "c" }
  }
}

fn button(label: Str, keys: Str, tip: Str) -> Control { Control { label, keys, tip } }

table key_toward(way: Direction) -> Str {
  :north => "w"
  :west  => "a"
  :south => "s"
  :east  => "d"
}

// The legend tells of the keys that have no button.
pub const keys_hint = "Keys: W A S D point, Shift drags, C clicks"

const all: List<Action> = [Action.surprise, :extra_batch, :fill_in, :click]
  + Pace.all.map(pace => Action.set_pace(pace))
  + Direction.all.flat_map(way => [Action.point(way), Action.drag(way)])

pub const commands: List<Command<Action>> =
  all.map(id => Command { id, label: id.control().label, keys: id.control().keys })

// Whether it's done again and again while its key is held.
fn Action.repeats(self) -> Bool { self is :point(_) | :drag(_) }

pub fn perform(chosen: Action) {
  match chosen {
    :set_pace(pace) => world.set_pace(pace)
    :point(way) => hand.step(way)
    :drag(way) => hand.step(way, is_drag: true)
    :click => hand.click()
    :fill_in => hand.set_filling(not hand.is_filling)
    :surprise => toasts.show(words.about_surprise(world.call_surprise_order()))
    :extra_batch => {
      begun = world.ask_for_extra_batch()
      toasts.show(words.about_batch(world.cave, begun))
    }
  }
}

var listener = shortcuts.Listener()

// Besides the actions' keys, there's Escape, and those that `gestures` has for moving the view.
pub fn press_key(event: KeyEvent) {
  if event.key == "Escape" and not event.repeat { hand.escape() }

  if @listener.press(event, commands) is some(chosen) and (chosen.repeats() or not event.repeat) {
    perform(chosen)
  }

  // A focused button has no use for the view's keys, but gestures.key would leave them to it.
  unfocused = KeyEvent { ..event, target_is_self: true }
  if gestures.key(unfocused, world.viewport.width, world.viewport.height) is some(motion) {
    world.move_view(motion)
  }
}
