// The words and controls around the picture.
import icons { Icon }
import widgets/shortcuts { Command }
import widgets/toasts
import ./hand
import ./rules/cheese { Kind }
import ./words
import ./world { Pace }

pub type Action =
  | surprise
  | extra_batch
  | fill_in
  | set_pace(Pace)
  | point(hand.Direction)
  | drag(hand.Direction)
  | click

// Whether it's done again and again while its key is held.
pub fn Action.repeats(self) -> Bool { self is :point(_) | :drag(_) }

pub const commands: List<Command<Action>> = [
  Command { id: Action.surprise, label: "Surprise order", keys: "o" },
  Command { id: Action.extra_batch, label: "Extra batch", keys: "b" },
  Command { id: Action.fill_in, label: "Fill in", keys: "f" },
  Command { id: Action.click, label: "Click", keys: "c" },
]
  + Pace.all.map(pace => Command { id: Action.set_pace(pace), label: pace.label, keys: pace.key })
  + hand.Direction.all.flat_map(way => [
    Command { id: Action.point(way), label: "Point {way.name}", keys: way.key },
    Command { id: Action.drag(way), label: "Drag {way.name}", keys: "shift+{way.key}" },
  ])

pub fn perform(chosen: Action) {
  match chosen {
    :set_pace(pace) => world.set_pace(pace)
    :point(way) => hand.step(way)
    :drag(way) => hand.step(way, is_drag: true)
    :click => hand.click()
    :fill_in => hand.set_filling(not hand.is_filling)
    :surprise => toasts.show(match world.call_surprise_order() {
      some(order) => "A buyer wants {order.places.size.with_noun("wheel", "wheels")} of {order.kind.label}, from the very back."
      none => "Every ripe wheel is spoken for. Try again later."
    })
    :extra_batch => {
      begun = world.ask_for_extra_batch()
      toasts.show(words.about_batch(world.cave, begun))
    }
  }
}

pub view Heading() {
  <header>
    <hgroup>
      <h1>"The Cheese at the Back"</h1>
      <p class="clock">{words.clock(world.cave.stock.now)}</p>
    </hgroup>
    <dl>
      <div><dt>"wheels"</dt><dd>{world.cave.stock.wheels.size}</dd></div>
      <div><dt>"places"</dt><dd>{world.cave.tunnels().capacity()}</dd></div>
      <div><dt>"buried"</dt><dd>{world.cave.buried().size}</dd></div>
      <div><dt>"sold"</dt><dd>{world.cave.stock.shipped}</dd></div>
    </dl>
  </header>
}

pub view Controls() {
  <footer>
    <div class="notes">
      <p class="caption">
        <span>
          if hand.is_filling {
            {words.about_filling(world.cave, hand.aimed)}
          } else {
            {
              words.caption(
                world.cave,
                hand.ringed,
                hand.route,
                is_too_long: hand.is_too_long,
                being_read: world.being_read,
              )
            }
          }
        </span>
      </p>
      <Legend/>
    </div>
    <div class="segmented" role="group" aria-label="Pace">
      for pace in Pace.all {
        <button
          aria-pressed={world.pace == pace}
          data-tip={pace.tip}
          data-tip-keys={pace.key}
          data-tip-side="top"
          on.click={perform(:set_pace(pace))}
        >
          {pace.label}
        </button>
      }
    </div>
    <button
      class="fill-in"
      aria-pressed={hand.is_filling}
      data-tip="Give a gallery back to the rock"
      data-tip-keys="f"
      data-tip-side="top"
      on.click={perform(:fill_in)}
    >
      <Icon name={icons.shovel}/>"Fill in"
    </button>
    <button
      data-tip="Have the dairy make four more wheels"
      data-tip-keys="b"
      data-tip-side="top"
      on.click={perform(:extra_batch)}
    >
      <Icon name={icons.milk}/>"Extra batch"
    </button>
    <button
      class="primary"
      data-tip="Ask for the ripe cheese that's hardest to reach"
      data-tip-keys="o"
      data-tip-side="top"
      on.click={perform(:surprise)}
    >
      <Icon name={icons.bell_ring}/>"Surprise order"
    </button>
  </footer>
}

view Legend() {
  <ul class="legend" aria-label="Days to ripen, marks and keys">
    for kind in Kind.all {
      <li class="kind-{kind.name}">"{kind.label} {kind.days_to_ripen} days"</li>
    }
    <li class="mark-ripe">"ripe"</li>
    <li class="mark-buried">"buried"</li>
    <li class="mark-waiting">"waiting"</li>
    <li class="mark-closed">"closed"</li>
    <li class="keys">"Keys: W A S D point, Shift drags, C clicks"</li>
  </ul>
}
