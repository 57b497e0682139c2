// The words and controls around the picture.
import icons { Icon }
import ./actions { Action }
import ./hand
import ./rules/cheese { Kind }
import ./words
import ./world { Pace }

pub view Heading() {
  <header>
    <hgroup>
      <h1>"The Cheese at the Back"</h1>
      <p class="clock">{words.clock(world.cave.stock.now)}</p>
    </hgroup>
    <dl>
      <div><dt>"wheels"</dt><dd>{world.cave.stock.wheels.size}</dd></div>
      <div><dt>"places"</dt><dd>{world.cave.tunnels().capacity()}</dd></div>
      <div><dt>"buried"</dt><dd>{world.cave.buried().size}</dd></div>
      <div><dt>"sold"</dt><dd>{world.cave.stock.shipped}</dd></div>
    </dl>
  </header>
}

pub view Controls() {
  <footer>
    <div class="notes">
      <p class="caption">
        <span>
          if hand.is_filling {
            {words.about_filling(world.cave, hand.outlined)}
          } else {
            {
              words.caption(
                world.cave,
                hand.ringed,
                hand.route,
                is_too_long: hand.is_too_long,
                being_read: world.being_read,
              )
            }
          }
        </span>
      </p>
      <Legend/>
    </div>
    <div class="segmented" role="group" aria-label="Pace">
      for pace in Pace.all {
        <Button action={:set_pace(pace)} aria-pressed={world.pace == pace}/>
      }
    </div>
    <Button action={:fill_in} icon={icons.shovel} class="fill-in" aria-pressed={hand.is_filling}/>
    <Button action={:extra_batch} icon={icons.milk}/>
    <Button action={:surprise} icon={icons.bell_ring} class="primary"/>
  </footer>
}

view Button(action: Action, icon: icons.Drawing? = none, ...button) {
  control = action.control()
  <button
    data-tip={control.tip}
    data-tip-keys={control.keys}
    data-tip-side="top"
    on.click={actions.perform(action)}
    ...
  >
    if icon is some(name) { <Icon name={name}/> }
    {control.label}
  </button>
}

view Legend() {
  <ul class="legend" aria-label="Days to ripen, marks and keys">
    for kind in Kind.all {
      <li class="kind-{kind.name}">"{kind.label} {kind.days_to_ripen} days"</li>
    }
    <li class="mark-ripe">"ripe"</li>
    <li class="mark-buried">"buried"</li>
    <li class="mark-waiting">"waiting"</li>
    <li class="mark-closed">"closed"</li>
    <li class="keys">{actions.keys_hint}</li>
  </ul>
}
