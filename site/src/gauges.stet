// The figures and the key that surround the picture.
import ./game
import ./present_glacier
import ./rules/flesh { blood_heat, degree, is_blue }
import ./rules/saga { day_ticks, waking_percent }
import ./rules/world { ticks_per_second }
import ./words

pub view Gauges() {
  live ticks_left = game.saga.daylight_ticks_left()
  live showing = game.saga.percent_showing()
  live coldest = game.saga.world.flesh.coldest()

  <dl class="gauges">
    <Gauge
      kind="daylight"
      label={words.day_name(game.saga.day)}
      reading="{@ticks_left.ceil_div(ticks_per_second)} s"
      percent={100 * @ticks_left / day_ticks}
    />
    <Gauge
      kind="showing"
      label="Búri wakes at {waking_percent}%"
      reading="{@showing}%"
      percent={@showing}
    />
    // This is rounded up, so that it reads 0 only when the tongue is stuck.
    <Gauge
      kind={if is_blue(@coldest) { "warmth blue" } else { "warmth" }}
      label="Coldest stretch"
      reading="{@coldest.ceil_div(degree)} °C"
      percent={100 * @coldest / blood_heat}
    />
  </dl>
}

// What the stars will be judged by.
pub view Tally() {
  <dl class="tally">
    <div><dt>"Time"</dt><dd>{words.time(game.saga.tenths())}</dd></div>
    <div><dt>"Freezes"</dt><dd>{words.freezes(game.saga.freezes)}</dd></div>
    <div><dt>"Par"</dt><dd>{words.par(present_glacier.number)}</dd></div>
  </dl>
}

pub view Gauge(kind: Literal, label: Str, reading: Str, percent: Int) {
  <div class="gauge {kind}">
    <dt>{label}</dt>
    <dd>{reading}<span class="bar"><span style.width="{percent}%"></span></span></dd>
  </div>
}

pub view Legend() {
  <ul class="legend">
    <li class="salt"><b>"Salt"</b>" gives way fast"</li>
    <li class="cold"><b>"Cold pockets"</b>" drain warmth"</li>
    <li class="hollow"><b>"Hollows"</b>" take meltwater"</li>
    <li class="refrozen"><b>"Refrozen ice"</b>" is slow"</li>
  </ul>
}

pub view WaterCount() {
  live ice = game.saga.world.glacier.cells.sum(cell => Int(cell.ice))
  live water = game.saga.world.glacier.cells.sum(cell => Int(cell.water))

  <p class="water-count">
    "{@ice.with_commas()} ice + {@water.with_commas()} water = {(@ice + @water).with_commas()} units"
  </p>
}
