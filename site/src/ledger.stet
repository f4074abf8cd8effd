// The title, the orders and the counts along the top of the window, with the logbook below them,
// and a label on each camp.
import icons { Icon }
import shading { vec2 }
import ./orders { Orders }
import ./rules/grid
import ./rules/valley { Camp }
import ./tally { Tally }
import ./viewpoint

// In pixels.
const half_label_width: F32 = 56.0

pub view Ledger(counts: Tally, children: view()) {
  <header class="ledger">
    <viewpoint.Readouts><h1 class="panel">"Footprints Over Blue Ice"</h1></viewpoint.Readouts>
    <Orders standing={counts.order}/>
    <viewpoint.Readouts><Packs counts={counts}/><Falls counts={counts}/></viewpoint.Readouts>
    children()
  </header>
}

view Packs(counts: Tally) {
  <section class="panel" aria-label="Packs">
    <dl>
      <Figure label="Packs waiting" count={counts.waiting}/>
      <Figure label="Carried" count={counts.carried}/>
      <Figure label="Delivered" count={counts.delivered}/>
    </dl>
    <div class="shares" aria-hidden="true">
      <span style.flex-grow={counts.waiting}></span>
      <span style.flex-grow={counts.carried}></span>
      <span style.flex-grow={counts.delivered}></span>
    </div>
  </section>
}

view Falls(counts: Tally) {
  <section class="panel falls" class.alarm={counts.hauling_out > 0} aria-label="Falls">
    <dl>
      <Figure label="Hauling out" count={counts.hauling_out}/>
      <Figure label="Rescued" count={counts.rescued}/>
    </dl>
    <button
      class="icon ghost"
      aria-label="Watch a rescue"
      data-tip="Watch a rescue"
      on.click={viewpoint.watch_rescue()}
    >
      <Icon name={icons.binoculars}/>
    </button>
  </section>
}

view Figure(label: Str, count: Int) {
  <div><dt>{label}</dt><dd>{count.with_commas()}</dd></div>
}

// When the glacier is drawn small, a label moves in from its edge so as not to be cut off.
pub view CampLabels(counts: Tally) {
  west = viewpoint.lens.point_over(vec2(0.0, 0.0)).x
  east = viewpoint.lens.point_over(vec2(F32(grid.columns), 0.0)).x

  for camp in Camp.all {
    point = viewpoint.lens.point_over(camp.place() + vec2(0.0, 9.0))
    left = min(max(point.x, west + half_label_width), east - half_label_width)
    <p class="camp" style.left="{left}px" style.top="{point.y}px">
      "{camp.title} "<b>{counts.stocks[Int(camp)].with_commas()}</b>
    </p>
  }
}
