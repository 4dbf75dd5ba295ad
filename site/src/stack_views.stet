// The ways that a stack is drawn.
import ../../share/exchanges { Exchange }
import ../../share/stacks { Stack, Target, Thickness, microns, signed }

pub fn target_text(target: Target) -> Text {
  "{target.spacing.with_commas()} ± {microns(target.tolerance)}"
}

pub fn rings_text(rings: [Thickness]) -> Text {
  "{rings.map(ring => ring.with_commas()).join(" + ")} µm"
}

pub fn miss_text(target: Target, rings: Stack) -> Text {
  miss = microns(target.miss(rings))
  if rings.sum() > target.spacing { return "{miss} over" }
  if rings.sum() < target.spacing { "{miss} under" } else { "exact" }
}

pub view RingChips(rings: List<Thickness>) {
  <span class="chips" role="img" aria-label={rings_text(rings)}>
    for i, ring in rings key i { <span class="ring-chip">{ring.with_commas()}</span> }
  </span>
}

pub view ExchangeGroups(exchange: Exchange) {
  <dl class="exchange">
    <RingGroup title="Keep" rings={exchange.keep}/>
    <RingGroup title="Hand back" rings={exchange.hand_back()}/>
    <RingGroup title="Collect" rings={exchange.collect}/>
  </dl>
  if not exchange.damaged.is_empty() {
    <p class="note">"Damaged, to be scrapped: {rings_text(exchange.damaged)}."</p>
  }
}

// One entry in a <dl class="exchange">.
pub view RingGroup(title: Str, rings: List<Thickness>) {
  <div>
    <dt>{title}</dt>
    <dd>
      if rings.is_empty() {
        <span class="muted">"nothing"</span>
      } else {
        <RingChips rings={rings}/>
      }
    </dd>
  </div>
}

// The rings under their lens, their total, and where that falls in the tolerance.
pub view StackFigure(target: Target, rings: Stack) {
  <figure class="stack-figure">
    <ExplodedStack rings={rings}/>
    <figcaption>
      <strong>{microns(rings.sum())}</strong>
      <span>"{rings.size.with_noun("ring", "rings")}, {miss_text(target, rings)}"</span>
    </figcaption>
    <Gauge target={target} total={rings.sum()}/>
  </figure>
}

// Each ring's wall is to scale with the others in its stack, though never too thin to see.
pub view ExplodedStack(rings: Stack) {
  live walls = rings.map(ring => max(2, 24 * ring / rings[0]))
  live height = ring_top(@walls, rings.size) - 4

  <svg
    viewBox="0 0 340 {@height}"
    class="exploded"
    role="img"
    aria-label="A stack of {rings_text(rings)}"
  >
    <line class="axis" x1="140" x2="140" y1="0" y2={@height}/>
    // The lowest ring is drawn first, so that those above it cover it.
    for i, ring in reverse rings key i {
      <Ring top={ring_top(@walls, i)} wall={@walls[i]} label={microns(ring)}/>
    }
    <path class="glass" d="M 52 40 Q 140 -14 228 40 Q 140 84 52 40 Z"/>
    <path class="glint" d="M 84 32 Q 108 21 134 20"/>
  </svg>
}

fn ring_top(walls: [Int], position: Size) -> Int { 92 + 32 * position + walls[..position].sum() }

view Ring(top: Int, wall: Int, label: Str) {
  <g class="ring" transform="translate(140 {top})">
    <path class="inner-wall" d="M -68 0 a 68 15 0 0 1 136 0 v {wall} a 68 15 0 0 0 -136 0 Z"/>
    <path class="wall" d="M -92 0 a 92 23 0 0 0 184 0 v {wall} a 92 23 0 0 1 -184 0 Z"/>
    <path
      class="face"
      fill-rule="evenodd"
      d="M -92 0 a 92 23 0 0 1 184 0 a 92 23 0 0 1 -184 0 M -68 0 a 68 15 0 0 1 136 0 a 68 15 0 0 1 -136 0"
    />
    <line x1="98" x2="112" y1={wall / 2} y2={wall / 2}/>
    <text x="118" y={wall / 2 + 5}>{label}</text>
  </g>
}

view Gauge(target: Target, total: Int) {
  live offset = total - target.spacing
  live percent = if target.tolerance == 0 { 50 } else { 50 + 50 * @offset / target.tolerance }

  <div class="gauge" aria-hidden="true">
    <div class="band"><span class="needle" style.left="{@percent}%">{signed(@offset)}</span></div>
    <div class="scale">
      <span>{(target.spacing - target.tolerance).with_commas()}</span>
      <span>{target.spacing.with_commas()}</span>
      <span>{(target.spacing + target.tolerance).with_commas()}</span>
    </div>
  </div>
}
