// A diagram of the links, with seed drifting down from each source to the patches that it reseeds.
import icons { Icon }
import ../dialogs
import ../filter
import ../rules/layout { Layout, Link, lay_out, links_of, seed_route }
import ../rules/survey { Status }
import ../state

const usual_width = 1300.0
const narrowest_column = 170.0
const row_height = 62.0
const margin = 30.0

data Point { x: F64, y: F64 }

pub view StreamMap() {
  var pointed_at: Size? = none
  live grid = lay_out(state.board.stream)
  live links = links_of(state.board.stream)
  live drifts = seed_drifts(@links, @pointed_at)
  live width = max(usual_width, F64(@grid.columns) * narrowest_column)
  live points = points_of(@grid, @width)

  <div class="map">
    <svg
      viewBox="0 0 {@width} {F64(@grid.rows) * row_height + margin}"
      style.min-width="{@width * 0.8}px"
      role="group"
      aria-label="Map of the stream"
    >
      for link in @links key (link.from, link.to) {
        <path class="water" d={channel(@points, @grid, link)} stroke-width={breadth(link)}/>
      }
      for (link, species) in @drifts key (link.from, link.to, species) {
        <path
          class="seeds"
          data-hue={state.hue_of(species)}
          style.animation-delay="{-340 * state.hue_of(species)}ms"
          d={channel(@points, @grid, link)}
          role="img"
          aria-label="Seed from {state.name_at(link.from)} to {state.name_at(link.to)}"
        />
      }
      for at, status in state.statuses key status.patch.id {
        <Marker
          status={status}
          point={@points[at]}
          is_faded={is_faded(at, @pointed_at)}
          on.point={@pointed_at = if value { at } else { none }}
        />
      }
    </svg>
  </div>
}

view Marker(status: Status, point: Point, is_faded: Bool, on.point: Bool) {
  live patch = status.patch
  live radius = (9.0 + F64(@patch.area).sqrt() / 3.5).clamp(11.0, 18.0)
  live risk = if status.is_resupplied() { ", being resupplied" } else { "" }

  <g
    class="marker"
    class.faded={is_faded}
    data-stage={status.stage.name}
    data-hue={state.hue_of(@patch.species)}
    transform="translate({point.x} {point.y})"
    role="button"
    tabindex="0"
    aria-label="{@patch.name}: {status.species.name}, {status.stage.label}{@risk}"
    on.click={dialogs.open_sheet(@patch.id)}
    on.keydown.enter.prevent={dialogs.open_sheet(@patch.id)}
    on.keydown.space.prevent={dialogs.open_sheet(@patch.id)}
    on.pointerenter={on.point(true)}
    on.pointerleave={on.point(false)}
  >
    if status.is_resupplied() { <circle class="alarm" r={@radius + 5.0}/> }
    <circle class="body" r={@radius}/>
    <StageIcon status={status}/>
    <text y={@radius + 18.0}>{shortened(@patch.name)}</text>
  </g>
}

view StageIcon(status: Status) {
  <g class="glyph" transform="translate(-7 -7)">
    match status.stage {
      :found => <Icon name={icons.sprout} width="14" height="14"/>
      :treated => <Icon name={icons.shovel} width="14" height="14"/>
      :watching => <Icon name={icons.eye} width="14" height="14"/>
      :cleared => <Icon name={icons.check} width="14" height="14"/>
    }
  </g>
}

fn points_of(grid: Layout, width: F64) -> List<Point> {
  column_width = width / F64(grid.columns)
  grid.spots.map(spot => Point {
    x: (F64(spot.column) + 0.5) * column_width,
    y: margin + spot.row * row_height,
  })
}

// A link that skips columns bows out, so that it doesn't seem to join the patches that it passes.
fn channel(points: [Point], grid: Layout, link: Link) -> Text {
  (from, to) = (points[link.from], points[link.to])
  is_long = grid.spots[link.to].column - grid.spots[link.from].column > 1
  (reach, bow) = if is_long { (80.0, 0.65 * row_height) } else { ((to.x - from.x) / 2.0, 0.0) }
  "M{from.x} {from.y} C{from.x + reach} {from.y + bow} {to.x - reach} {to.y + bow} {to.x} {to.y}"
}

// The stream widens as it gathers water.
fn breadth(link: Link) -> F64 {
  min(20.0, 8.0 + 2.0 * F64(state.board.stream.above(link.from).size))
}

// Each link that carries seed, with the seed's species. While the pointer is on a patch, that's
// only the seed that it sends or gets.
fn seed_drifts(links: [Link], pointed_at: Size?) -> Set<(Link, Int)> {
  var drifts = Set<(Link, Int)>()
  for target, status in state.statuses {
    if not filter.shows(status.species.id) { continue }
    sources = status.sources.filter(
      from => pointed_at is none or pointed_at == from or pointed_at == target
    )
    if sources.is_empty() { continue }
    for link in seed_route(state.board.stream, links, sources, target) {
      drifts.add((link, status.species.id))
    }
  }

  drifts
}

fn is_faded(at: Size, pointed_at: Size?) -> Bool {
  status = state.statuses[at]
  if not filter.shows(status.species.id) { return true }
  other = pointed_at else return false
  is_source = state.statuses.get(other)?.sources.has(at) else false
  at != other and not is_source and not status.sources.has(other)
}

fn shortened(name: Str) -> Text {
  if name.size > 26 { "{name.first_bytes(24)}…" } else { name }
}
