// A diagram of the links, with seed drifting down from each source to the patches that it reseeds.
import ../dialogs
import ../filter
import ../rules/layout { Focus, Layout, Link, lay_out, links_of, seed_drifts }
import ../rules/survey { Status }
import ../state
import ./map_geometry { Point, channel_for, height_of, points_of }
import ./stage_icon { StageIcon }

const widest_map = 1300.0
const narrowest_column = 135.0

pub view StreamMap() {
  var pointed_at: Size? = none
  var window_width = Window.size().0
  live grid = lay_out(state.board.stream)
  live links = links_of(state.board.stream)
  live drifts =
    seed_drifts(state.board, state.statuses, Focus { species: filter.species, patch: @pointed_at })
  live width = max(min(widest_map, 0.9 * F64(@window_width)), F64(@grid.columns) * narrowest_column)
  live points = points_of(@grid, @width)
  live paths = Map.of(@links, link => (link, channel_for(link, @points, height_of(@grid)).path()))

  // A position means nothing in a changed stream, and a marker that goes never hears the pointer
  // leave.
  task forget_the_pointer {
    restart on state.board.stream

    @pointed_at = none
  }

  task follow_window {
    loop {
      await Window.wait_for(["resize"])
      @window_width = Window.size().0
    }
  }

  <div class="map">
    <svg
      viewBox="0 0 {@width} {height_of(@grid)}"
      style.min-width="{@width * 0.85}px"
      role="group"
      aria-label="Map of the stream"
    >
      for link in @links key (link.from, link.to) {
        <path class="water" d={@paths.get(link)} stroke-width={breadth(link, @grid)}/>
      }
      for (link, species) in @drifts key (link.from, link.to, species) {
        <path
          class="seeds"
          data-hue={state.hue_of(species)}
          style.animation-delay="{-340 * state.hue_of(species)}ms"
          d={@paths.get(link)}
          role="img"
          aria-label="Seed from {state.name_at(link.from)} to {state.name_at(link.to)}"
        />
      }
      for at, status in state.statuses key status.patch.id {
        <Marker
          status={status}
          point={@points[at]}
          is_faded={is_faded(at, @pointed_at)}
          on.point={@pointed_at = if value { at } else { none }}
        />
      }
    </svg>
  </div>
}

view Marker(status: Status, point: Point, is_faded: Bool, on.point: Bool) {
  live patch = status.patch
  live radius = (9.0 + F64(@patch.area).sqrt() / 3.5).clamp(11.0, 18.0)
  live risk = if status.is_resupplied() { ", being resupplied" } else { "" }

  <g
    class="marker"
    class.faded={is_faded}
    data-stage={status.stage.name}
    data-hue={state.hue_of(@patch.species)}
    transform="translate({point.x} {point.y})"
    role="button"
    tabindex="0"
    aria-label="{@patch.name}: {status.species.name}, {status.stage.label}{@risk}"
    on.click={dialogs.open_sheet(@patch.id)}
    on.keydown.enter.prevent={dialogs.open_sheet(@patch.id)}
    on.keydown.space.prevent={dialogs.open_sheet(@patch.id)}
    on.pointerenter={on.point(true)}
    on.pointerleave={on.point(false)}
  >
    if status.is_resupplied() { <circle class="alarm" r={@radius + 5.0}/> }
    <circle class="body" r={@radius}/>
    <g class="glyph" transform="translate(-7 -7)"><StageIcon stage={status.stage}/></g>
    <text y={@radius + 18.0}>{shortened(@patch.name)}</text>
  </g>
}

// The stream widens as it gathers water. A side channel that passes other patches stays narrow.
fn breadth(link: Link, grid: Layout) -> F64 {
  if grid.spots[link.to].column > grid.spots[link.from].column + 1 { return 6.0 }
  min(17.0, 8.0 + 1.5 * F64(state.board.stream.above(link.from).size))
}

fn is_faded(at: Size, pointed_at: Size?) -> Bool {
  status = state.statuses[at]
  if not filter.shows(status.species.id) { return true }
  other = pointed_at else return false
  is_source = state.statuses.get(other)?.sources.has(at) else false
  at != other and not is_source and not status.sources.has(other)
}

fn shortened(name: Str) -> Text {
  if name.char_count() > 20 { "{name.first_bytes(18)}…" } else { name }
}
