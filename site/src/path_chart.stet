// Draws a case's path. Each state has a lane, and each event moves the line one column along.
import ../../share/impact { Trail }
import ../../share/replay { Script }
import ./marks { StateChip }
import ./shared_glossary { color_of, states_in_order }

// Lanes are this many pixels high. Columns are 100 units wide, and stretch to fill the chart.
const lane_height = 40

// The states that the chart needs, in the glossary's order.
fn lanes_for(script: Script, trails: [Trail]) -> List<Text> {
  visited = [script.start, script.expected] + trails.flat_map(trail => trail.states)
  var lanes = List<Text>()
  for name in visited {
    if not name.is_empty() and not lanes.has(name) { lanes.push(name) }
  }

  states_in_order(lanes)
}

fn middle_of(lanes: [Text], name: Str) -> Int {
  lane = lanes.find_where(it => it == name) else panic("every state on a path has a lane")
  lane * lane_height + lane_height / 2
}

// Returns an SVG path. One that stops goes halfway across the column of the event that has no rule.
fn line_of(lanes: [Text], start: Str, trail: Trail) -> Text {
  var y = middle_of(lanes, start)
  var line: Text = "M0 {y}"
  for i, name in trail.states {
    (x, next_y) = (i * 100, middle_of(lanes, name))
    line.add(" C{x + 55} {y} {x + 45} {next_y} {x + 100} {next_y}")
    y = next_y
  }

  if trail.ending is :stopped(_) { line.add(" h50") }
  line
}

// `earlier` is the path before a change, which is drawn dashed behind the other. The expected
// ending is blank while a case is being written.
pub view PathChart(script: Script, trail: Trail, earlier: Trail? = none) {
  live lanes = lanes_for(script, [trail, earlier else trail])
  live columns = script.events.size
  live height = @lanes.size * lane_height
  live events_followed = max(trail.states.size, earlier?.states.size else 0)

  <div class="chart" role="img" aria-label={in_words(script, trail)} tabindex="0">
    <div class="lanes">
      for name in @lanes { <div><StateChip name={name}/></div> }
    </div>
    <div class="plot" style.min-width="{@columns * 6}em">
      <div class="events">
        for i, name in script.events key i {
          <span class.unreached={i > @events_followed}>{name}</span>
        }
      </div>
      <div class="lines" style.height="{@height}px">
        <svg viewBox="0 0 {@columns * 100} {@height}" preserveAspectRatio="none">
          for i in 0..=@columns { <path class="grid-line" d="M{i * 100} 0 v{@height}"/> }
          if earlier is some(old_trail) {
            <path class="earlier" d={line_of(@lanes, script.start, old_trail)}/>
          }
          <path class="current" d={line_of(@lanes, script.start, trail)}/>
        </svg>
        if not script.expected.is_empty() {
          <span class="target" style.left="100%" style.top="{middle_of(@lanes, script.expected)}px">
            <small>"Expected"</small>
          </span>
        }
        if earlier is some(old_trail) {
          <div class="earlier"><Dots lanes={@lanes} script={script} trail={old_trail}/></div>
        }
        <div class="current"><Dots lanes={@lanes} script={script} trail={trail}/></div>
      </div>
    </div>
  </div>
}

// These aren't in the SVG, where they'd be stretched along with the columns.
view Dots(lanes: [Text], script: Script, trail: Trail) {
  live column_width = 100.0 / F64(script.events.size)

  for i, name in [script.start] + trail.states key i {
    <span
      class="dot color-{color_of(name).name}"
      style.left="{F64(i) * @column_width}%"
      style.top="{middle_of(lanes, name)}px"
    ></span>
  }
  if trail.ending is :stopped(gap) {
    <span
      class="stop"
      style.left="{(F64(trail.states.size) + 0.5) * @column_width}%"
      style.top="{middle_of(lanes, gap.state)}px"
    >
      "No rule"
    </span>
  }
}

fn in_words(script: Script, trail: Trail) -> Text {
  route = ([script.start] + trail.states).join(" → ")
  if trail.ending is :stopped(gap) { "{route}, then no rule for {gap.event}" } else { route }
}
