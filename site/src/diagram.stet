// The parts of the network's diagram. Each screen says how its pipes, valves and places look, and
// what they do when they're pressed.
import extra/zoomable { Zoomable }
import ../../share/mains { Mains }
import ../../share/place { Place }
import ./courses { Course, courses_of }
import ./geometry
import ./geometry { place_height, place_width, tag_rise, tag_start, tag_width }

// A pipe is drawn empty if its valve is in `closed`, or if it leads to a place that's in `dry`.
pub view Diagram(
  mains: Mains,
  closed: [Text] = [],
  dry: Set<Int> = Set(),
  valve: view(Course),
  place: view(Place),
) {
  live frame = geometry.frame_round(mains.places.map(it => it.spot))
  live drawn = courses_of(mains)

  <Zoomable
    label="Network diagram"
    class="diagram"
    most={max(4.0, max(@frame.width, @frame.height) / 250.0)}
  >
    <svg viewBox="{@frame.left} {@frame.top} {@frame.width} {@frame.height}">
      for course in @drawn key course.pipe.valve {
        is_still = closed.has(course.pipe.valve) or dry.has(course.pipe.from)
        <polyline
          class="pipe"
          class.still={is_still}
          stroke-width={if is_still { 0.6 * course.width } else { course.width }}
          points={course.points.map(point => "{point.x},{point.y}").join(" ")}
        />
      }
      for shown in mains.places { place(shown) }
      for course in @drawn key course.pipe.valve { valve(course) }
    </svg>
  </Zoomable>
}

// SVG has no buttons, so this makes a part of the diagram act as one.
pub view Pressable(label: Str, is_on: Bool, children: view(), on.press, ...g) {
  <g
    role="button"
    tabindex="0"
    aria-label={label}
    aria-pressed={is_on}
    on.click={on.press()}
    on.keydown.enter.prevent={on.press()}
    on.keydown.space.prevent={on.press()}
    ...
  >
    children()
  </g>
}

pub table ValveState | label: Str              | class: Literal {
  open               | "Open valve"            | "open"
  shut               | "Closed by this job"    | "shut"
  shut_elsewhere     | "Closed by another job" | "shut-elsewhere"
}

pub view ValveMark(course: Course, state: ValveState = :open, ...g) {
  live tag = course.pipe.valve
  live room = course.mark()

  <g
    class="valve {state.class}"
    transform="translate({course.valve.x} {course.valve.y}) scale({course.scale})"
    ...
  >
    // This takes a click that falls between the valve and its tag.
    <path
      class="room"
      d="M{@room.left},{@room.top} h{@room.width} v{@room.height} h{-@room.width} Z"
    />
    <circle r="14"/>
    if course.is_upright {
      <path d="M-6,-8 L6,8 H-6 L6,-8 Z"/>
      <text x={tag_start} y="4" textLength={tag_width(@tag)} lengthAdjust="spacingAndGlyphs">
        {@tag}
      </text>
    } else {
      <path d="M-8,-6 L8,6 V-6 L-8,6 Z"/>
      <text
        y={-tag_rise}
        text-anchor="middle"
        textLength={tag_width(@tag)}
        lengthAdjust="spacingAndGlyphs"
      >
        {@tag}
      </text>
    }
  </g>
}

pub table Water | label: Str                   | class: Literal {
  flowing       | "Has water"                  | "flowing"
  cut_off       | "Cut off by this job"        | "cut-off"
  overlap       | "Cut off by an overlap"      | "overlap"
  dry_anyway    | "Dry because of another job" | "dry-anyway"
}

pub view PlaceBox(place: Place, water: Water = :flowing, ...g) {
  live centre = geometry.centre_of(place.spot)
  live details = place.details
  live name = shortened(@details.name, 17)
  live caption = shortened(
    if @details.kind is :street { @details.suburb } else { Text(@details.kind.label) },
    20,
  )

  <g
    class="place {@details.kind.name} {water.class}"
    transform="translate({@centre.x} {@centre.y})"
    ...
  >
    <rect
      x={-place_width / 2.0}
      y={-place_height / 2.0}
      width={place_width}
      height={place_height}
      rx={if @details.kind is :junction { 23 } else { 8 }}
    />
    <text
      class="name"
      y={if @caption.is_empty() { 5 } else { -2 }}
      textLength={squeezed_width(@name, 13.0)}
      lengthAdjust="spacingAndGlyphs"
    >
      {@name}
    </text>
    <text
      class="caption"
      y="14"
      textLength={squeezed_width(@caption, 11.0)}
      lengthAdjust="spacingAndGlyphs"
    >
      {@caption}
    </text>
  </g>
}

pub view Legend() {
  <ul class="legend">
    for state in ValveState.all[1..] key state {
      <li class="round {state.class}">{state.label}</li>
    }
    for water in Water.all[1..] key water { <li class={water.class}>{water.label}</li> }
  </ul>
}

fn shortened(text: Str, length: Size) -> Text {
  if text.char_count() <= length { text } else { "{text.first_bytes(length)}…" }
}

// Text that's likely to be wider than its place, as in capitals, is squeezed to keep it off the
// valves on either side.
fn squeezed_width(text: Str, font_size: F64) -> F64? {
  var width = 0.0
  for letter in text.chars { width += font_size * letter_width(letter) }
  if width > place_width { place_width - 8.0 } else { none }
}

// Roughly, as a share of the font's size.
table letter_width(letter: Char) -> F64 {
  'M' or 'W' or 'm' or 'w' => 0.95
  'A'..='Z'                => 0.72
  else                     => 0.55
}
