// Draws a family, with the filings that meet the search highlighted.
import browser
import locale
import time { Date }
import extra/zoomable { Zoom, Zoomable }
import ../portfolio
import ../rules/deadlines { Timing, lacks_deadline }
import ../rules/family { Family }
import ../rules/filing { Filing }
import ../rules/tree { Node, Tree }
import ./marks { Flag }

const card_width = 212
const card_height = 72
const column_gap = 52
const row_gap = 20
const margin = 24
const longest_number = 22

// The room for a tree on Letter or A4, either way up. At half size, its numbers have 5.25 points.
const paper_width = 660
const paper_height = 640

// A phone, held either way.
const small_screen = "(max-width: 50rem), (max-height: 30rem)"

// `lit` has the ids of the filings to highlight, and `timing` says which deadline a card shows.
pub view FamilyTree(family: Family, lit: List<Text>, timing: Timing = :whenever) {
  live layout = Tree(family)
  live width = left(@layout.columns()) - column_gap + margin
  live height = top(@layout.rows()) - row_gap + margin

  // A browser loses whatever of a picture doesn't fit on one sheet of paper, but a list runs on.
  live prints_as_list = @width > 2 * paper_width
    or @height > 2 * paper_height
    or @layout.nodes.any(node => node.number.written.size > longest_number)

  var zoom = Zoom.new()
  var opening_scale = 1.0
  var frame_height = 0

  // A whole tree is too small to read on a phone. So it starts at full size there, on its first
  // highlighted filing, and starts again if the phone is turned.
  fn fit(frame_width: F64) {
    is_cramped = 0.0 < frame_width < F64(@width) and Window.matches_media(small_screen)
    scale = if is_cramped { F64(@width) / frame_width } else { 1.0 }
    if scale == @opening_scale or Window.matches_media("print") { return }
    (@opening_scale, @zoom) = (scale, Zoom.new())
    if not is_cramped { return }

    // Some of the window is left over, to scroll the page by.
    @frame_height = min(@height + 2 * margin, Window.size().1 * 3 / 5)
    start = @layout.nodes.first_where(it => lit.has(it.number.id)) else @layout.nodes[0]
    @zoom = Zoom.new(
      scale: scale,
      x: centered(left(start.column) + card_width / 2, frame_width, @width),
      y: centered(top(start.row) + card_height / 2, F64(@frame_height), @height),
    )
  }

  fn watch(board: HTMLElement) {
    ResizeObserver(_ => fit(F64(board.client_width))).observe(board)
  }

  <Zoomable
    label="Family tree"
    class="sheet board"
    class.is-enlarged={@opening_scale > 1.0}
    class.screen-only={@prints_as_list}
    style.--frame-height="{@frame_height}px"
    zoom={edit @zoom}
    most={8.0 * @opening_scale}
    on.mount={watch(element)}
  >
    <svg
      viewBox="0 0 {@width} {@height}"
      style.--tallest="{@height * 11 / 10}px"
      style.--paper-height="{paper_height}px"
      role="img"
      aria-label="The links between the filings for {family.title()}"
    >
      for i, edge in @layout.edges key i {
        <path class="tie" d={route(@layout.nodes[edge.earlier], @layout.nodes[edge.later])}/>
      }
      for node in @layout.nodes key node.number.id {
        <g transform="translate({left(node.column)} {top(node.row)})">
          if node.filing is some(recorded) {
            <Card filing={recorded} timing={timing} is_lit={lit.has(node.number.id)}/>
          } else {
            <g class="node unrecorded">
              <rect width={card_width} height={card_height} rx="8"/>
              <text class="serial" x="14" y="32">
                {shortened(node.number.written, longest_number)}
              </text>
              <text x="14" y="50">"Not in the records"</text>
            </g>
          }
        </g>
      }
    </svg>
  </Zoomable>
  if @prints_as_list {
    <ul class="printed">
      for node in @layout.nodes key node.number.id {
        <PrintedCard node={node} timing={timing} is_lit={lit.has(node.number.id)}/>
      }
    </ul>
  }
}

// All that a card says, and its links.
view PrintedCard(node: Node, timing: Timing, is_lit: Bool) {
  <li class.lit={is_lit}>
    <span class="serial">{node.number.written}</span>
    if node.filing is some(filing) {
      (when, is_late) = date_line(filing, timing, portfolio.today)
      <span class="is-{filing.status.name}">
        <span class="standing">{filing.status.label}</span>
        if filing.kind != "" { " · {filing.kind}" }
      </span>
      <span class.late={is_late}>{when}</span>
      if lacks_deadline(filing) { <Flag>"Deadline missing"</Flag> }
      if not filing.earlier.is_empty() {
        <span>"Links to {filing.earlier.map(it => it.written).join("; ")}"</span>
      }
    } else {
      <span>"Not in the records"</span>
    }
  </li>
}

view Card(filing: Filing, timing: Timing, is_lit: Bool) {
  <g
    class="node is-{filing.status.name}"
    class.lit={is_lit}
    class.closed={not filing.status.is_live}
  >
    <rect width={card_width} height={card_height} rx="8"/>
    <path class="stripe" d="M0 12 V{card_height - 12}"/>
    <text class="serial" x="14" y="22">{shortened(filing.number.written, longest_number)}</text>
    <text x="14" y="41">
      <tspan class="standing">{filing.status.label}</tspan>
      if filing.kind != "" { " · {shortened(filing.kind, 20)}" }
    </text>
    (when, is_late) = date_line(filing, timing, portfolio.today)
    <text class="when" class.late={is_late} x="14" y="59">{when}</text>
    if lacks_deadline(filing) {
      <g class="flag" transform="translate({card_width - 112} {card_height - 8})">
        <rect width="104" height="16" rx="8"/>
        <text x="52" y="12">"Deadline missing"</text>
      </g>
    }
  </g>
}

// Also returns whether the date is an overdue deadline.
fn date_line(filing: Filing, timing: Timing, today: Date) -> (Text, Bool) {
  due = timing.first_due([filing], today) else return ("Filed {locale.date(filing.filed)}", false)
  is_late = due.date < today
  ("{if is_late { "Was due" } else { "Due" }} {locale.date(due.date)}", is_late)
}

// The part of the way along a tree to put in its frame's middle, without going past either end.
fn centered(point: Int, frame: F64, length: Int) -> F64 {
  whole = F64(length)
  if frame >= whole { 0.5 } else { F64(point).clamp(frame / 2.0, whole - frame / 2.0) / whole }
}

fn left(column: Int) -> Int { margin + column * (card_width + column_gap) }

fn top(row: Int) -> Int { margin + row * (card_height + row_gap) }

// A link that skips a column runs between two rows, so that it never seems to end at another card.
fn route(from: Node, to: Node) -> Text {
  (start_x, start_y) = (left(from.column) + card_width, top(from.row) + card_height / 2)
  (turn_x, end_y) = (left(to.column) - column_gap, top(to.row) + card_height / 2)
  if turn_x == start_x { return "M{start_x} {start_y} {bend(end_y - start_y)}" }
  lane = top(to.row) - row_gap / 2
  "M{start_x} {start_y} {bend(lane - start_y)} H{turn_x} {bend(end_y - lane)}"
}

// A curve across the gap between two columns.
fn bend(drop: Int) -> Text {
  "c{column_gap / 2} 0 {column_gap / 2} {drop} {column_gap} {drop}"
}

// Text in an SVG doesn't wrap, so it has to be cut to fit its card.
fn shortened(text: Str, most: Size) -> Text {
  if text.size <= most { text } else { "{text.first_bytes(most)}…" }
}
