// Draws a layout as SVG. The colors are in style.html.
import markup
import unicode/wrapping
import ./building { Building, Kind }
import ./drawing/layout {
  Layout, Line, Spot, Symbol, box_height, name_size, text_width, valve_radius,
}
import ./drawing/risers
import ./highlight { Flow, Highlight }
import ./notice { Notice }

const style: Html = embed "style.html"

const origin = Spot { x: 0, y: 0 }
const margin = 24
const title_size = 22
const floor_name_size = 13
const notice_size = 14
const notice_row_height = 21
const notice_padding = 16
const hop_radius = 6
const legend_height = 64

// The whole building, with the notice above it if there is one.
pub fn picture(building: Building, plan: Layout, highlight: Highlight, notice: Notice?) -> Text {
  floor_names = building.floors.map(floor => text_width(floor.title(), floor_name_size))
  gutter = 36 + (floor_names.max() else 0)
  (legend, legend_width) = draw_legend(highlight)
  var width =
    max(gutter + plan.width + 12, max(legend_width, text_width(building.title(), title_size)))
  var top = margin + title_size + 16, title = building.title(), panel: Html = ""
  if notice is some(words) {
    rows = notice_rows(words, width - 2 * notice_padding)
    for row in rows {
      width = max(width, text_width(row.text, notice_size) + 2 * notice_padding)
    }

    height = rows.size * notice_row_height + 2 * notice_padding
    panel = draw_notice(rows, top, width, height)
    top += height + 16
    title.add(": {words.title}")
  }

  bottom = top + plan.bands[0].bottom
  (page_width, page_height) = (width + 2 * margin, bottom + legend_height)
  page: Html = """
    <svg xmlns="http://www.w3.org/2000/svg" width="{page_width}" height="{page_height}" viewBox="0 0 {page_width} {page_height}">
    <title>{title}</title>
    {style}<rect class="paper" width="{page_width}" height="{page_height}"/>
    <text class="title" x="{margin}" y="{margin + title_size - 4}" font-size="{title_size}">{building.title()}</text>
    {panel}<g transform="translate({margin} {top})">
    {draw_floors(building, plan, width)}<g id="pipework" transform="translate({gutter} 0)">
    {draw_pipework(building, plan, highlight)}</g>
    </g>
    <g id="legend" transform="translate({margin} {bottom + legend_height / 2})">
    {legend}</g>
    </svg>

    """
  page.xml()
}

data NoticeRow { text: Text, is_title: Bool }

fn notice_rows(notice: Notice, width: Int) -> List<NoticeRow> {
  var rows = List<NoticeRow>()
  for index, line in [notice.title] + notice.lines {
    for text in wrapping.at_spaces(line, F64(width), word => F64(text_width(word, notice_size))) {
      rows.push(NoticeRow { text, is_title: index == 0 })
    }
  }

  rows
}

fn draw_notice(rows: [NoticeRow], top: Int, width: Int, height: Int) -> Html {
  var shapes: List<Html> = ["<rect width='{width}' height='{height}' rx='4'/>\n"]
  for index, row in rows {
    y = notice_padding + index * notice_row_height + 15
    role: Str = if row.is_title { "title" } else { "line" }
    shapes.push(
      "<text class='{role}' x='{notice_padding}' y='{y}' font-size='{notice_size}'>{row.text}</text>\n"
    )
  }

  "<g id='notice' transform='translate({margin} {top})'>{shapes}</g>\n"
}

fn draw_floors(building: Building, plan: Layout, width: Int) -> List<Html> {
  var shapes = List<Html>()
  for level, band in plan.bands {
    shade: Str = if level % 2 == 1 { "floor odd" } else { "floor" }
    shapes.push("""
      <g class="{shade}"><rect y="{band.top}" width="{width}" height="{band.bottom - band.top}"/><text x="12" y="{(band.top + band.bottom) / 2 + 8}" font-size="{floor_name_size}">{building.floors[level].title()}</text></g>

      """)
  }

  for band in plan.bands {
    shapes.push(
      "<rect class='slab' y='{band.top}' width='{width}' height='{band.bottom - band.top}'/>\n"
    )
  }

  shapes
}

// The shapes are joined as they come. A list of them all takes much more memory for each picture.
fn draw_pipework(building: Building, plan: Layout, highlight: Highlight) -> Html {
  var shapes: Html = ""
  for line in plan.lines { shapes.add(draw_line(line, highlight.flow_in(line.owner))) }
  for tee in plan.tees { shapes.add(draw_dot(tee.at, highlight.flow_in(tee.owner))) }
  for index, riser in plan.risers {
    shapes.add(draw_riser_label(risers.label(index), riser.label))
  }

  for id, part in building.parts {
    is_chosen = highlight.feeds.has(id) or highlight.valves.has(id) or highlight.to_free.has(id)
    shapes.add(draw_part(part.kind, part.title(), plan.symbols[id], highlight.flows[id], is_chosen))
  }

  shapes
}

fn draw_line(line: Line, flow: Flow) -> Html {
  var path = "M{line.from.x} {line.from.y}"
  for x in line.hops {
    path.add("H{x - hop_radius}a{hop_radius} {hop_radius} 0 0 1 {2 * hop_radius} 0")
  }

  path.add("L{line.to.x} {line.to.y}")
  "<path class='pipe {flow.name}' d='{path}'/>\n"
}

fn draw_dot(at: Spot, flow: Flow) -> Html {
  "<circle class='dot {flow.name}' cx='{at.x}' cy='{at.y}' r='4'/>"
}

fn draw_riser_label(label: Str, at: Spot) -> Html {
  width = layout.riser_label_width
  box: Html = "<rect x='{at.x - width / 2}' y='{at.y - 8}' width='{width}' height='16' rx='8'/>"
  "<g class='riser'>{box}{centered(label, at.x, at.y + 3, 9)}</g>\n"
}

// Each part is a group that's moved to its place, with the symbol's middle at 0, 0. The chosen ones
// are the feeds that are being shut off, the working valves to close, and the stuck ones to free.
fn draw_part(kind: Kind, name: Str, symbol: Symbol, flow: Flow, is_chosen: Bool) -> Html {
  shape: Html = match kind {
    :supply => draw_box(name, box_height / 2)
    :apartment => draw_box(name, 2)
    :junction => "{draw_dot(origin, flow)}{starting(name, 6, -6, layout.junction_name_size)}"
    :valve if is_chosen => "<circle r='14'/>{draw_valve(name, "CLOSE", symbol.is_on_riser)}"
    :valve => draw_valve(name, "", symbol.is_on_riser)
    :stuck_valve if is_chosen => "<circle r='14'/>{draw_valve(name, "FREE", symbol.is_on_riser)}"
    :stuck_valve => draw_valve(name, "stuck", symbol.is_on_riser)
  }

  // A valve to free is still open, so it keeps the state of its water.
  state: Str = if is_chosen and kind is not :stuck_valve { "chosen" } else { flow.name }
  "<g class='{kind.name} {state}' transform='translate({symbol.at.x} {symbol.at.y})'>{shape}</g>\n"
}

fn draw_box(name: Str, corner: Int) -> Html {
  width = layout.box_width(name)
  box: Html = "<rect x='{-width / 2}' y='{-box_height / 2}' width='{width}' height='{box_height}' rx='{corner}'/>"
  "{box}{centered(name, 0, 4, name_size)}"
}

fn draw_valve(name: Str, remark: Str, is_upright: Bool) -> Html {
  (along, across) = (valve_radius, 7)
  if is_upright {
    bow_tie: Html = "<path d='M{-across} {-along}H{across}L{-across} {along}H{across}Z'/>"
    return "{bow_tie}{starting(name, 19, 4, name_size)}{starting(remark, 19, 15, 9)}"
  }

  bow_tie: Html = "<path d='M{-along} {-across}V{across}L{along} {-across}V{across}Z'/>"
  "{bow_tie}{centered(name, 0, -17, name_size)}{centered(remark, 0, 24, 9)}"
}

fn centered(text: Str, x: Int, y: Int, size: Int) -> Html {
  if text.is_empty() { return "" }
  "<text class='middle' x='{x}' y='{y}' font-size='{size}'>{text}</text>"
}

fn starting(text: Str, x: Int, y: Int, size: Int) -> Html {
  if text.is_empty() { return "" }
  "<text x='{x}' y='{y}' font-size='{size}'>{text}</text>"
}

// Returns the legend and its width.
fn draw_legend(highlight: Highlight) -> (List<Html>, Int) {
  var shapes = List<Html>(), x = 0
  for (sample, meaning) in legend_entries(highlight) {
    shapes.push(
      "<g transform='translate({x + 22} 0)'>{sample}{starting(meaning, 30, 4, name_size)}</g>\n"
    )
    x += 76 + text_width(meaning, name_size)
  }

  (shapes, x)
}

// The symbols, and the colors that this picture has.
fn legend_entries(highlight: Highlight) -> List<(Html, Text)> {
  middle = Symbol { at: origin, is_on_riser: false }
  level = Line { from: Spot { x: -20, y: 0 }, to: Spot { x: 20, y: 0 }, owner: :part(0) }
  upright = draw_line(Line { ..level, from: Spot { x: 0, y: -14 }, to: Spot { x: 0, y: 12 } }, :wet)
  var entries: List<(Html, Text)> = [
    (draw_part(:supply, "", middle, :wet, false), "supply"),
    (draw_part(:apartment, "", middle, :wet, false), "apartment"),
    (draw_part(:valve, "", middle, :wet, false), "valve"),
    (Html.join([draw_line(level, :wet), upright, draw_dot(origin, :wet)]), "joined"),
    (Html.join([draw_line(Line { ..level, hops: [0] }, :wet), upright]), "not joined"),
  ]
  for flow in Flow.all {
    if meaning_of(flow) is some(meaning) and highlight.flows.has(flow) {
      entries.push((draw_line(level, flow), meaning))
    }
  }

  entries
}

table meaning_of(flow: Flow) -> Str? {
  :wet        => none
  :dry        => "loses water"
  :unvalved   => "no working valve"
  :unsupplied => "no recorded supply"
}
