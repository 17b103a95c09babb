// Draws a layout as SVG. The colors are in style.html.
import markup
import ./building { Building, Kind }
import ./layout { Layout, Line, Spot, Symbol, box_height, name_size, text_width, valve_radius }
import ./risers

const style: Html = embed "style.html"

const margin = 24
const title_size = 22
const floor_name_size = 13
const hop_radius = 6
const legend_height = 64

pub fn building_picture(building: Building, plan: Layout) -> Text {
  gutter =
    36 + (building.floors.map(floor => text_width(floor.title(), floor_name_size)).max() else 0)
  (legend, legend_width) = draw_legend()
  width = max(max(gutter + plan.width + 12, legend_width), text_width(building.name, title_size))
  top = margin + title_size + 16
  bottom = top + plan.bands[0].bottom
  (page_width, page_height) = (width + 2 * margin, bottom + legend_height)
  page: Html = """
    <svg xmlns="http://www.w3.org/2000/svg" width="{page_width}" height="{page_height}" viewBox="0 0 {page_width} {page_height}">
    <title>{building.name}</title>
    {style}<rect class="paper" width="{page_width}" height="{page_height}"/>
    <text class="title" x="{margin}" y="{margin + title_size - 4}" font-size="{title_size}">{building.name}</text>
    <g transform="translate({margin} {top})">
    {draw_floors(building, plan, width)}<g id="pipework" transform="translate({gutter} 0)">
    {draw_pipework(building, plan)}</g>
    </g>
    <g id="legend" transform="translate({margin} {bottom + legend_height / 2})">
    {legend}</g>
    </svg>

    """
  page.xml()
}

fn draw_floors(building: Building, plan: Layout, width: Int) -> List<Html> {
  var shapes = List<Html>()
  for level, band in plan.bands {
    shade: Str = if level % 2 == 1 { "floor odd" } else { "floor" }
    shapes.push("""
      <g class="{shade}"><rect y="{band.top}" width="{width}" height="{band.bottom - band.top}"/><text x="12" y="{(band.top + band.bottom) / 2 + 8}" font-size="{floor_name_size}">{building.floors[level].title()}</text></g>

      """)
  }

  for band in plan.bands {
    shapes.push(
      "<rect class='slab' y='{band.top}' width='{width}' height='{band.bottom - band.top}'/>\n"
    )
  }

  shapes
}

fn draw_pipework(building: Building, plan: Layout) -> List<Html> {
  var shapes = List<Html>()
  for line in plan.lines { shapes.push(draw_line(line)) }
  for tee in plan.tees { shapes.push(draw_dot(tee.at)) }
  for index, at in plan.riser_labels { shapes.push(draw_riser_label(risers.label(index), at)) }
  for id, part in building.parts {
    shapes.push(draw_part(part.kind, part.name, plan.symbols[id]))
  }

  shapes
}

fn draw_line(line: Line) -> Html {
  var path = "M{line.from.x} {line.from.y}"
  for x in line.hops {
    path.add("H{x - hop_radius}a{hop_radius} {hop_radius} 0 0 1 {2 * hop_radius} 0")
  }

  path.add("L{line.to.x} {line.to.y}")
  "<path class='pipe' d='{path}'/>\n"
}

fn draw_dot(at: Spot) -> Html { "<circle class='dot' cx='{at.x}' cy='{at.y}' r='4'/>" }

fn draw_riser_label(label: Str, at: Spot) -> Html {
  width = layout.riser_label_width
  box: Html = "<rect x='{at.x - width / 2}' y='{at.y - 8}' width='{width}' height='16' rx='8'/>"
  "<g class='riser'>{box}{centered(label, at.x, at.y + 3, 9)}</g>\n"
}

// Each part is a group that's moved to its place, with the symbol's middle at 0, 0.
fn draw_part(kind: Kind, name: Str, symbol: Symbol) -> Html {
  shape = match kind {
    :supply => draw_box(name, box_height / 2)
    :apartment => draw_box(name, 2)
    :junction =>
      Html.join([draw_dot(Spot { x: 0, y: 0 }), starting(name, 6, -6, layout.junction_name_size)])
    :valve => draw_valve(name, "", symbol.is_on_riser)
    :stuck_valve => draw_valve(name, "stuck", symbol.is_on_riser)
  }

  "<g class='{kind.name}' transform='translate({symbol.at.x} {symbol.at.y})'>{shape}</g>\n"
}

fn draw_box(name: Str, corner: Int) -> Html {
  width = layout.box_width(name)
  box: Html = "<rect x='{-width / 2}' y='{-box_height / 2}' width='{width}' height='{box_height}' rx='{corner}'/>"
  "{box}{centered(name, 0, 4, name_size)}"
}

fn draw_valve(name: Str, remark: Str, is_upright: Bool) -> Html {
  (along, across) = (valve_radius, 7)
  if is_upright {
    bow_tie: Html = "<path d='M{-across} {-along}H{across}L{-across} {along}H{across}Z'/>"
    return "{bow_tie}{starting(name, 19, 4, name_size)}{starting(remark, 19, 15, 9)}"
  }

  bow_tie: Html = "<path d='M{-along} {-across}V{across}L{along} {-across}V{across}Z'/>"
  "{bow_tie}{centered(name, 0, -17, name_size)}{centered(remark, 0, 24, 9)}"
}

fn centered(text: Str, x: Int, y: Int, size: Int) -> Html {
  if text.is_empty() { return "" }
  "<text class='middle' x='{x}' y='{y}' font-size='{size}'>{text}</text>"
}

fn starting(text: Str, x: Int, y: Int, size: Int) -> Html {
  if text.is_empty() { return "" }
  "<text x='{x}' y='{y}' font-size='{size}'>{text}</text>"
}

// Returns the legend and its width.
fn draw_legend() -> (List<Html>, Int) {
  var shapes = List<Html>(), x = 0
  for (sample, meaning) in legend_entries() {
    shapes.push(
      "<g transform='translate({x + 22} 0)'>{sample}{starting(meaning, 30, 4, name_size)}</g>\n"
    )
    x += 76 + text_width(meaning, name_size)
  }

  (shapes, x)
}

fn legend_entries() -> List<(Html, Text)> {
  middle = Symbol { at: Spot { x: 0, y: 0 }, is_on_riser: false }
  level = Line { from: Spot { x: -20, y: 0 }, to: Spot { x: 20, y: 0 }, owner: :part(0) }
  upright = draw_line(Line { ..level, from: Spot { x: 0, y: -14 }, to: Spot { x: 0, y: 12 } })
  [
    (draw_part(:supply, "", middle), "supply"),
    (draw_part(:apartment, "", middle), "apartment"),
    (draw_part(:valve, "", middle), "valve"),
    (Html.join([draw_line(level), upright, draw_dot(middle.at)]), "joined"),
    (Html.join([draw_line(Line { ..level, hops: [0] }), upright]), "not joined"),
  ]
}
