// Lays the pictures out as an SVG file, with a caption under each.
import markup
import random
import ../report { Telling, describe_cost, describe_move }
import ./clay { Point, fitted_label }
import ./cutaway
import ./key
import ./model { Plan }
import ./palette

const gutter = 28
const header_height = 150
const caption_height = 72
const panel_height = clay.height + caption_height

data Panel { picture: Html, title: Text, caption: Text }

fn panels(telling: Telling, plan: Plan) -> List<Panel> {
  (tale, traced) = (telling.tale, telling.traced)
  var all = List<Panel>()
  for index, turn in tale.turns {
    var picture = cutaway.of_turn(tale, plan, traced, index)
    if telling.advice is some(advice) and advice.cost_of(index) > 0 {
      picture = "{picture}{cutaway.tag(describe_cost(advice.cost_of(index)), turn.phase)}"
    }

    all.push(Panel { picture, title: turn.title(), caption: describe_move(turn.move) })
  }

  title = if tale.turns.is_empty() {
    "The first dawn"
  } else if tale.is_won() {
    "Won!"
  } else {
    "So far"
  }

  all.push(Panel {
    picture: cutaway.of_ending(tale, plan, traced, telling.advice?.nudge),
    title,
    caption: if telling.advice is some(advice) {
      telling.outlook(advice)
    } else {
      telling.verdict()
    },
  })

  if not tale.turns.is_empty() {
    all.push(Panel {
      picture: cutaway.of_detour(telling, plan),
      title: "{telling.traced_name()}'s detour",
      caption: telling.detour(),
    })
  }

  all
}

// Chooses the width that leaves the fewest gaps in the last row. With more than five columns, a
// panel would be under 350 pixels wide in a window of 1920.
fn columns_for(count: Int) -> Int {
  if count <= 4 { return count }
  [4, 5, 3].min_by(columns => count.round_up(columns) - count) else panic("there are three widths")
}

// A line of text across the middle of a sheet or a panel that's this wide.
fn line(text: Str, width: Int, y: Int, size: Int, colour: Str) -> Html {
  middle = Point { x: F64(width) / 2.0, y: F64(y) }
  fitted_label(text, middle, size, colour, room: width - gutter)
}

fn frame(panel: Panel, x: Int, y: Int) -> Html {
  """
    <g class="panel" transform="translate({x} {y})">
    <rect width="{clay.width}" height="{panel_height}" rx="{clay.corner_radius}" fill="{palette.cream}"/>
    <g clip-path="url(#frame)">{panel.picture}</g>
    {line(panel.title, clay.width, clay.height + 22, 25, "#a3401b")}
    {line(panel.caption, clay.width, clay.height + 50, 17, "#4a2c1c")}
    </g>

    """
}

fn header(telling: Telling, width: Int) -> Html {
  Html.join([
    line("The Mound Breathes Back", width, 46, 38, "#f6b25e"),
    line(telling.heading(), width, 88, 21, palette.cream),
    line(aim(telling), width, 120, 16, "#e0c7a8"),
  ])
}

fn aim(telling: Telling) -> Text {
  "F to the queen, D to the garden, {telling.tale.mound.breath.with_noun("pocket")} at a breath."
}

pub fn draw(telling: Telling) -> Text {
  var rng = random.new(telling.seed)
  plan = Plan(edit rng, telling.tale.mound)
  all = panels(telling, plan)
  columns = columns_for(all.size)
  width = gutter + columns * (clay.width + gutter)
  used = all.flat_map(panel => key.marks_in(panel.picture))
  marks = key.Mark.all.filter(mark => used.has(mark))
  var entries = List<Html>()
  for at, mark in marks {
    x = gutter + at % columns * (clay.width + gutter)
    entries.push(key.entry(mark, x, header_height + at / columns * key.entry_height))
  }

  top = header_height + marks.size.ceil_div(columns) * key.entry_height + gutter / 2
  height = top + all.size.ceil_div(columns) * (panel_height + gutter)
  var frames = List<Html>()
  for at, panel in all {
    x = gutter + at % columns * (clay.width + gutter)
    frames.push(frame(panel, x, top + at / columns * (panel_height + gutter)))
  }

  // A browser shows it at its own size, or shrunk to the window's width, and scrolls down it.
  sheet: Html = """
    <svg xmlns="http://www.w3.org/2000/svg" viewBox="0 0 {width} {height}"
      width="{width}" height="{height}" style="max-width: 100%; height: auto; margin: 0 auto"
      font-family="'Arial Rounded MT Bold', Nunito, 'DejaVu Sans', sans-serif" font-weight="bold"
      text-anchor="middle" stroke-linecap="round" stroke-linejoin="round">
    <title>{telling.heading()}</title>
    <defs>
    {clay.materials}
    <clipPath id="frame"><rect width="{clay.width}" height="{clay.height}" rx="{clay.corner_radius}"/></clipPath>
    <g id="model">{model.sculpt(edit rng, telling.tale.mound, plan)}</g>
    </defs>
    <rect width="{width}" height="{height}" fill="#3a2720"/>
    {header(telling, width)}
    {entries}{frames}</svg>

    """
  sheet.xml()
}
