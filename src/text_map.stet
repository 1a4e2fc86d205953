// Draws the mound in ASCII, for playing at a terminal.
import ./air { Pocket }
import ./notation { vent_name }
import ./story { Story }
import ./tunnels { Passage }

pub const key = """
  F fresh   D damp   o stale   (queen)   \{garden}
  a vent   [a] plug   -- open loop   .. still air
  """

// A row of the grid is this many lines tall, and a column this many characters wide.
const cell = 4

const margin = 3

type Page { lines: List<List<u8>> = [] }

// Writes the text so that its middle is at x.
fn Page.write(edit self, x: Int, y: Int, text: Str) {
  left = x - (text.size - 1) / 2
  @lines.grow_to(y + 1, [])
  @lines[y].grow_to(left + text.size, ' ')
  for at, byte in text.bytes { @lines[y][left + at] = byte }
}

// The mound as it stands after the story's last turn.
pub fn draw(tale: Story) -> Text {
  var page = Page {}
  for passage in tale.mound.tunnels.passages { draw_passage(edit page, tale, passage) }
  for vent, passage in tale.mound.tunnels.vents {
    draw_passage(edit page, tale, passage)
    (from, to) = (place(tale, passage.one), place(tale, passage.other))
    name = vent_name(vent)
    label = if tale.latest().position.is_plugged[vent] { "[{name}]" } else { "{name}" }
    page.write((from.0 + to.0) / 2, (from.1 + to.1) / 2, label)
  }

  for pocket in 0..tale.mound.tunnels.sites.size {
    (x, y) = place(tale, pocket)
    page.write(x, y, pocket_label(tale, pocket))
  }

  page.lines.map(line => line.utf8_lossy()).join("\n")
}

fn place(tale: Story, pocket: Pocket) -> (Int, Int) {
  sites = tale.mound.tunnels.sites
  leftmost = sites.map(site => site.column).min() else panic("a mound has pockets")
  (margin + (sites[pocket].column - leftmost) * cell, sites[pocket].row * cell)
}

fn draw_passage(edit page: Page, tale: Story, passage: Passage) {
  (from, to) = (place(tale, passage.one), place(tale, passage.other))
  (dx, dy) = ((to.0 - from.0).sign(), (to.1 - from.1).sign())
  is_flowing = tale.latest().ring.runs_between(passage.one, passage.other)
  for step in 1..(to.0 - from.0).abs() {
    page.write(from.0 + step * dx, from.1 + step * dy, stroke(is_flowing, dx * dy))
  }
}

table stroke(is_flowing: Bool, slope: Int) -> Str {
  false | _ => "."
  true  | 0 => "-"
  true  | 1 => "\\"
  true  | _ => "/"
}

fn pocket_label(tale: Story, pocket: Pocket) -> Text {
  name = tale.name_of(tale.latest().beads[pocket]) else "o"
  if tale.mound.queen.has(pocket) { return "({name})" }
  if tale.mound.garden.has(pocket) { "\{{name}}" } else { name }
}
