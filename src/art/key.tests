import ../plain
import ./boards { Board, aimless, each_board, played, solved }
import ./reading { far_corner }

// What each entry is about, which comes before its colon.
fn subjects(board: Board) -> List<Text> {
  board.key.map(entry => "{entry.labels().last_items(1)[0].words().cut(':').0}")
}

test "a one-panel sheet, and one whose bead never stirs, have short keys" {
  expect subjects(played(7, :small)) == ["Orange", "Pink ring"]
  expect subjects(played(5, :medium, "wait")) == ["Orange", "Pink ring", "Hoop"]
  expect subjects(played(7, :small, "wait"))
    == ["Orange", "Pink ring", "Pink line", "Hoop", "Gold arrow", "Pin"]
}

test "the key has just the marks that the game calls for" {
  set_time_limit(120s)
  var board = each_board()
  if each(false, true) { board = board.hinted(each(2, 3)) }
  (tale, nudge) = (board.telling.tale, board.telling.advice?.nudge)
  var has_moved = [false, false]
  for index, leg in plain.legs(tale, board.telling.traced_name()) {
    if leg.size > 1 { has_moved[index % 2] = true }
  }

  wanted: List<(Text, Bool)> = [
    ("Orange", true),
    ("Pink ring", true),
    ("Pink line", has_moved.has(true)),
    ("Hoop", not tale.turns.is_empty()),
    ("Gold arrow", has_moved[0]),
    ("Blue arrow", has_moved[1]),
    ("Pin", has_moved.has(true)),
    ("Red dots", tale.turns.any(turn => turn.move is not :wait) or nudge is some(:carry(_, _))),
    ("Termites round a plug", nudge is some(:lift(_)) | some(:carry(_, _))),
    ("White patch", nudge is some(:carry(_, _))),
  ]
  expect subjects(board) == wanted.filter(it => it.1).map(it => it.0)
}

test "the key explains a tether, on a sheet that has one" {
  expect subjects(solved(490, :medium, breath: 2)).has("White line")
}

test "each entry shows its own mark, and no other" {
  mark = each(Mark.all)
  expect marks_in(entry(mark, 0, 0)) == [mark]
}

test "the key fits between the heading and the panels, on a sheet of any width" {
  board = aimless(7, :small, each(0, 1, 2, 3, 8)).hinted(3)
  corners = board.key.map(entry => entry.elements[0].point())
  for at, corner in corners {
    expect corner.x >= 0.0 and corner.x + 560.0 <= far_corner(board.heading).x
    expect board.heading.labels().all(label => label.point().y + label.reach().y < corner.y)
    expect corner.y + 52.0 < board.panels[0].elements[0].point().y
    expect corners[..at].all(other => other.x + 560.0 <= corner.x or other.y + 52.0 <= corner.y)

    // These words begin at their point, and aren't centred on it.
    expect board.key[at].labels().all(label => label.point().x + 2.0 * label.reach().x < 560.0)
  }
}
