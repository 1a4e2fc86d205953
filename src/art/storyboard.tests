import ../growing { Scale }
import ./boards { aimless, each_board, each_busy_board, played, solved }
import ./reading { Element, far_corner }

test "each panel's title, caption and sky say what happened in it" {
  board = each_board()
  (telling, turns) = (board.telling, board.telling.tale.turns)
  captions = board.panels.map(panel => panel.labels().last_items(2).map(label => label.words()))
  for index, turn in turns {
    is_day = index % 2 == 0
    deed = match turn.move {
      :wait => "the termites rest"
      :carry(from, to) =>
        "a plug is lugged from {"abcdefghi"[from..from + 1]} to {"abcdefghi"[to..to + 1]}"
    }

    expect captions[index] == ["{if is_day { "Day" } else { "Night" }} {index / 2 + 1}", deed]
    expect board.panels[index].figures("sun").size == Int(is_day)
    expect board.panels[index].figures("moon").size == Int(not is_day)
    expect board.panels[index].figures("sleeper").is_empty() == (turn.move is not :wait)
  }

  (mound, names) = (telling.tale.mound, board.scenes[turns.size].names)
  is_dawn = turns.size % 2 == 0
  is_won = is_dawn
    and mound.queen.all(pocket => names[pocket].starts_with("F"))
    and mound.garden.all(pocket => names[pocket].starts_with("D"))
  title = if turns.is_empty() { "The first dawn" } else if is_won { "Won!" } else { "So far" }
  expect captions[turns.size] == [title, telling.verdict()]
  expect telling.verdict().starts_with("The queen breathes easy") == is_won

  ending = board.panels[turns.size]
  expect ending.figures("heart").is_empty() == not is_won
  expect ending.figures("star").is_empty() == is_dawn
  if not turns.is_empty() {
    expect captions[turns.size + 1] == ["{telling.traced_name()}'s detour", telling.detour()]
  }
}

test "the panels are in reading order, with none hidden or off the sheet" {
  board = each_board()
  corners = board.panels.map(panel => panel.elements[0].point())
  sheet = far_corner(board.heading)
  expect corners.all(corner => corner.x + 560.0 <= sheet.x and corner.y + 712.0 <= sheet.y)
  for at in 1..corners.size {
    (before, after) = (corners[at - 1], corners[at])
    expect (after.y == before.y and after.x >= before.x + 560.0)
      or (after.y >= before.y + 712.0 and after.x == corners[0].x)
  }
}

test "the termites' footprints lead from the vent that loses its plug to the one that gets it" {
  board = each_board()
  vents = board.telling.tale.mound.tunnels.vents
  for index, turn in board.telling.tale.turns {
    trails = board.panels[index].lines_of("#c4231a")
    expect trails.size == Int(turn.move is not :wait)
    :carry(from, to) = turn.move else continue
    expect trails[0].starts_with("M{board.plan.middle(vents[from]).text()}C")
    expect trails[0].ends_with(" {board.plan.middle(vents[to]).text()}")

    // The crew is modelled facing right, and is mirrored when its vent lies to the left.
    elements = board.panels[index].elements
    at = elements.find_where(it => it.attribute("href") == "#crew") else panic("there's a crew")
    crew = elements[at - 1]
    expect crew.attribute("transform").ends_with("scale(-1 1)")
      == (board.plan.middle(vents[to]).x < crew.point().x)
  }
}

// Whether an element might hide some of an earlier label. A figure or a line might be anywhere.
fn may_cover(later: Element, words: Element) -> Bool {
  if later.source.starts_with("/") or later.source.starts_with("g ") { return false }
  is_label = later.source.starts_with("text ")
  if not is_label and not later.source.starts_with("circle ") { return true }

  across = (later.point().x - words.point().x).abs() - words.reach().x
  down = (later.point().y - words.point().y).abs() - words.reach().y
  if is_label { return across < later.reach().x and down < later.reach().y }
  max(across, 0.0).hypot(max(down, 0.0)) < later.number("r")
}

test "nothing is painted over any word, and no disc or bead over an arrowhead of the detour" {
  set_time_limit(120s)
  for panel in each_busy_board().panels {
    // The detour's panel dims the ending on purpose, so that's left out.
    veil = panel.elements.find_where(element => element.attribute("opacity") == ".55")
    shown = panel.elements[(veil else 0)..]
    for at, mark in shown {
      later = shown[at + 1..]
      if mark.source.starts_with("text ") {
        expect later.first_where(element => may_cover(element, mark)) is none
      } else if mark.attribute("href") == "#dart" {
        discs = later.filter(element => element.source.starts_with("circle "))
        expect discs.all(disc => disc.point().distance(mark.point()) > disc.number("r"))
        expect not later.any(element => element.attribute("href") == "#bead")
      }
    }
  }
}

// On night 4, the crew's way leads past F1.
test "a bead's name isn't hidden by the termites" {
  elements = solved(213, :medium).panels[7].elements
  crew = elements.find_where(it => it.attribute("href") == "#crew") else panic("a plug is carried")
  expect elements[crew..].any(element => element.words() == "F1")
}

test "every word fits the sheet, panel or pin that it's on, however long the seed or the game" {
  set_time_limit(120s)
  (seed, waits) = each((u64.max_value() / u64(10).pow(each(0..20)), 0), (u64(7), each(200, 2000)))
  scale = if waits == 0 { each(Scale.small, :medium) } else { :small }
  board = if waits == 0 {
    aimless(seed, scale, 0, each(false, true))
  } else {
    solved(seed, scale, "wait ".repeat(waits))
  }

  expect board.heading.labels().all(label => is_within(label, 0.0, far_corner(board.heading).x))
  for panel in board.panels {
    expect panel.labels().first_where(label => not is_within(label, 0.0, 560.0)) is none
    expect panel.pins().all(pin => pin.number.reach().x <= 11.0)
  }
}

fn is_within(label: Element, left: F64, right: F64) -> Bool {
  left <= label.point().x - label.reach().x and label.point().x + label.reach().x <= right
}

test "the heading fits the sheet, with the longest seed over a single panel" {
  board = aimless(u64.max_value(), :medium, 0)
  [_, heading, _] = board.heading.labels() else panic("the header has three lines")
  expect heading.words() == "Mound 18446744073709551615, medium. Par is 4 days."
  expect 2.0 * heading.reach().x <= 616.0
}

test "the model has the mound's own tunnels and rooms" {
  board = each_board()
  (mound, pockets) = (board.telling.tale.mound, board.plan.pockets)
  passages = mound.tunnels.passages + mound.tunnels.vents
  expect board.heading.lines_of("#63361e").sorted()
    == passages.map(it => board.path([it.one, it.other])).sorted()
  expect board.heading.discs_of("#b565bd") == mound.queen.map(pocket => pockets[pocket].text())
  expect board.heading.discs_of("#63b04f") == mound.garden.map(pocket => pockets[pocket].text())
  expect board.panels.all(panel => panel.figures("model").size == 1)
  distance = ["1 pocket", "2 pockets", "3 pockets"][mound.breath - 1]
  expect board.heading.labels().any(label => label.words().ends_with(", {distance} at a breath."))
  expect board.heading.labels().any(label => label.words() == board.telling.heading())
}

test "another breath changes nothing in the picture of the first dawn" {
  (seed, scale) = (u64(each(0..3)), each(Scale.all))
  own = aimless(seed, scale, 0)
  other = aimless(seed, scale, 0, false, each(1, 2, 3))
  expect other.panels == own.panels and other.key == own.key

  // Only the par and the breath are worded differently.
  [model, other_model] = [own, other].map(board => {
    board.heading.elements.filter(
      it => not it.words().contains("Par is ") and not it.words().contains("at a breath")
    )
  }) else panic("there are two")

  expect other_model == model
}

test "the queen lies under her own pockets, and the fungus grows round the garden's" {
  board = each_board()
  (mound, pockets) = (board.telling.tale.mound, board.plan.pockets)
  for panel in board.panels {
    [queen] = panel.figures("queen") else panic("there's one queen")
    expect mound.queen.all(pocket => pockets[pocket].distance(queen.point()) < 100.0)
    expect not panel.figures("mushroom").is_empty()
    for mushroom in panel.figures("mushroom") {
      expect mound.garden.any(pocket => pockets[pocket].distance(mushroom.point()) < 43.0)
    }
  }
}

test "the last row has as few gaps as it can" {
  expect [1, 4, 5, 6, 8, 10, 12, 14].map(columns_for) == [1, 4, 5, 3, 4, 5, 4, 5]
}

test "a hint's tags and caption say what its words do" {
  board = played(308, :medium, "a-c c-b f-c c-a b-c wait").hinted(each(1, 2, 3))
  tags = board.panels.map(panel => {
    panel.labels().map(label => label.words()).filter(words => words.starts_with("cost")).join(", ")
  })

  expect tags == ["", "", "cost 2 days", "", "cost 1 day", "", "", ""]
  expect board.panels[6].labels().last_items(2).map(label => label.words())
    == ["So far", "The best win left is 3 over par, in 8 more turns."]
}

test "just the costly moves are tagged, clear of every name, and a hint's words fit" {
  board = each_board().hinted(1)
  printed = board.telling.text()
  for index, panel in board.panels {
    is_costly =
      board.telling.tale.turns.get(index) is some(turn) and printed.contains("{turn.title()}: ")
    expect panel.figures("tag").size == Int(is_costly)
    expect panel.labels().all(label => is_within(label, 0.0, 560.0))
    for tag in panel.figures("tag") {
      words =
        panel.labels().first_where(it => it.words().starts_with("cost")) else panic("it's blank")
      expect is_within(words, tag.point().x - 68.0, tag.point().x + 76.0)
      expect panel.bead_names().all(name => name.gap_to(tag.point()) > 90.0)
    }
  }

  [.., caption] =
    board.panels[board.telling.tale.turns.size].labels() else panic("it has a caption")
  expect printed.contains("\n\n{caption.words()}") and caption.words() != board.telling.verdict()
}
