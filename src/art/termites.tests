import ./reading { Board, Picture, board_of, each_busy_board, solved }

// The left, top, right and bottom of each figure in materials.svg that has a termite in it.
table bounds(href: Str) -> (Int, Int, Int, Int)? {
  "#termite" => (-20, -22, 23, 1)
  "#sleeper" => (-20, -41, 33, 7)
  "#crew"    => (-39, -14, 37, 29)
  else       => none
}

// Closely spaced points all over the picture's termites, and the plug that they carry.
fn trodden(panel: Picture) -> List<Point> {
  var points = List<Point>()
  for at, element in panel.elements {
    (left, top, right, bottom) = bounds(element.attribute("href")) else continue
    for across in 0..=8 {
      for down in 0..=4 {
        point = element.applied_to(Point {
          x: F64(left + (right - left) * across / 8),
          y: F64(top + (bottom - top) * down / 4),
        })

        // A crew is placed by the group that it's in.
        is_crew = element.attribute("href") == "#crew"
        points.push(if is_crew { panel.elements[at - 1].applied_to(point) } else { point })
      }
    }
  }

  points
}

fn expect_names_untrodden(board: Board) {
  for panel in board.panels {
    points = trodden(panel)
    for name in panel.bead_names() { expect points.all(point => name.gap_to(point) > 0.0) }
  }
}

test "the crews of mound 213 keep off the names" {
  expect_names_untrodden(board_of(solved(213, :medium, [])))
}

test "no termite treads on a bead's name" {
  set_time_limit(120s)
  expect_names_untrodden(each_busy_board())
}
