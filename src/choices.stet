// The moves that are allowed, which depend only on where the plugs stand.
import ./game { Mound, Move, Position, Way, comes_before }

// A move, and the way that it leaves the plugs standing.
pub data Choice { move: Move, way: Way }

// These are all of the moves that are allowed, and no others, in order.
pub spec fn are_choices(mound: Mound, is_plugged: [Bool], choices: [Choice]) -> Bool {
  (every choice in choices { way_after(mound, is_plugged, choice.move) == choice.way })
    and (every move: Move {
      if way_after(mound, is_plugged, move) is some(way) { choices.has(Choice { move, way }) }
    })
    and (every late in 0..choices.size {
      every early in 0..late { comes_before(choices[early].move, choices[late].move) }
    })
}

pub fn choices_from(mound: Mound, is_plugged: [Bool]) -> List<Choice> {
  claim are_choices(mound, is_plugged, result)

  var choices = List<Choice>()
  moves = game.moves_from(is_plugged)
  for at, move in moves {
    invariant every choice in choices {
      way_after(mound, is_plugged, choice.move) == choice.way and moves[..at].has(choice.move)
    }

    invariant every earlier in moves[..at] {
      if way_after(mound, is_plugged, earlier) is some(way) {
        choices.has(Choice { move: earlier, way })
      }
    }

    invariant every late in 0..choices.size {
      every early in 0..late { comes_before(choices[early].move, choices[late].move) }
    }

    if way_after(mound, is_plugged, move) is some(way) { choices.push(Choice { move, way }) }
  }

  choices
}

// Returns none if the move isn't allowed.
pub fn way_after(mound: Mound, is_plugged: [Bool], move: Move) -> Way? {
  :carry(from, to) = move else return mound.way_of(is_plugged)
  if is_plugged.get(from) != true or is_plugged.get(to) != false { return none }
  var after = copy is_plugged
  after.swap(from, to)
  mound.way_of(after)
}

// The choices are the player's own, by `Mound.turn`.
pub proof fn choices_keep_the_rules(mound: Mound, before: Position, move: Move) {
  require mound.fits(before)
  claim if mound.turn(before, move) returns after {
    way_after(mound, before.is_plugged, move) is some(way) and mound.way_of(after.is_plugged) == way
  } else {
    way_after(mound, before.is_plugged, move) is none
  }
}

// A plug that's been carried can be carried back.
pub proof fn choices_can_be_undone(mound: Mound, before: Position, move: Move, back: [Choice]) {
  require mound.fits(before)
  claim if mound.turn(before, move) returns after and are_choices(mound, after.is_plugged, back) {
    if mound.way_of(before.is_plugged) is some(way) {
      any choice in back { choice.way == way }
    }
  }

  if mound.turn(before, move) returns after {
    if move is :carry(from, to) {
      prove way_after(mound, after.is_plugged, :carry(to, from)) == mound.way_of(before.is_plugged)
    }
  }
}
