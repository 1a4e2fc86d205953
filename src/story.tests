import random
import ./plain
import ./samples { aimless_game, dawn, each_mound, puzzle_of, wheel, wheel_mound }

fn two_days() -> Story {
  var story = Story(wheel_mound(), dawn("FooFoDo", "ef"))
  for move in [Move.wait, :carry(4, 1), :wait, :wait] { story.play(move) }
  story
}

test "beads are named in the order of their first pockets" {
  story = two_days()
  expect story.named_beads().filter_map(bead => story.name_of(bead)) == ["F1", "F2", "D1"]
  expect story.turns.map(turn => turn.title()) == ["Day 1", "Night 1", "Day 2", "Night 2"]
}

test "a bead is followed through each pocket, and rests while it's off the loop" {
  story = two_days()
  expect story.journey(Bead { home: 0 }) == [0, 1]
  expect story.journey(Bead { home: 3 }) == [3, 0, 3, 0]
  expect story.journey(Bead { home: 5 }) == [5, 2, 5, 2, 5]
  expect story.detour(Bead { home: 5 }) == Detour { steps: 4, needed: 0 }
  expect story.wanderer() == Bead { home: 5 }
}

test "a refused move leaves the story as it was" {
  var story = two_days()
  expect story.play(:carry(0, 2)) fails :nothing_to_lift
  expect story == two_days()
}

type WheelVent = Int where 0 <= it < 7

fn any_story(breath: air.Breath, carries: [(WheelVent, WheelVent)]) -> Story {
  var story = Story(game.Mound(wheel(), breath, queen: [5], garden: [4]), dawn("FooFoDo", "ef"))
  for (from, to) in carries {
    story.play(:carry(from, to)) catch _ { story.play(:wait) }
  }

  story
}

test "named beads go where the rules send them, and never through a plug" (
  breath: air.Breath,
  carries: List<(WheelVent, WheelVent)>,
) {
  story = any_story(breath, carries)
  for at, turn in story.turns {
    expect turn.after.beads.map(bead => story.air_of(bead)) == turn.after.position.beads
    var open = wheel().passages
    for vent, passage in wheel().vents {
      if not turn.after.position.is_plugged[vent] { open.push(passage) }
    }

    for pocket, bead in turn.after.beads {
      leg = story.leg(bead, at)
      expect story.at(at).beads[leg[0]] == bead and leg.last() == pocket
      expect leg.size == if turn.after.ring.pockets.has(pocket) { breath + 1 } else { 1 }
      for step in 1..leg.size {
        expect open.any(passage => passage.joins(leg[step - 1], leg[step]))
      }
    }
  }
}

// This is why a player can never be stuck in a mound that could be won at the start.
test "any carry can be taken back in three turns" (
  breath: air.Breath,
  carries: List<(WheelVent, WheelVent)>,
) {
  var story = any_story(breath, carries)
  before = copy story.latest()
  (from, to) = (each(0..7), each(0..7))
  story.play(:carry(from, to)) catch _ { return }
  for move in [Move.wait, :carry(to, from), :wait] { story.play(move) }
  expect story.latest() == before
}

// The fewest steps between two pockets, found by shortening guesses until none can be.
fn plain_distance(mound: Mound, from: Pocket, to: Pocket) -> Int {
  count = mound.tunnels.sites.size
  var steps = List.filled_by(count, pocket => if pocket == from { 0 } else { count })
  for _ in 0..count {
    for passage in mound.tunnels.passages + mound.tunnels.vents {
      steps[passage.one] = min(steps[passage.one], steps[passage.other] + 1)
      steps[passage.other] = min(steps[passage.other], steps[passage.one] + 1)
    }
  }

  steps[to]
}

test "on grown mounds, each bead's legs and detour are those of a plain replay" {
  (seed, scale, breath) = each_mound(small_seeds: 10, medium_seeds: 3)
  puzzle = puzzle_of(seed, scale, breath)
  for turns in [0, 3, 10] {
    story = aimless_game(puzzle, seed, turns)
    var wasted = Map<Bead, Int>()
    for bead in story.named_beads() {
      name = story.name_of(bead) else panic("a named bead has a name")
      legs = plain.legs(story, name)
      expect List.filled_by(turns, turn => story.leg(bead, turn)) == legs

      end = plain.scenes(story)[turns].pocket_of(name)
      (steps, needed) = (legs.sum(leg => leg.size - 1), plain_distance(story.mound, bead.home, end))
      expect story.detour(bead) == Detour { steps, needed }
      wasted[bead] = steps - needed
    }

    expect wasted.size == 2 * scale.pairs
    expect wasted.get(story.wanderer()) == wasted.values().max()
  }
}

// Games this short often tie. The beads are shuffled so that a damp one may come before a fresh
// one.
test "the wanderer has wasted the most steps, then taken the most, and then has the first name" {
  var rng = random.new(each(0..200)), start = dawn("FFDDooo", "ef")
  rng.shuffle(edit start.beads)
  var story = Story(game.Mound(wheel(), rng.between(1, 3), queen: [5], garden: [4]), start)
  for turns in 1..=4 {
    story.play(:carry(rng.below(7), rng.below(7))) catch _ { story.play(:wait) }
    scenes = plain.scenes(story)
    var best = "", most = (-1, -1)
    for name in ["F1", "F2", "D1", "D2"] {
      steps = plain.legs(story, name).sum(leg => leg.size - 1)
      needed = plain_distance(story.mound, scenes[0].pocket_of(name), scenes[turns].pocket_of(name))
      if (steps - needed, steps) > most { (best, most) = (name, (steps - needed, steps)) }
    }

    expect story.name_of(story.wanderer()) == best
  }
}
