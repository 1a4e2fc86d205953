// What the commands say, in words. The storyboard's captions use the same ones.
import ./game { Move }
import ./growing { Scale }
import ./notation { vent_name, write_move }
import ./story { Bead, Story }
import ./text_map

// A story, and what its teller should say about it.
pub data Telling { seed: u64, scale: Scale, par_days: Int, tale: Story, traced: Bead }

pub fn Telling.heading(self) -> Text {
  "Mound {@seed}, {@scale.name}. Par is {@par_days.with_noun("day", "days")}."
}

pub fn Telling.verdict(self) -> Text {
  if not @tale.is_won() {
    time = if @tale.latest().position.phase is :day { "dawn" } else { "dusk" }
    return "It's {time}, and the mound isn't won yet."
  }

  days = @tale.turns.size / 2
  score = if days == @par_days { "at par" } else { "{(days - @par_days).with_commas()} over par" }
  "The queen breathes easy after {days.with_noun("day", "days")}, {score}."
}

pub fn Telling.traced_name(self) -> Text {
  @tale.name_of(@traced) else panic("only a named bead is traced")
}

pub fn Telling.detour(self) -> Text {
  detour = @tale.detour(@traced)
  if detour.steps == 0 { return "{@traced_name()} hasn't stirred." }
  reward = if detour.needed == 0 { "back where it began" } else { "{detour.needed} from its start" }
  "{@traced_name()} took {detour.steps.with_noun("step", "steps")} to end up {reward}."
}

pub fn describe_move(move: Move) -> Text {
  match move {
    :wait => "the termites rest"
    :carry(from, to) => "a plug is lugged from {vent_name(from)} to {vent_name(to)}"
  }
}

pub fn Telling.text(self) -> Text {
  breath = @tale.mound.breath.with_noun("pocket", "pockets")
  var paragraphs: List<Text> = [
    """
      {@heading()}
      The air moves {breath} clockwise by day, and as far back by night.
      Have the queen's beads fresh and the garden's damp at a dawn.
      """,
  ]

  turns = @tale.turns
  if not turns.is_empty() {
    paragraphs.push(
      turns.map(turn => "{turn.title().pad_end(9)} {describe_move(turn.move)}").join("\n")
    )
  }

  paragraphs.push(text_map.draw(@tale))
  paragraphs.push(text_map.key)
  if not turns.is_empty() {
    moves = turns.map(turn => write_move(turn.move)).join(" ")
    paragraphs.push("{@verdict()}\n{@detour()}\nMoves: {moves}")
  }

  paragraphs.join("\n\n")
}
