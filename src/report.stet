// What the commands say, in words. The storyboard's captions use the same ones.
import ./game { Move }
import ./growing { Scale }
import ./hints { Advice, Nudge, Offer }
import ./notation { vent_name, write_move }
import ./story { Bead, Story }
import ./text_map

// A story, and what its teller should say about it.
pub data Telling {
  seed: u64,
  scale: Scale,
  par_days: Int,
  tale: Story,
  traced: Bead,
  advice: Advice? = none,  // only a hint has any
}

pub fn Telling.heading(self) -> Text {
  "Mound {@seed}, {@scale.name}. Par is {@par_days.with_noun("day", "days")}."
}

pub fn Telling.is_at_par(self) -> Bool { @tale.is_won() and @tale.turns.size == 2 * @par_days }

pub fn Telling.verdict(self) -> Text {
  if not @tale.is_won() {
    time = if @tale.latest().position.phase is :day { "dawn" } else { "dusk" }
    return "It's {time}, and the mound isn't won yet."
  }

  days = @tale.turns.size / 2
  score = if @is_at_par() { "at par" } else { "{(days - @par_days).with_commas()} over par" }
  "The queen breathes easy after {days.with_noun("day", "days")}, {score}."
}

fn Telling.name_of(self, bead: Bead) -> Text {
  @tale.name_of(bead) else panic("only a named bead is traced or listed")
}

pub fn Telling.traced_name(self) -> Text { @name_of(@traced) }

pub fn Telling.detour(self) -> Text {
  detour = @tale.detour(@traced)
  if detour.steps == 0 { return "{@traced_name()} hasn't stirred." }
  reward = if detour.needed == 0 { "back where it began" } else { "{detour.needed} from its start" }
  "{@traced_name()} took {detour.steps.with_noun("step", "steps")} to end up {reward}."
}

pub fn describe_move(move: Move) -> Text {
  match move {
    :wait => "the termites rest"
    :carry(from, to) => "a plug is lugged from {vent_name(from)} to {vent_name(to)}"
  }
}

// The first line of advice.
pub fn Telling.outlook(self, advice: Advice) -> Text {
  if advice.turns_left() == 0 { return "The mound is won." }
  turns = advice.turns_left().with_noun("more turn")
  over_par = advice.best_days() - @par_days
  if over_par == 0 { return "Par is still in reach, in {turns}." }
  "The best win left is {over_par.with_commas()} over par, in {turns}."
}

pub fn describe_cost(days: Int) -> Text { "cost {days.with_noun("day")}" }

fn Telling.standing(self, advice: Advice) -> Text {
  var lines: List<Text> = [@outlook(advice)]
  for index, turn in @tale.turns {
    cost = advice.cost_of(index)
    if cost > 0 {
      lines.push("{turn.title()}: {write_move(turn.move)} {describe_cost(cost)}.")
    }
  }

  lines.join("\n")
}

fn Telling.describe_offer(self, offer: Offer) -> Text {
  names = offer.stirs.map(stir => @name_of(stir.bead) + if stir.is_home { " (home)" } else { "" })
  stirred: Text = if names.is_empty() { "only stale air" } else { names.join(", ") }
  cost: Text = match offer.cost {
    none => ""
    some(0) => "best".pad_end(9)
    some(days) => "+{days.with_noun("day")}".pad_end(9)
  }

  "{write_move(offer.move).pad_end(6)}{cost}stirs {stirred}"
}

fn describe_nudge(nudge: Nudge) -> Text {
  match nudge {
    :rest => "Let the termites rest."
    :lift(from) => "Lift the plug at {vent_name(from)}."
    :carry(from, to) => "Carry the plug from {vent_name(from)} to {vent_name(to)}."
  }
}

pub fn Telling.text(self) -> Text {
  breath = @tale.mound.breath.with_noun("pocket", "pockets")
  var paragraphs: List<Text> = [
    """
      {@heading()}
      The air moves {breath} clockwise by day, and as far back by night.
      Have the queen's beads fresh and the garden's damp at a dawn.
      """,
  ]

  turns = @tale.turns
  if not turns.is_empty() {
    paragraphs.push(
      turns.map(turn => "{turn.title().pad_end(9)} {describe_move(turn.move)}").join("\n")
    )
  }

  paragraphs.push(text_map.draw(@tale))
  paragraphs.push(text_map.key)
  if not turns.is_empty() {
    moves = turns.map(turn => write_move(turn.move)).join(" ")
    paragraphs.push("{@verdict()}\n{@detour()}\nMoves: {moves}")
  }

  if @advice is some(advice) {
    paragraphs.push(@standing(advice))
    offers = advice.offers.map(offer => @describe_offer(offer)).join("\n")
    if not offers.is_empty() { paragraphs.push("You can play:\n{offers}") }
    if advice.nudge is some(nudge) { paragraphs.push(describe_nudge(nudge)) }
  }

  paragraphs.join("\n\n")
}
