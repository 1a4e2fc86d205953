// How moves are written: `wait`, or two vents' letters such as `a-c`.
import ./game { Move, Vent }

const letters = "abcdefghijklmnopqrstuvwxyz"

pub fn vent_name(vent: Vent) -> Str { letters[vent..vent + 1] }

pub fn write_move(move: Move) -> Text {
  match move {
    :wait => "wait"
    :carry(from, to) => "{vent_name(from)}-{vent_name(to)}"
  }
}

pub fn read_move(word: Str) -> Move? {
  if word == "wait" { return :wait }
  [from, '-', to] = word.bytes else return none
  :carry(try letters.bytes.find(from), try letters.bytes.find(to))
}

test "a move reads back as it was written" {
  move = each(Move.wait, :carry(each(0..26), each(0, 25)))
  expect read_move(write_move(move)) == move
}

test "other words aren't moves" {
  expect read_move(each("", "a", "a-", "ac", "a-c-e", "A-C", "1-2", "a c", "é-", "waits")) is none
}

expect read_move("a-c") == :carry(0, 2)
