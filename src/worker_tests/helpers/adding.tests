// Puts pieces in.
import system { FakeStdin }
import tasks
import /src/samples { piece_line }
import ./judging { forget_soak_and_climb }
import ./printed { output }
import ./rig { sleep, trio }
import ./trouble { let_heat_out }

with Stdin = FakeStdin.new("")

// Keeps the input open until this time, and then says that a piece has gone in.
pub fn ask_for_piece(at: Duration, kiln: Size = 0) {
  Stdin.after(at, "{piece_line(trio[kiln].name)}\n")
}

// A piece's line is sent at this time.
pub data Piece { at: Duration, kiln: Size = 0, door: Door? = none }

// The kiln, or just its air, loses so many degrees in ten seconds, which begin this long after a
// piece's line.
pub data Door { drop: Int, after: Duration = 0s - 10s, is_in_air: Bool = false }

// Runs `work` while these pieces go in. A load that takes one is judged from then on.
pub fn with_pieces(pieces: [Piece], work: concurrent fn(), may_be_refused: Bool = false) {
  for piece in pieces { ask_for_piece(piece.at, piece.kiln) }
  _ = tasks.all(
    work,
    () => tasks.each_index(pieces.size, at => judge_afresh_if_taken(pieces[at])),
    () => tasks.each_index(pieces.size, at => if pieces[at].door is some(door) {
      sleep(pieces[at].at + door.after)
      let_heat_out(door.drop, door.is_in_air, pieces[at].kiln)
    }),
  )

  expect may_be_refused or output().count(": piece added") == pieces.size
}

fn judge_afresh_if_taken(piece: Piece) {
  taken = "{trio[piece.kiln].name}: piece added"
  sleep(piece.at - 100ms)
  before = output().count(taken)
  sleep(200ms)
  if output().count(taken) > before { forget_soak_and_climb(piece.kiln) }
}
