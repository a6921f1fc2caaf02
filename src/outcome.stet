// What a position is worth, and how that follows from its moves.

// A ply is one move by one player. A table that fits in memory has no game near this limit.
pub type Plies = u16

// The result for the player whose turn it is, and how long the game lasts with best play.
pub type Outcome = win(Plies) | loss(Plies) | draw

pub fn Outcome.plies(self) -> Plies? {
  match self {
    :win(plies) | :loss(plies) => plies
    :draw => none
  }
}

// What a move is worth to the player who makes it, if it leaves the opponent with this outcome.
pub fn Outcome.one_ply_earlier(self) -> Outcome {
  match self {
    :win(plies) => :loss(plies + 1)
    :loss(plies) => :win(plies + 1)
    :draw => :draw
  }
}

// Puts quick wins first, then slow wins, draws, slow losses and quick losses.
fn Outcome.is_better_than(self, other: Outcome) -> Bool {
  match (self, other) {
    (:win(mine), :win(theirs)) => mine < theirs
    (:loss(mine), :loss(theirs)) => mine > theirs
    (:win(_), _) | (:draw, :loss(_)) => true
    else => false
  }
}

// `choice` is the best move's place in the list, or none if the game is over.
pub data Judgment { outcome: Outcome, choice: Size? }

// Judges a position, given the outcome that each of its moves leaves the opponent with. Of moves
// that are equally good, it chooses the first.
pub fn judge(replies: [Outcome]) -> Judgment {
  claim (result.outcome is :win(_)) == replies.any(reply => reply is :loss(_))
  claim (result.outcome is :loss(_)) == replies.all(reply => reply is :win(_))

  // The chosen move keeps the result, and brings the end of a decided game one ply nearer.
  claim match result.choice {
    none => replies.is_empty() and result.outcome == :loss(0)
    some(choice) => choice < replies.size and keeps(result.outcome, replies[choice])
  }

  // No move wins sooner, or holds out longer.
  claim every reply in replies {
    if result.outcome is :win(plies) and reply is :loss(rest) { plies <= rest + 1 }
  }

  claim every reply in replies {
    if result.outcome is :loss(plies) and reply is :win(rest) { plies >= rest + 1 }
  }

  if replies.is_empty() { return Judgment { outcome: :loss(0), choice: none } }

  // The best move is the one that's worst for the opponent.
  var best = 0
  for at, reply in replies {
    if replies[best].is_better_than(reply) { best = at }
  }

  Judgment { outcome: replies[best].one_ply_earlier(), choice: best }
}

pub spec fn keeps(outcome: Outcome, reply: Outcome) -> Bool {
  match outcome {
    :win(plies) => reply is :loss(rest) and plies == rest + 1
    :loss(plies) => reply is :win(rest) and plies == rest + 1
    :draw => reply is :draw
  }
}

test judge {
  []                                   => Judgment { outcome: :loss(0), choice: none }
  [:win(1), :loss(4), :draw, :loss(2)] => Judgment { outcome: :win(3), choice: 3 }
  [:win(1), :draw, :draw]              => Judgment { outcome: :draw, choice: 1 }
  [:win(1), :win(5), :win(3), :win(5)] => Judgment { outcome: :loss(6), choice: 1 }
}
