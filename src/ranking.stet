// A queue of the arrivals that may yet be a group's first P, with the most promising at its front.
import ./fit { Score }

// How good the group with this first P could be.
pub data Rank { score: Score, first: Size }

// Of two with the same score, the earlier arrival goes first.
pub fn Rank.goes_before(self, other: Rank) -> Bool {
  if @score == other.score { @first < other.first } else { @score.beats(other.score) }
}

pub type Queue {
  heap: Heap<Rank>,
  ranks: List<Rank?>,  // by arrival; any other rank that the heap has for it is out of date
}

pub fn Queue.new(arrival_count: Size) -> Queue {
  Queue { heap: Heap(), ranks: List.filled(arrival_count, none) }
}

// An arrival that's waiting already keeps the better of its two ranks.
pub fn Queue.push(edit self, rank: Rank) {
  if @ranks[rank.first] is some(waiting) and not rank.goes_before(waiting) { return }
  @ranks[rank.first] = rank
  @heap.push(rank, (a, b) => a.goes_before(b))
}

pub fn Queue.pop(edit self) -> Size? {
  loop {
    rank = try @heap.pop((a, b) => a.goes_before(b))
    if @ranks[rank.first] == rank {
      @ranks[rank.first] = none
      return rank.first
    }
  }
}

// No arrival is waiting with a better rank than this one, which may itself be out of date.
pub fn Queue.best_rank(self) -> Rank? { try @heap.peek() }
