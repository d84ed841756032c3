// Adds up ballots, both by nights and by heads.

// A ballot with its weight, and nothing to say whose it is.
pub data Vote { choice: Int, nights: Int }

// What one option got.
pub data Total { nights: Int, heads: Int }

// Gives a total for each option, in order.
pub fn count(option_count: Size, votes: [Vote]) -> List<Total> {
  claim result.size == option_count
  claim every option, total in result {
    total.nights == votes.sum(vote => if vote.choice == option { vote.nights } else { 0 })
      and total.heads == votes.count(vote => vote.choice == option)
  }

  // No ballot is lost or counted twice.
  claim result.sum(total => total.heads) == votes.size
  claim result.sum(total => total.nights) == votes.sum(vote => vote.nights)

  var totals = List.filled(option_count, Total { nights: 0, heads: 0 })
  for vote in votes {
    totals[vote.choice].nights += vote.nights
    totals[vote.choice].heads += 1
  }

  totals
}

// The positions of the highest scores. There are several in a tie, and none if nothing scored.
pub fn leaders(scores: [Int]) -> List<Int> {
  claim every position in 0..scores.size {
    result.has(position)
      == (scores[position] > 0 and every other in scores { other <= scores[position] })
  }

  // The page tells a win from a tie by the size of this list.
  claim every position in result { 0 <= position < scores.size }
  claim every i in 1..result.size { result[i - 1] < result[i] }

  best = scores.max() else 0
  var positions = List<Int>()
  for position, score in scores {
    if score == best and score > 0 { positions.push(position) }
  }

  positions
}

// Rounds to the nearest whole percent.
pub fn percent(part: Int, whole: Int) -> Int {
  claim if 0 <= part <= whole and whole > 0 { -whole < 2 * (result * whole - 100 * part) <= whole }

  if whole == 0 { 0 } else { (200 * part + whole) / (2 * whole) }
}
