// The weighted result, beside the plain head count.
import ../../share/tally { Total }
import ../../share/wording { Option }
import ./question_parts { Bar }

pub view ResultCard(options: List<Option>, totals: List<Total>) {
  live nights = totals.map(total => total.nights)
  live heads = totals.map(total => total.heads)

  <div class="card stack result">
    <hgroup>
      <h2>{verdict(options, totals)}</h2>
      <p class="comparison">{comparison(options, totals)}</p>
    </hgroup>
    <div class="columns">
      <Chart
        title="Weighted by nights"
        unit="night"
        options={options}
        scores={@nights}
        class="by-nights"
      />
      <Chart
        title="Plain head count"
        unit="vote"
        options={options}
        scores={@heads}
        class="by-heads"
      />
    </div>
  </div>
}

view Chart(title: Str, unit: Str, options: [Option], scores: List<Int>, ...div) {
  live whole = scores.sum()
  live leaders = tally.leaders(scores)

  <div ...>
    <header><h3>{title}</h3><span class="muted">{@whole.with_noun(unit, "{unit}s")}</span></header>
    <ol>
      for position, score in scores key position {
        <li class.leader={@leaders.has(position)}>
          <span class="option">{options[position].text}</span>
          <span class="score">
            "{score.with_noun(unit, "{unit}s")} · {tally.percent(score, @whole)}%"
          </span>
          <Bar part={score} whole={@whole}/>
        </li>
      }
    </ol>
  </div>
}

// What was decided, by nights.
pub fn verdict(options: [Option], totals: [Total]) -> Text {
  winners = tally.leaders(totals.map(total => total.nights))
  match winners.size {
    0 if totals.all(total => total.heads == 0) => "Nobody voted"
    0 => "No winner, since no voter had a night in camp"
    1 => "{quoted(options, winners)} wins"
    else => "A tie between {quoted(options, winners)}"
  }
}

// How the head count compares with that.
pub fn comparison(options: [Option], totals: [Total]) -> Text {
  by_heads = tally.leaders(totals.map(total => total.heads))
  if by_heads.is_empty() { return "There's nothing to count." }
  if by_heads == tally.leaders(totals.map(total => total.nights)) {
    return "The head count agrees."
  }

  if by_heads.size > 1 {
    return "A head count would have tied {quoted(options, by_heads)}."
  }

  "A head count would have picked {quoted(options, by_heads)}."
}

fn quoted(options: [Option], positions: [Int]) -> Text {
  positions.map(position => "“{options[position].text}”").join(" and ")
}
