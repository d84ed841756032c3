// Shows a voter which nights their weight is made of.
import ../../share/stretch { Stretch }
import ../../share/words
import ../../src/questions { MyPlace }
import ./calendar { StretchCalendar }

pub view MyWeight(mine: MyPlace, dates: Stretch) {
  <div class="card stack my-weight">
    <hgroup>
      <p>"Your vote weighs"</p>
      <h2>{words.nights(mine.nights)}</h2>
      <p>
        if mine.nights == 0 {
          "You weren't rostered for any of these nights, so your vote is only in the head count."
        } else {
          "That's your time in camp, out of the {words.nights(dates.night_count())} that this covers."
        }
      </p>
    </hgroup>
    if mine.nights_now != mine.nights {
      <p class="alert">
        "Your roster has changed since, and now has {words.nights(mine.nights_now)} in these dates. Your weight stays as it was when the question opened."
      </p>
    }
    <StretchCalendar roster={mine.roster} dates={dates}/>
  </div>
}
