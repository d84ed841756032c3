// Everything that a manager writes about a question. A form shows the message after each `where`.
import time { Date, TimeOfDay }
import unicode
import ./looks { look_key }
import ./stretch { Stretch }

pub const min_options = 2
pub const max_options = 8

pub type Title = Text
  where not it.is_blank() and it.char_count() <= 150, "Ask the question in up to 150 characters."

pub type Details = Text where it.char_count() <= 2_000, "Keep this to 2,000 characters."

pub type Reason = Text
  where not it.is_blank() and it.char_count() <= 300, "Give a reason, in up to 300 characters."

pub type OptionText = Text
  where not it.is_blank() and it.char_count() <= 100, "Enter an option of up to 100 characters."

// A ballot names an option by its position. `id` only tells a form's rows apart.
pub data Option { key id: Int, text: OptionText }

pub type Options = List<Option>
  where min_options <= it.size <= max_options and are_different(it),
    "Give from 2 to 8, with no two the same."

pub type Dates = Stretch where it.night_count() <= 366, "A question can cover up to 366 nights."

// The closing day and time are on the camp's clock.
pub data Wording {
  title: Title,
  details: Details = "",
  options: Options,
  dates: Dates,
  closing_day: Date,
  closing_time: TimeOfDay,
} where closing_day <= dates.last, "Voting has to close by the day of the question's last night."

pub fn are_different(options: [Option]) -> Bool {
  Set.of(options.map(option => unicode.name_key(option.text))).size == options.size
}

// This is stricter than `are_different`, which has to go on accepting the questions that are saved.
pub fn look_different(options: [Option]) -> Bool {
  Set.of(options.map(option => look_key(option.text))).size == options.size
}
