// Workers vote from all over the country, so deadlines go by the camp's clock.

pub table CampZone | city: Str  | states: Str {
  perth            | "Perth"    | "Western Australia"
  darwin           | "Darwin"   | "Northern Territory"
  adelaide         | "Adelaide" | "South Australia"
  brisbane         | "Brisbane" | "Queensland"
  sydney           | "Sydney"   | "New South Wales, Victoria and Tasmania"
}
