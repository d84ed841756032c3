// Workers vote from all over the country, so deadlines go by the camp's clock.

pub table CampZone | label: Str                               | iana_name: Str {
  perth            | "Western Australia"                      | "Australia/Perth"
  darwin           | "Northern Territory"                     | "Australia/Darwin"
  adelaide         | "South Australia"                        | "Australia/Adelaide"
  brisbane         | "Queensland"                             | "Australia/Brisbane"
  sydney           | "New South Wales, Victoria and Tasmania" | "Australia/Sydney"
}
