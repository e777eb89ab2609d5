// Reads the dates that feeds write.
import time
import zone

// Either style is accepted in either format, since feeds mix them up. A date whose zone is missing
// or unknown is in UTC, so that the result doesn't depend on the machine.
pub fn parse(text: Str) -> Moment? {
  parsed = try (zone.parse_iso8601(text) else zone.parse_email_date(text))
  if parsed.offset is not none { return parsed.moment() }

  :unique(moment) = parsed.moment_in(zone.Zone.new_utc()) else panic("UTC's clocks never change")
  moment
}

test "the ways that feeds write one moment" {
  text = each(
    "2027-01-04T10:00:00Z",
    "2027-01-04T11:00:00.000+01:00",
    "2027-01-04 10:00",
    "Mon, 04 Jan 2027 10:00:00 GMT",
    "4 Jan 27 05:00 EST",
    "Mon, 04 Jan 2027 10:00:00",
  )

  expect parse(text) is not none and parse(text) == time.parse("2027-01-04T10:00:00Z")
}

test "what isn't a date is refused" {
  expect parse(each("", "yesterday", "2027-02-30T00:00:00Z", "0000-01-01T00:00:00+01:00")) is none
}
