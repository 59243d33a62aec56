import time

fn local_day(zone: Str, moment: Str) -> Text? { "{try day_in(zone, try time.parse(moment))}" }

// New York's March 14 has 23 hours, and its November 7 has 25.
test local_day {
  "America/New_York", "2027-03-14T04:59:59Z" => "2027-03-13"
  "America/New_York", "2027-03-14T05:00:00Z" => "2027-03-14"
  "America/New_York", "2027-03-15T03:59:59Z" => "2027-03-14"
  "America/New_York", "2027-03-15T04:00:00Z" => "2027-03-15"
  "America/New_York", "2027-11-07T04:00:00Z" => "2027-11-07"
  "America/New_York", "2027-11-08T04:59:59Z" => "2027-11-07"
  "America/New_York", "2127-07-01T04:00:00Z" => "2127-07-01"
  "Asia/Kathmandu", "2027-12-31T18:14:59Z"   => "2027-12-31"
  "Asia/Kathmandu", "2027-12-31T18:15:00Z"   => "2028-01-01"
  "", "2027-03-01T09:00:00Z"                 => none
}
