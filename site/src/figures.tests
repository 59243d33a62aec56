import tzdata

// The offset that a reader would take from a label such as "UTC−5", in hours.
fn hours_read_from(label: Str) -> Int? {
  for (sign, direction) in [("+", 1), ("−", -1), ("-", -1)] {
    if label.cut_text(sign).1?.to_int() is some(hours) { return direction * hours }
  }

  none
}

test "a zone that's shown as so many hours from UTC really is, all year" {
  var shown_hours = Set<Int>()
  for name in tzdata.names() {
    hours = hours_read_from(zone_text(name)) else continue
    shown_hours.add(hours)
    for month in 0..12 {
      moment = Clock.now() + 30 * 24h * month
      expect (name, tzdata.load(name)?.offset_at(moment).seconds) == (name, 3_600 * hours)
    }
  }

  expect shown_hours.size == 27  // from −12 to +14
}

// The form goes by the label, so a shared one could pick either zone.
test "no two zones are shown alike" {
  expect Set.of(tzdata.names().map(it => zone_text(it))).size == tzdata.names().size
}
