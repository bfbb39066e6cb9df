test "she lists what a no has meant, the commonest first, with its whole count" {
  lessons = [Lesson { no: :veer, kind: :temptation }, Lesson { no: :stop, kind: :traffic }][..]
    + List.filled(5, Lesson { no: :veer, kind: :obstacle })
    + List.filled(2, Lesson { no: :veer, kind: :blockage })
  expect noes.map(no => meanings(Dawn { day: :friday, lessons }, no)) == [
    "When he stops, it has meant something passing (once).",
    "When he veers, it has meant something to go round (5 times), a closed way (twice) and a temptation (once).",
    "I've learned nothing yet of what it means when he refuses.",
  ]
}

test "finding nothing is not the same as meeting nothing" {
  checked = Dawn { day: :tuesday, meetings: [Meeting { place: :stairs, thing: :nothing }] }
  expect yesterday(checked) == ["I checked on the stairs, and found nothing at all."]
  expect yesterday(Dawn { day: :tuesday })[0].starts_with("I met nothing yesterday.")
}
