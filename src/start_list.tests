test "a list from a spreadsheet is read" {
  expect parse("\u{feff}Athlete, Start,Form\r\n\"Brown, Dane\",1:05,4B\r\n Keisha ,,5A\r\n") == [
    Starter { athlete: "Brown, Dane", start: 650_000 },
    Starter { athlete: "Keisha", start: none },
  ]
}

test "a mistake in the list is refused with its line" {
  expect parse("Keisha\nDane\n") fails Invalid { line: 1, .. }
  row = each(" ,2:00", "B,90", "B,1:60", "B,2:5", "B,-2:00", "B,1:00", "B,0:30", "B,9999999:00")
  expect parse("athlete,start\nA,1:00\n{row}\n") fails Invalid { line: 3, .. }
}
