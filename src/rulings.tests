import ./samples { sprint, thirty_metres }

// The breaks are 0@10000, 10@28500, 20@40500 and 30@52000. Semicolons separate the rows.
fn refusal_of(rows: Str) -> Text? {
  text = "ruling,breaks\n{rows.replace(";", "\n")}\n"
  _ = Rulings(ruling_file.parse(text, sprint(1000), thirty_metres()), thirty_metres()) catch e {
    return "{e}"
  }

  none
}

test "a break that's named twice is refused at the later line" {
  rows = each("drop,10@28500;;drop,0@10000 10.0@28500", ";drop,0@10000;drop,10@28500 10@28500")
  expect refusal_of(rows) == "line 4: 10@28500 is already dropped"
}
