import ./samples { sample_kiln }

// Returns why the line is refused, if it is.
fn refusal(line: Str) -> Text? {
  parse(line).check(sample_kiln()) catch e { return e.reason() }
  none
}

fn program_refusal(segments: Str) -> Text? {
  refusal(`{"kiln":"a","safe_cooling":60,"program":[` + segments + "]}")
}

test "a request is read from JSON" {
  line = `{"kiln":"a","safe_cooling":60,"program":[{"rate":200,"to":520,"soak_minutes":30}]}`
  program: List<Segment> = [Segment { rate: 200, to: 520, soak_minutes: 30 }]
  expect parse(line) == Request { kiln: "a", safe_cooling: 60, program }
}

test program_refusal {
  ""                       => none
  `{"rate":900,"to":520},{"rate":60,"to":20}` => none
  `{"rate":900,"to":520},{"rate":61,"to":20}` => "segment 2 cools faster than safe_cooling"
  `{"rate":900,"to":520},{"rate":61,"to":520}` => none
  `{"rate":100,"to":19}`   => "segment 1 is colder than the room"
  `{"rate":100,"to":1838}` => none
  `{"rate":100,"to":1839}` => "segment 1 is hotter than the kiln can be sure to hold"
}

test "a mistake in the JSON is refused, and named" {
  expect refusal("fire!") is not none
  expect refusal(`{"kiln":"a","program":[]}`) is some(why) and why.contains("safe_cooling")
  expect program_refusal(`{"rate":0,"to":520}`) is some(why) and why.contains("rate")
  expect program_refusal(`{"rate":9,"to":520,"soak":5}`) is some(why) and why.contains("soak")
  expect program_refusal(`{"rate":9,"to":520,"soak_minutes":-5}`) is not none
}
