import ./samples { Step, climb, fusing_range, request_line, sample_kiln }

// Returns why the line is refused, if it is.
fn refusal(line: Str) -> Text? {
  parsed = parse(line) catch e { return e.reason() }
  if parsed is :firing(request) {
    request.check(sample_kiln()) catch e { return e.reason() }
  }

  none
}

fn program_refusal(segments: Str) -> Text? {
  refusal(`{"kiln":"a","safe_cooling":60,"program":[` + segments + "]}")
}

test "a request is read from JSON" {
  line = `{"kiln":"a","safe_cooling":60,"program":[{"rate":200,"to":520,"soak_minutes":30}]}`
  program: List<Segment> = [Segment { rate: 200, to: 520, soak_minutes: 30 }]
  expect parse(line) == :firing(Request { kiln: "a", safe_cooling: 60, program })
}

test program_refusal {
  ""                       => none
  `{"rate":900,"to":520},{"rate":60,"to":20}` => none
  `{"rate":900,"to":520},{"rate":61,"to":20}` => "segment 2 cools faster than safe_cooling"
  `{"rate":900,"to":520},{"rate":61,"to":520}` => none
  `{"rate":100,"to":19}`   => "segment 1 is colder than the room"
  `{"rate":100,"to":1838}` => none
  `{"rate":100,"to":1839}` => "segment 1 is hotter than the kiln can be sure to hold"
}

test "a mistake in the JSON is refused, and named" {
  expect refusal("fire!") is not none
  expect refusal(`{"kiln":"a","program":[]}`) is some(why) and why.contains("safe_cooling")
  expect program_refusal(`{"rate":0,"to":520}`) is some(why) and why.contains("rate")
  expect program_refusal(`{"rate":9,"to":520,"soak":5}`) is some(why) and why.contains("soak")
  expect program_refusal(`{"rate":9,"to":520,"soak_minutes":-5}`) is not none
}

fn refusal_after_climb(steps: [Step]) -> Text? {
  refusal(request_line("a", 83, climb + steps, fusing_range))
}

test refusal_after_climb {
  [(9999, 482, 60), (83, 371, 0)] => none
  [(9999, 481, 0)]                => "segment 3 cools faster than safe_cooling"
  [(301, 100, 0)]                 => "segment 3 cools faster than safe_cooling"
  [(83, 371, 0), (300, 100, 0)]   => none
  [(83, 371, 0), (301, 100, 0)]   => "segment 4 cools faster than cooling_below"
  [(83, 372, 0), (300, 100, 0)]   => "segment 4 cools faster than safe_cooling"
}

fn anneal_refusal(fields: Str) -> Text? {
  refusal(`{"kiln":"a","safe_cooling":83,"program":[],"anneal":{` + fields + "}}")
}

test anneal_refusal {
  `"from":482,"soak_minutes":0,"to":481`                     => none
  `"from":1838,"soak_minutes":60,"to":20,"cooling_below":83` => none
  `"from":482,"soak_minutes":60,"to":482`                    => "anneal doesn't end below where it begins"
  `"from":482,"soak_minutes":60,"to":19`                     => "anneal ends colder than the room"
  `"from":1900,"soak_minutes":60,"to":371`                   => "anneal begins hotter than the kiln can be sure to hold"
  `"from":482,"soak_minutes":60,"to":371,"cooling_below":82` => "anneal has a cooling_below that's less than safe_cooling"
}

test "a missing, unknown or out-of-range field of anneal is refused, naming anneal" {
  fields = each(
    `"soak_minutes":60,"to":371`,
    `"from":482,"to":371`,
    `"from":482,"soak_minutes":60`,
    `"from":482,"soak_minutes":60,"to":371,"below":300`,
    `"from":2001,"soak_minutes":60,"to":371`,
    `"from":482,"soak_minutes":-1,"to":371`,
    `"from":482,"soak_minutes":60,"to":371,"cooling_below":100001`,
  )

  expect anneal_refusal(fields) is some(why) and why.contains("anneal")
}

test "a ramp is refused just if it's too fast for some degree along its way" {
  ends: List<Celsius> = [100, 370, 371, 372, 481, 482, 483, 804]
  (start, end) = (each(ends), each(ends))
  rate: Rate = each(83, 84, 300, 301)
  var is_too_fast = false
  for celsius in end..start {
    if celsius < 482 and rate > (if celsius < 371 { 300 } else { 83 }) { is_too_fast = true }
  }

  line = request_line("a", 83, [(600, start, 0), (rate, end, 0)], fusing_range)
  expect (refusal(line) is not none) == is_too_fast
}

test "a piece is read from JSON, and a mistake in it is pointed out" {
  expect parse(`{"piece_added": true, "kiln": "big"}`) == :piece("big")
  (fields, words) = each(
    (`"kiln":"a","piece_added":false`, "piece_added"),
    (`"kiln":"a","piece_added":1`, "piece_added"),
    (`"kiln":"a","piece_added":"true"`, "piece_added"),
    (`"kiln":"a","piece_added":null`, "piece_added"),
    (`"kiln":"a","piece_added":false,"piece_added":true`, "column 13"),
    (`"kiln":"a","piece_added":true,"program":[]`, "column 32"),
    (`"kiln":"a","safe_cooling":60,"program":[],"piece_added":true`, "column 13"),
    (`"piece_added":true`, "kiln"),
  )

  expect refusal("\{" + fields + "}") is some(why) and why.contains(words)
}
