fn parse(text: Str) -> Batch {
  var parser = Parser.new(), batch = Batch {}
  for line in text.lines() { parser.add_line(line, edit batch) }
  parser.finish()
  batch
}

fn refusal(text: Str) -> Text {
  _ = parse(text) catch e { return e.reason }
  "accepted"
}

test "cells are unquoted and trimmed, and blank lines are skipped" {
  batch = parse("\u{feff}Seafarer, Name\n\n S1 ,\"Peña, José\"\n")
  expect batch.seafarers == [("S1", Seafarer { id: "S1", name: "Peña, José" })]
}

test "a certificate with no last day never expires" {
  batch = parse("seafarer,certificate,valid_from,valid_until\nS1,BT,1970-01-02,\n")
  expect batch.holders.keys() == ["S1"]
  expect batch.certificates["BT"]
    == [Certificate { holder: 0, valid: Span { from: 1, until: spans.last_day } }]
}

test refusal {
  ""                                         => "there's no header"
  "berth,certificate"                        => "accepted"
  "berth,certificate\nB1"                    => "expected a cell for each of berth,certificate"
  "berth,certificate\nB1, "                  => "certificate is blank"
  "berth,certificate\n\"B\n1\",BT"           => "a quote isn't closed"
  "certificate,substitute\nA,B\u{1b}[2J"     => "substitute has a control character"
  "berth,first_day,last_day\nB1,2027-01-01," => "last_day isn't a date like 2027-03-31"
  "berth,first_day,last_day\nB1,2027-02-29,2027-03-01" => "first_day isn't a date like 2027-03-31"
  "berth,first_day,last_day\nB1,2027-01-02,2027-01-01" => "it ends before it starts"
}

expect refusal("id,name").starts_with("the header has to be one of `seafarer,name`, ")
