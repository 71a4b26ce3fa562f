import ./cases { named }

fn labels(words: Str, width: Int) -> Text {
  names = Names.new(named(words))
  found = names.all_ids().filter_map(id => names.label(id, width))
  if found.size < names.all_ids().size { "no room" } else { found.join(" ") }
}

test labels {
  "Ash Barcelona Bucharest", 4                         => "Ash Bar… Buc…"
  "AS64502 AS64512 Home", 4                            => "…502 …512 Home"
  "Frankfurt Frankfurt2 Oslo", 5                       => "…furt …urt2 Oslo"
  "transit-A-core transit-B-core", 7                   => "…A-core …B-core"
  "our-west-edge-1 our-west-edge-2 our-east-edge-1", 7 => "…west…1 …edge-2 our-ea…"
  "company-London-edge company-Lisbon-edge AS1", 7     => "…ondon… …isbon… AS1"
  "company-London-1 company-Lisbon-1 London-1", 7      => "…ny-Lo… …sbon-1 London…"
  "東京一 東京二", 4                                   => "…一 …二"
  "aaaaaaaa aaaaaaaaa", 5                              => "aa…#1 aa…#2"
  "Ash Ash\u{200b} \u{200b}", 5                        => "Ash#1 Ash#2 #3"
  "Caf\u{e9} Cafe\u{301}", 6                           => "Caf\u{e9}#1 Caf\u{e9}#2"
  "AS… AS64502", 3                                     => "AS… …02"
  "aaa aaaa", 2                                        => "#1 #2"
  "aaa aaaa", 1                                        => "no room"
}

test "names are whole if they fit, and otherwise told from all the others" {
  names = Names.new(named("Barcelona Bucharest Barnsley"))
  expect names.fit([1, 0], 5, whole => whole.join(" ").size <= 19) == ["Bucharest", "Barcelona"]
  expect names.fit([1, 0], 5, whole => whole.join(" ").size <= 18) == ["Buch…", "Barc…"]
}

test "names all stay whole if one has no room even for its number" {
  names = Names.new(named("Ash Birch Cove Dale Elm Fir Grove Haven aaa aaaa"))
  expect names.fit([1, 8], 2, _ => false) == ["B…", "#9"]
  expect names.fit([1, 9], 2, _ => false) == ["Birch", "aaaa"]
}
