fn fitted(names: Str, width: Int) -> Text {
  words = names.words().list()
  (fit(words, words.map(_ => width)) else return "no room").join(" ")
}

test fitted {
  "Ash Barcelona Bucharest", 4                         => "Ash Bar… Buc…"
  "AS64502 AS64512 Home", 4                            => "…502 …512 Home"
  "Frankfurt Frankfurt2 Oslo", 5                       => "…furt …urt2 Oslo"
  "transit-A-core transit-B-core", 7                   => "…A-core …B-core"
  "our-west-edge-1 our-west-edge-2 our-east-edge-1", 7 => "…west…1 …edge-2 our-ea…"
  "company-London-edge company-Lisbon-edge AS1", 7     => "…ondon… …isbon… AS1"
  "company-London-1 company-Lisbon-1 London-1", 7      => "…ny-Lo… …sbon-1 London…"
  "東京一 東京二", 4                                   => "…一 …二"
  "aaaaaaaa aaaaaaaaa", 5                              => "aa…#1 aa…#2"
  "Ash Ash\u{200b} \u{200b}", 5                        => "Ash#1 Ash#2 #3"
  "Caf\u{e9} Cafe\u{301}", 6                           => "Caf\u{e9}#1 Caf\u{e9}#2"
  "AS… AS64502", 3                                     => "AS… …02"
  "aaa aaaa", 2                                        => "#1 #2"
  "aaa aaaa", 1                                        => "no room"
}
