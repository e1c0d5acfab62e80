fn reread(digits: Str) -> Text? { parse_timestamp(digits).map(moment => timestamp(moment)) }

test reread {
  "20030419010203" => "20030419010203"
  "20030229120000" => none
  "20030419240000" => none
  "20030419"       => none
  "+0030419010203" => none
}

expect parse_timestamp("20030419010203") == time.parse("2003-04-19T01:02:03Z")
