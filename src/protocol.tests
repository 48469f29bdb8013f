const good_fields: List<Text> = [
  "address=lyon.example:8000", "spare=640", "listeners=12", "route=7", "from=paris",
]

// Returns a CALL in which `word` replaces the good field that has the same key.
fn call_with(word: Str) -> Text {
  (key, _) = word.cut('=')
  others = good_fields.filter(good => not good.starts_with("{key}="))
  "CALL {others.join(" ")} {word}"
}

test "a call's fields come in any order, and unknown ones are ignored" {
  :call(report) = parse(call_with(each("spare=640", "colour=blue"))) else panic("it's a call")
  expect report.address == "lyon.example:8000" and report.spare == 640 and report.listeners == 12
  expect report.route == 7 and report.from == "paris"
}

test "delays are read by name" {
  :call(report) = parse(call_with("delays=paris:12,lyon:down")) else panic("it's a call")
  expect report.delays == Map.of_pairs<Name, Delay>([("paris", :ms(12)), ("lyon", :down)])
}

test "networks are sorted and put in lower case, and there may be none" {
  (word, networks) = each(
    ("networks=Roubaix,OVH", "ovh roubaix"),
    ("networks=d,C,b.1,A_-", "a_- b.1 c d"),
    ("networks={"X".repeat(64)}", "x".repeat(64)),
    ("networks=-", ""),
    ("spare=640", ""),
  )
  :call(report) = parse(call_with(word)) else panic("it's a call")
  expect report.networks.join(" ") == networks
}

test "a caller is only leaving if it says so" {
  word = each("leaving=yes", "leaving=no", "spare=640")
  :call(report) = parse(call_with(word)) else panic("it's a call")
  expect report.is_leaving == (word == "leaving=yes")
}

test "a field that's missing, repeated or out of range is named" {
  word = each(
    "spare",
    "spare=",
    "spare=-1",
    "spare=1000000001",
    "spare=99999999999999999999",
    "spare=1 spare=1",
    "listeners=many",
    "route=-1",
    "from=",
    "delays=",
    "delays=paris",
    "delays=paris:-1",
    "delays=paris:1,",
    "delays=paris:1,paris:2",
    "address=lyon",
    "address=:80",
    "address=lyon:0",
    "address=lyon:65536",
    "address=a,b@c:80",
    "networks=",
    "networks=a,",
    "networks=a,,b",
    "networks=a,b,A",
    "networks=a,b,c,d,e",
    "networks=-,a",
    "networks=-a",
    "networks=é",
    "networks={"x".repeat(65)}",
    "networks=a networks=b",
    "leaving=",
    "leaving=soon",
    "leaving=YES",
    "leaving=-",
    "leaving=yes leaving=yes",
  )
  expect parse(call_with(word)) fails :bad(key) and word.starts_with(key)
}

expect parse(call_with("address=[2001:db8::1]:8000")) is :call(_)
expect parse(call_with("from=-")) is :call(Report { from: none, .. })
expect parse("HELLO") fails :unknown
expect parse("") fails :unknown

test "no line makes the parser panic" (line: [u8], rest: Str) {
  _ = parse(line) catch _ {}
  _ = parse(call_with(rest)) catch _ {}
  _ = parse(call_with("networks={rest}")) catch _ {}
}
