test "releases keep their order, and comments and blank lines are skipped" {
  expect parse("\u{feff}# history\r\n\r\nb reads 1 writes 1\r\n a\treads 2 1 writes 2 1 # new") == [
    Release { position: 0, name: "b", reads: [1], writes: [1] },
    Release { position: 1, name: "a", reads: [2, 1], writes: [2, 1] },
  ]
}

test "the newest format is the highest, wherever it's listed" {
  expect parse("a reads 1 2 3 4 writes 1 3 2")[0].newest_format() == 3
}

fn complaint(text: Str) -> Text {
  _ = parse(text) catch e { return e.message() }
  "accepted"
}

test "a line needs a name and both lists" {
  line = each("a", "a reads 1", "a reads writes 1", "a reads 1 writes", "a writes 1 reads 1")
  expect complaint(line) == "line 1: expected NAME reads FORMAT... writes FORMAT..."
}

test complaint {
  "# nothing\n"                            => "there are no releases in the list"
  "a@b reads 1 writes 1"                   => "line 1: a release's name may only have letters, digits and . - _ +"
  "\na reads -1 writes 1"                  => "line 2: a format is a whole number up to 4294967295, and -1 isn't"
  "a reads 1 writes 4294967296"            => "line 1: a format is a whole number up to 4294967295, and 4294967296 isn't"
  "a reads 1 writes 1 2"                   => "line 1: the release writes format 2, but doesn't read it"
  "a reads 1 writes 1\na reads 1 writes 1" => "line 2: a is listed twice"
}
