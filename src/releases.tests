test "releases keep their order, and comments and blank lines are skipped" {
  expect parse("\u{feff}# history\r\n\r\nb reads 1 writes 1\r\n a\treads 2 1 writes 2 1 # new") == [
    Release { position: 0, name: "b", reads: [1], writes: [1] },
    Release { position: 1, name: "a", reads: [2, 1], writes: [2, 1] },
  ]
}

test "the newest format is the highest, wherever it's listed" {
  expect parse("a reads 1 2 3 4 writes 1 3 2")[0].newest_format() == 3
}

fn complaint(text: Str) -> Text {
  _ = parse(text) catch e { return e.message() }
  "accepted"
}

test "a line needs a name and both lists" {
  line = each("a", "a reads 1", "a reads writes 1", "a reads 1 writes", "a writes 1 reads 1")
  expect complaint(line) == "line 1: expected NAME reads FORMAT... writes FORMAT..."
}

test complaint {
  "# nothing\n"                            => "there are no releases in the list"
  "a@b reads 1 writes 1"                   => "line 1: a release's name may only have letters, digits and . - _ +"
  "\na reads -1 writes 1"                  => "line 2: a format is a whole number up to 4294967295, and -1 isn't"
  "a reads 1 writes 4294967296"            => "line 1: a format is a whole number up to 4294967295, and 4294967296 isn't"
  "a reads 1 writes 1 2"                   => "line 1: the release writes format 2, but doesn't read it"
  "a reads 1 writes 1\na reads 1 writes 1" => "line 2: a is listed twice"
}

table LineEnd | text: Str {
  lf          | "\n"
  crlf        | "\r\n"
  cr          | "\r"
}

data DrawnLine { has_release: Bool, has_comment: Bool, end: LineEnd }

test "however its lines end, every release is read and every line is counted" (
  lines: List<DrawnLine>,
) {
  var text = "", names = List<Text>()
  for index, line in lines {
    if line.has_release {
      names.push("r{index}")
      text.add("r{index} reads 1 writes 1")
    }

    if line.has_comment { text.add("# a comment") }

    // With nothing between them, a CR and an LF would be one line's end.
    if text.ends_with("\r") and line.end is :lf { text.add(" ") }
    text.add(line.end.text)
  }

  expect parse("{text}last reads 1 writes 1").map(release => release.name) == names + ["last"]
  expect complaint("{text}oops").starts_with("line {lines.size + 1}: ")
}
