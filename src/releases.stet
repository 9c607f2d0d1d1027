// The vendor's release list, which has a line for each release, oldest first:
//
//     2.0 reads 1 2 writes 2  # a comment

// A higher number is a newer format.
pub type Format = u32

pub data Release {
  position: Size,  // in the list, so a lower one is older
  name: Text,
  reads: List<Format>,
  writes: Formats,
}

pub type Formats = List<Format> where it.size > 0

pub fn Release.newest_format(self) -> Format {
  @writes.max() else panic("a release writes at least one format")
}

pub type Problem = malformed | bad_name | bad_format(Text) | unreadable(Format) | repeated(Text)

pub type ListError = empty | bad_line(Int, Problem)

pub fn ListError.message(self) -> Text {
  :bad_line(number, problem) = self else return "there are no releases in the list"
  reason = match problem {
    :malformed => "expected NAME reads FORMAT... writes FORMAT..."
    :bad_name => "a release's name may only have letters, digits and . - _ +"
    :bad_format(word) => "a format is a whole number up to {u32.max_value()}, and {word} isn't"
    :unreadable(format) => "the release writes format {format}, but doesn't read it"
    :repeated(name) => "{name} is listed twice"
  }

  "line {number}: {reason}"
}

fn is_name(word: Str) -> Bool {
  word.bytes.all(byte => byte.is_letter() or byte.is_digit() or byte is '.' | '-' | '_' | '+')
}

fn parse_formats(words: [Str]) -> Formats {
  var formats = List<Format>()
  for word in words {
    number = word.parse_digits(10) else fail Problem.bad_format(word)
    formats.push(u32.of(number) else fail Problem.bad_format(word))
  }

  Formats.of(formats) else fail Problem.malformed
}

fn parse_release(words: [Str], position: Size) -> Release {
  [name, "reads", ..] = words else fail Problem.malformed
  if not is_name(name) { fail Problem.bad_name }

  lists = words[2..]
  divider = lists.find("writes") else fail Problem.malformed
  reads = parse_formats(lists[..divider])
  writes = parse_formats(lists[divider + 1..])
  for format in writes {
    if not reads.has(format) { fail Problem.unreadable(format) }
  }

  Release { position, name, reads, writes }
}

pub fn parse(text: Str) -> List<Release> {
  var releases = List<Release>(), names = Set<Text>()
  normalized = text.trim_prefix("\u{feff}").replace("\r\n", "\n").replace("\r", "\n")
  for index, line in normalized.lines() {
    words = line.cut('#').0.words().list()
    if words.is_empty() { continue }

    release = parse_release(words, releases.size) catch problem {
      fail ListError.bad_line(index + 1, problem)
    }

    if not names.add(release.name) { fail ListError.bad_line(index + 1, :repeated(release.name)) }
    releases.push(release)
  }

  if releases.is_empty() { fail ListError.empty }
  releases
}
