// What the tests of several modules share.
import ./releases { Format, Release }

const example_text: [u8] = embed "../examples/releases.txt"

pub fn example() -> List<Release> {
  releases.parse(example_text.utf8_lossy()) catch _ { panic("the example is a valid list") }
}

pub fn release_named(name: Str) -> Release {
  example().first_where(release => release.name == name) else panic("it's in the example")
}

// With only four formats, generated releases often have some in common.
pub type Support = reads_only | reads_and_writes | neither
pub data Drawn { always_writes: SmallFormat, support: [Support; 4] }
pub type SmallFormat = u32 where it < 4

pub fn history_of(drawn: [Drawn]) -> List<Release> {
  var history = List<Release>()
  for position, one in drawn {
    var reads: List<Format> = [one.always_writes], writes: List<Format> = [one.always_writes]
    for format, support in one.support {
      if support is not :neither { reads.push_unique(u32(format)) }
      if support is :reads_and_writes { writes.push_unique(u32(format)) }
    }

    history.push(Release { position, name: "r{position}", reads, writes })
  }

  history
}
