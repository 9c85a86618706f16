// The ids of a history's lines, and the order that they give.
//
// A line's id has its number, which is how many lines its history had before it. The exception is a
// first-release line, which is one that the first release saved. Its id is hex, and only says where
// it comes among the other first-release lines.

// Students see these, so they only count the lines of one case. They sort after hex.
pub fn line_id(number: Int) -> Text { "line-{number.zero_pad(12)}" }

// Gives none for a first-release line.
fn line_number(id: Str) -> Int? { id.strip_prefix("line-")?.to_int() }

// Sorting a history's lines by this puts them in the order that they were saved. Their times won't
// do, since a clock can be set back. Nor will their ids, since a server may have gone back to the
// first release for a while. But each first-release line left a gap in the numbers, so these four
// ids were saved in this order:
//
//   id      first_release_before   is_first_release
//   line-0  0                      false
//   3f…     0                      true              It fills the gap at 1.
//   line-2  1                      false             Two lines came before it, and one has a number.
//   9a…     1                      true
//
// Numbered lines with no gap between them have the same place, and a sort leaves them as they are.
pub data Place { first_release_before: Int, is_first_release: Bool }

pub Place is Ordered

// Works out the places of one history's lines. Give it every line, in the order of their ids.
pub type Placer { numbered: Int = 0, first_release: Int = 0 }

pub fn Placer.new() -> Placer { Placer {} }

pub fn Placer.place_next(edit self, id: Str) -> Place {
  if line_number(id) is some(number) {
    place = Place { first_release_before: number - @numbered, is_first_release: false }
    @numbered += 1
    return place
  }

  place = Place { first_release_before: @first_release, is_first_release: true }
  @first_release += 1
  place
}
