// Sorts out the feed's folder by the names in it, without opening any file.
import io

pub type Item =
  | file(number: Int, name: Text)       // the only file with its number
  | doubled(number: Int, name: Text)    // one of several with that number
  | missing(lowest: Int, highest: Int)  // a run of numbers that have no file
  | ignored(name: Text)                 // anything that isn't a plain, numbered file

pub data Listing {
  items: List<Item>,         // those that are ignored, and then the rest in number order
  held_back: Map<Int, Int>,  // how many files have each number that's above --through
}

pub spec fn is_above(number: Int, through: Int?) -> Bool {
  through is some(limit) and number > limit
}

spec fn Item.is_within(self, through: Int?) -> Bool {
  :file(number, name) = self else return true
  file_number(name) == number and not is_above(number, through)
}

// Holds back the files above `through`, if it's given, and skips the names that start with a dot.
pub fn Listing.of(entries: [io.Entry], through: Int?) -> Listing {
  claim every item in result.items { item.is_within(through) }
  claim every number, _ in result.held_back { is_above(number, through) }

  var ignored = List<Item>(), files = List<(Int, Text)>(), held_back = Map<Int, Int>()
  for entry in entries {
    invariant every file in files { Item.file(file.0, file.1).is_within(through) }

    if entry.name.starts_with(".") { continue }
    if entry.stat.kind is :file and file_number(entry.name) is some(number) {
      if through is some(limit) and number > limit {
        held_back.increment(number)
      } else {
        files.push((number, entry.name))
      }
    } else {
      ignored.push(:ignored(entry.name))
    }
  }

  items = ignored + in_number_order(files, held_back.keys().min(), through)
  Listing { items, held_back }
}

fn in_number_order(files: [(Int, Text)], first_held_back: Int?, through: Int?) -> List<Item> {
  claim every item in result {
    if item is :file(number, name) {
      any file in files { file.0 == number and file.1 == name }
    }
  }

  var by_number = files.sorted().group_by(file => file.0)

  // A file that's held back gets no item, but still shows that those before it were sent.
  if first_held_back is some(number) { by_number[number] = [] }
  var items = List<Item>(), reached = 0
  for number, group in by_number {
    if gap_between(reached, number, through) is some(gap) { items.push(gap) }
    reached = number
    for (_, name) in group {
      items.push(if group.size > 1 { :doubled(number, name) } else { :file(number, name) })
    }
  }

  items
}

// Returns the numbers between two files, apart from any above `through`.
fn gap_between(earlier: Int, later: Int, through: Int?) -> Item? {
  require earlier < later  // So neither of the next two lines can overflow.

  lowest = earlier + 1
  highest = if through is some(limit) { min(later - 1, limit) } else { later - 1 }
  if lowest <= highest { Item.missing(lowest, highest) } else { none }
}

pub fn file_number(name: Str) -> Int? { parse_number(try name.strip_suffix(".txt")) }

pub fn parse_number(digits: Str) -> Int? {
  number = try digits.parse_digits(10)
  if number >= 1 { number } else { none }
}
