// Sorts out the feed's folder by the names in it, without opening any file.
import io

pub data Listing {
  numbered: Map<Int, List<Text>>,  // the names of the files with each number, from the lowest up
  ignored: List<Text>,             // the names of whatever isn't a plain, numbered file
}

// Leaves out the names that start with a dot.
pub fn Listing.of(entries: [io.Entry]) -> Listing {
  claim every number, names in result.numbered {
    every name in names { file_number(name) == number }
  }

  var files = List<(Int, Text)>(), ignored = List<Text>()
  for entry in entries {
    invariant every file in files { file_number(file.1) == file.0 }

    if entry.name.starts_with(".") { continue }
    if entry.stat.kind is :file and file_number(entry.name) is some(number) {
      files.push((number, entry.name))
    } else {
      ignored.push(entry.name)
    }
  }

  files.sort()
  var numbered = Map<Int, List<Text>>()
  for (number, name) in files { numbered.get_or_insert(number, []).push(name) }
  Listing { numbered, ignored }
}

pub fn file_number(name: Str) -> Int? { parse_number(try name.strip_suffix(".txt")) }

pub fn parse_number(digits: Str) -> Int? {
  number = try digits.parse_digits(10)
  if number >= 1 { number } else { none }
}
