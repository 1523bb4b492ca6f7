// What makes a file sound, in terms of its lines alone.
part of feed

spec fn is_sound(file_number: Int, lines: [Line]) -> Bool {
  if lines.size < 2 { return false }
  lines[0].has_layout("FILE", 2)
    and lines[0].field(1).parse_digits(10) == file_number
    and is_well_formed(lines[1..lines.size - 1])
    and agrees_with_trailer(lines, lines[1..lines.size - 1].sum(line => line.count()))
}

// The last line gives the number of lines between itself and the first, and then `ballots`.
spec fn agrees_with_trailer(lines: [Line], ballots: Int) -> Bool {
  trailer = lines.last() else return false
  trailer.has_layout("END", 3)
    and trailer.field(1).parse_digits(10) is some(line_count)
    and line_count == lines.size - 2
    and trailer.field(2).parse_digits(10) is some(ballot_count)
    and ballot_count == ballots
}

spec fn ballots_in(entry: Entry) -> Int {
  :report(_, report) = entry.change else return 0
  report.figures.values().sum() + (report.left else 0)
}

spec fn is_well_formed(body: [Line]) -> Bool {
  (every at, line in body { line.may_follow(body[..at]) }) and not has_bare_area(body)
}

spec fn Line.may_follow(self, earlier: [Line]) -> Bool {
  if not @has_layout("VOTE", 3) { return @begins_an_entry() }
  is_count(@field(2)) and report_is_open(earlier) and not is_counted(earlier, @field(1))
}

spec fn is_count(field: [u8]) -> Bool {
  field.parse_digits(10) is some(count) and count < 10_000_000_000
}

spec fn Line.is_area(self) -> Bool { @has_layout("AREA", 3) or @has_layout("AREA", 4) }

spec fn Line.begins_an_entry(self) -> Bool {
  is_complete = (@has_layout("CONTEST", 4) and @field(2).size > 0)
    or (@has_layout("CANDIDATE", 5) and @field(2).size > 0 and @field(3).size > 0)
    or @has_layout("AREA", 3)
    or (@has_layout("AREA", 4) and is_count(@field(3)))
    or @has_layout("WITHDRAW", 3)
  is_complete
    and 1 <= @field(1).size <= 100
    and every byte in @field(1) { byte is 'a'..='z' | '0'..='9' | '-' | '_' }
}

// The lines end with an AREA line and any number of VOTE lines.
spec fn report_is_open(lines: [Line]) -> Bool {
  last = lines.last() else return false
  last.is_area() or (last.has_layout("VOTE", 3) and report_is_open(lines[..lines.size - 1]))
}

// One of the VOTE lines at the end is for this candidate.
spec fn is_counted(lines: [Line], candidate: [u8]) -> Bool {
  last = lines.last() else return false
  last.has_layout("VOTE", 3)
    and (last.field(1) == candidate or is_counted(lines[..lines.size - 1], candidate))
}

// An AREA line has no VOTE line just after it.
spec fn has_bare_area(lines: [Line]) -> Bool {
  any at, line in lines {
    line.is_area() and not (at + 1 < lines.size and lines[at + 1].has_layout("VOTE", 3))
  }
}

spec fn Line.count(self) -> Int {
  if @has_layout("AREA", 4) { return @field(3).parse_digits(10) else 0 }
  if @has_layout("VOTE", 3) { @field(2).parse_digits(10) else 0 } else { 0 }
}

spec fn Line.has_layout(self, kind: [u8], fields: Int) -> Bool {
  @text.parts('|').size == fields and @field(0) == kind
}

spec fn Line.field(self, at: Int) -> [u8] {
  opaque
  parts = @text.parts('|')
  if 0 <= at < parts.size { parts[at].trim() } else { [] }
}
