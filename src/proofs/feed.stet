// What `parse_body` knows, partway through a file.
part of feed

spec fn is_bare(entry: Entry) -> Bool {
  entry.change is :report(_, report) and report.figures.size == 0
}

spec fn are_read_from(entries: [Entry], lines: [Line]) -> Bool {
  last = entries.last() else return lines.size == 0
  lines.size > 0
    and entries.sum(entry => ballots_in(entry)) == lines.sum(line => line.count())
    and (last.change is :report(_, _)) == report_is_open(lines)
    and (every id: Text {
      (last.change is :report(_, report) and report.figures.has(id)) == is_counted(lines, id)
    })
    and is_bare(last) == lines[lines.size - 1].is_area()
    and (any entry in entries[..entries.size - 1] { is_bare(entry) }) == any at in 1..lines.size {
      lines[at - 1].is_area() and not lines[at].has_layout("VOTE", 3)
    }
}
