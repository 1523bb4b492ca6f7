// Finds the files that an earlier run applied, and that have since been lost or changed.
part of baseline

// Returns the lowest number that was applied earlier, and that this night neither applies nor holds
// back.
pub fn Baseline.first_lost_file(self, night: Night) -> Int? {
  claim (result is none) == every number, _ in @files { not is_lost(number, night) }
  claim if result is some(lost) {
    @files.has(lost)
      and is_lost(lost, night)
      and every number, _ in @files { number >= lost or not is_lost(number, night) }
  }

  @files.keys()
    .filter(number => not (night.applied.has(number) or night.held_back.has(number)))
    .min()
}

// Returns the files that were applied earlier and are now held back. They aren't read, so the next
// baseline has to keep them, or they could be lost or changed in the meantime without a word.
pub fn Baseline.held_back_digests(self, night: Night) -> Map<Int, Digest> {
  claim every number: Int {
    result.get(number) == if night.held_back.has(number) { @files.get(number) } else { none }
  }

  var files = copy @files
  files.retain((number, _) => night.held_back.has(number))
  files
}

// A number gets only one alert, even if its file has been renamed since.
fn Baseline.changed_files(self, night: Night) -> List<Alert> {
  require every number, file in night.applied { file_number(file.name) == number }
  claim every number, _ in night.applied {
    if @is_altered(night, number) and not any seen in @alerts { tells_of_change(seen, number) } {
      any raised in result { tells_of_change(raised, number) }
    }
  }

  claim every raised in result { @is_new_change(raised, night) }

  earlier = @alerts.filter(raised => raised.kind is :file_changed)
  told = Set.of(earlier.filter_map(raised => file_number(raised.file)))
  detail = "its contents changed after an earlier run had applied it"
  night.applied.filter_map((number, file) => {
    if (try @files.get(number)) == file.digest or told.has(number) { return none }
    some(Alert { file: file.name, kind: :file_changed, detail })
  })
}
