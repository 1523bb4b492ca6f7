// Replaces the folder of tables whole, so that it's never a mix of two runs, and never keeps a
// table that this run didn't write.
import file_trees
import io
import system
import ./background { Background }
import ./baseline { Baseline }
import ./edition { Edition }
import ./tables { Table }

// It's saved among the tables, so that even after a crash it's of the run that they're from.
const baseline_name = "baseline.bin"

// On a disk that can't swap two folders, a run may have stopped with the old tables set aside. This
// puts them back, so that the next run doesn't take itself for the night's first.
pub fn recover(out: Path) {
  folder = io.Folder.open_to_edit(out)
  if not folder.exists("tables") { give_up_replaced_tables(folder) }
  _ = file_trees.remove_stale_trees_in(folder)
}

// file_trees builds the new tables in this folder, under some NAME, and sets the old ones aside as
// NAME-old. If it can't reuse a leftover folder, it makes another of the same name inside it.
const stage_name = ".partial-tree-of-tables"

// file_trees puts NAME-old back whenever the tables are missing. But if NAME has gone, the new
// tables did reach their place, and the desk has removed them since. Renamed, the old ones are only
// litter.
fn give_up_replaced_tables(parent: io.Folder) {
  if parent.stat(stage_name)?.kind != :folder { return }
  stage = parent.subfolder(stage_name)
  for name in stage.list_names() {
    if name.strip_suffix("-old") is some(new_name) and not stage.exists(new_name) {
      stage.rename(name, new_name)
    }
  }

  give_up_replaced_tables(stage)
}

pub fn read_baseline(folder: Path) -> Baseline {
  saved = io.read("{folder}/{baseline_name}") catch io.Error { reason: :missing, .. } {
    return if io.exists("{folder}/alerts.csv") { Baseline.lost() } else { Baseline.empty() }
  }

  Baseline.decode(saved) else Baseline.lost()
}

pub fn save(folder: Path, background: Background, edition: Edition) {
  options = system.TreeOptions {
    max_total_bytes: Size.largest(),
    max_entries: Size.largest(),
    mode: 0o666,
    replace_target: true,
  }

  file_trees.save_tree_with(folder, options, (edit tree) => {
    tree.add_file(baseline_name, fill: write => write(edition.baseline().encode()))
    add(edit tree, "", tables.alerts(edition.night.alerts))
    add(edit tree, "", tables.contests(edition.standings))
    for id, contest in edition.night.election.contests {
      tree.add_folder(id)
      for table in tables.for_contest(background, contest) { add(edit tree, "{id}/", table) }
    }
  })
}

fn add(edit tree: file_trees.TreeWriter, prefix: Str, table: Table) {
  tree.add_file("{prefix}{table.name}", fill: write => write(table.text))
}
