// Replaces the folder of tables in one step, so that it's never a mix of two runs, and never keeps
// a table that this run didn't write.
import file_trees
import system
import ./geography { Geography }
import ./inbox { Night }
import ./previous { Previous }
import ./tables { Table }

pub fn save(folder: Path, geography: Geography, last: Previous, night: Night) {
  options = system.TreeOptions {
    max_total_bytes: Size.largest(),
    max_entries: Size.largest(),
    mode: 0o666,
    replace_target: true,
  }

  file_trees.save_tree_with(folder, options, (edit tree) => {
    add(edit tree, "", tables.alerts(night.alerts))
    add(edit tree, "", tables.contests(geography, last, night.election))
    for id, contest in night.election.contests {
      tree.add_folder(id)
      for table in tables.for_contest(geography, last, contest) { add(edit tree, "{id}/", table) }
    }
  })
}

fn add(edit tree: file_trees.TreeWriter, prefix: Str, table: Table) {
  tree.add_file("{prefix}{table.name}", fill: write => write(table.text))
}
