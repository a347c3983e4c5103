// An export as a folder of files.
import file_trees
import io
import system
import ./tables { Files, Invalid }

// Fails on anything in the folder that `save` couldn't write again, such as a subfolder.
pub fn load(folder: Path) -> Files {
  var files: Files = Map()
  for name in io.list_names(folder) {
    if file_trees.is_unfinished(name) {
      reason = "the name is reserved, so the file couldn't be rebuilt"
      fail Invalid { file: name, line: none, reason }
    }

    files[name] = io.read("{folder}/{name}")
  }

  files
}

// The folder appears whole or not at all, and never replaces anything.
pub fn save(folder: Path, files: Files) {
  options = system.TreeOptions {
    max_total_bytes: Size.largest(),
    allow_control_chars: true,
    mode: 0o666,
  }

  file_trees.save_tree_with(folder, options, (edit tree) => {
    for name, contents in files { tree.add_file(name, fill: add => add(contents)) }
  })
}
