// An export as a folder of files.
import file_details
import file_trees
import io
import system
import ./tables { Files, Invalid }

pub data Changed {}

pub Changed is Shown {
  fn text(self) -> LogLine {
    "the export changed while it was read, so import it again once it's whole"
  }
}

// What shows that a file was replaced or rewritten. Unlike `modified`, `changed` can't be set back.
data Stamp { identity: (Int, Int), size: Int, modified: system.FileTime, changed: system.FileTime }

// An export that's being imported. Its folder is held open, so that every file comes from that one,
// wherever `path` comes to lead.
pub type Source { path: Path, folder: io.Folder, stamps: Map<Text, Stamp> }

pub fn Source.open(path: Path) -> Source {
  folder = io.Folder.open_to_read(path)
  Source { path, stamps: stamps_in(folder), folder }
}

fn stamps_in(folder: io.Folder) -> Map<Text, Stamp> {
  names = folder.list_names() catch io.Error { reason: :missing, .. } { fail Changed {} }
  var stamps = Map<Text, Stamp>()
  for name in names {
    file = file_details.metadata_in(folder, name) else fail Changed {}
    stamps[name] = Stamp {
      identity: (file.device, file.inode),
      size: file.size,
      modified: file.modified,
      changed: file.changed,
    }
  }

  stamps
}

// Fails if the folder was replaced, or a file was rewritten, added or removed, since it was opened.
pub fn Source.check_unchanged(self) {
  // A link that's being switched can be denied, though it was allowed when it was opened.
  found = io.stat(@path) catch io.Error { reason: :denied, .. } { fail Changed {} }
  is_in_place = found is some(now) and @folder.stat() is some(held) and now.is_same_file(held)
  if not is_in_place or stamps_in(@folder) != @stamps { fail Changed {} }
}

// Fails if the export changes, and on anything that `save` couldn't write again, such as a
// subfolder.
pub fn Source.load(self) -> Files {
  files = @read_files() catch e {
    @check_unchanged()  // If it has changed, that's the cause.
    fail e
  }

  @check_unchanged()
  files
}

fn Source.read_files(self) -> Files {
  var files: Files = Map()
  for name, _ in @stamps {
    if file_trees.is_unfinished(name) {
      reason = "the name is reserved, so the file couldn't be rebuilt"
      fail Invalid { file: name, line: none, reason }
    }

    files[name] = @read_file(name)
  }

  // A stamp misses a second write within one tick of the disk's clock, which can be two seconds.
  for name, contents in files {
    if @read_file(name) != contents { fail Changed {} }
  }

  files
}

fn Source.read_file(self, name: Str) -> List<u8> {
  @folder.read(name) catch io.Error { reason: :link, .. } {
    // An open folder follows no link. The path does, but may by now lead to another export.
    target = file_details.open_regular_file("{@path}/{name}")
    stat = target.stat()
    if not @stamps.any((_, stamp) => stamp.identity == (stat.device, stat.inode)) {
      fail Changed {}
    }

    target.read_all()
  }
}

// The folder appears whole or not at all, and never replaces anything.
pub fn save(folder: Path, files: Files) {
  options = system.TreeOptions {
    max_total_bytes: Size.largest(),
    allow_control_chars: true,
    mode: 0o666,
  }

  file_trees.save_tree_with(folder, options, (edit tree) => {
    for name, contents in files { tree.add_file(name, fill: add => add(contents)) }
  })
}
