// The folder that a window opened. Its name may pass to another folder while it's open, so every
// save goes through here.
import io

pub type OwnFile = commission | sheet

// The user may make either file a symbolic link. `io.save` refuses to follow one whose name was put
// into the path from a variable, so each name is written in its path here.
pub fn OwnFile.path_in(self, folder: Path) -> Path {
  match self {
    :commission => "{folder}/commission.json"
    :sheet => "{folder}/proof-sheet.txt"
  }
}

// Holding the folder open keeps its identity from passing to a new one, even if it's deleted.
pub type OwnFolder { pub readonly path: Path, opened: io.Folder, _lock: io.Lock }

pub type NameTaken { name: Text }

pub NameTaken is Shown {
  fn text(self) -> LogLine { "{@name} is no longer this commission's folder" }
}

// Two copies of the program would overwrite each other's work, so only one may have a folder. For
// any other, this fails with :busy.
pub fn OwnFolder.lock(path: Path) -> OwnFolder {
  opened = io.Folder.open_to_edit(path)
  lock = opened.lock(wait: 0s)
  OwnFolder { path, opened, _lock: lock }
}

// Fails unless the name is known to lead to the very folder that was opened.
pub fn OwnFolder.check_in_place(self) {
  named = io.stat(@path) else fail io.error(@path, :missing)
  if not (@opened.stat() is some(own) and own.is_same_file(named)) {
    fail NameTaken { name: @opened.name }
  }
}

pub fn OwnFolder.save(self, file: OwnFile, contents: [u8]) {
  claim before io.save(_, written) { written == contents and OwnFolder.check_in_place returned _ }
  claim before io.Folder.save(_, _, written) {
    written == contents and OwnFolder.check_in_place returned _
  }

  @check_in_place()
  path = file.path_in(@path)
  name = "{path.name() else panic("the path ends in the file's name")}"

  // Saving through the open folder is safe even if its name is taken after that check. But only a
  // save by path can follow a link.
  if @opened.stat(name)?.kind == :link {
    io.save(path, contents)
  } else {
    @opened.save(name, contents)
  }
}
