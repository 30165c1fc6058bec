// Reads a folder's files as they stood at one moment. Old and new files together could pass a batch
// that both the old and the new records hold.
import file_details
import io
import system { FileTime }
import ./load { File }

pub data RecordsChanged {}

pub type Snapshot { copies: List<FileCopy> }  // In the order of File.all.

// What was found under one file's name. A failure is kept for later, since it may only mean that
// the records were being replaced.
data FileCopy { is_there: Bool, stamp: Stamp?, contents: Contents }
type Contents = text(Text) | unreadable(io.Error)

// Which file a name leads to, and when it was last changed.
data Stamp { device: Int, inode: Int, modified: FileTime, changed: FileTime }

// Reads all the files twice. If each is found the same both times, they were all so together at the
// moment between the two readings. The contents are compared too, since a disk's clock is coarse.
pub fn Snapshot.of(folder: Path) -> Snapshot {
  start = stamp_of(folder)
  copies = File.all.map(file => read_copy(folder, start, file))
  for file in File.all {
    if read_copy(folder, start, file) != copies[Int(file)] { fail RecordsChanged {} }
  }

  Snapshot { copies }
}

// `start` is the folder's stamp from when the reading began.
fn read_copy(folder: Path, start: Stamp?, file: File) -> FileCopy {
  path: Path = "{folder}/{file.file_name()}"
  stamp = stamp_of(path)

  // A file that can't be looked for may be there, so it's left to the reading to say what's wrong.
  is_there = io.exists(path) catch _ { true }
  contents = Contents.text(io.read_text(path)) catch e { Contents.unreadable(e) }

  // The folder's own times don't matter, since they change with files that aren't records.
  now = stamp_of(folder)
  is_same_folder = now?.device == start?.device and now?.inode == start?.inode
  if not is_same_folder or stamp_of(path) != stamp { fail RecordsChanged {} }
  FileCopy { is_there, stamp, contents }
}

// This is none for a file that's missing or out of reach, which the reading will find too.
fn stamp_of(path: Path) -> Stamp? {
  found = try (file_details.metadata(path, follow: true) catch _ { none })
  Stamp {
    device: found.device,
    inode: found.inode,
    modified: found.modified,
    changed: found.changed,
  }
}

// The files that were there, even if they couldn't be read.
pub fn Snapshot.found(self) -> List<File> { File.all.filter(file => @copies[Int(file)].is_there) }

// Gives up the file's text, so that it needn't stay in memory once it has been parsed.
pub fn Snapshot.take_text(edit self, file: File) -> Text {
  match replace(edit @copies[Int(file)].contents, :text("")) {
    :text(text) => text
    :unreadable(e) => fail e
  }
}
