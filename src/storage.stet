// The only module that touches files.
import io
import system
import ./transcript { Transcript, may_begin_a_house }

// The writer typed the name, and may mean a file in any folder.
fn path_named(name: Str) -> Path { system.any_path(name) }

// Fails if anything has that name. The file appears whole, or not at all.
pub fn write_new(name: Str, text: Str) { io.save_new(path_named(name), text, wait: 1s) }

// No other sitting can open the file for as long as this is held.
pub unique type KeptFile {
  log: io.Appender,
  kept_size: Size,  // How many of the transcript's bytes it has.
}

pub data NotAHouse {}

// Makes an empty house if there's none, and otherwise changes nothing.
pub fn open_house(path: Path) -> (KeptFile, Transcript) {
  claim io.Appender.add never called and io.Appender.cut_to never called
  claim if succeeds {
    (file, found) = result
    file.kept_size == found.text.size or file.log.size < found.text.size
  }

  // Saved like this, the heading can't be garbled by a power cut.
  if not io.exists(path) {
    io.save_new(path, Transcript.new().text, wait: 1s) catch io.Error { reason: :exists, .. } {}
  }

  log = io.open_appender(path, wait: 0s)

  // A file that's named by mistake may be too large to read.
  start = log.file.read_exact(0, min(log.size, 4096)) else fail log.file.error(:changed)
  if not may_begin_a_house(start) { fail NotAHouse {} }

  transcript = Transcript.in_file(log.file.read_all()) else fail NotAHouse {}
  has_heading = log.size >= transcript.text.size
  (KeptFile { log, kept_size: if has_heading { transcript.text.size } else { 0 } }, transcript)
}

pub fn create_house(name: Str, transcript: Transcript) -> KeptFile {
  claim if succeeds {
    result.kept_size == transcript.text.size and not result.is_cut_short()
  }

  write_new(name, transcript.text)
  log = io.open_appender(path_named(name), wait: 0s)

  // Another sitting may have had the file in between.
  if log.size != transcript.text.size { fail log.file.error(:changed) }
  KeptFile { log, kept_size: transcript.text.size }
}

pub fn KeptFile.is_cut_short(self) -> Bool { @log.size > @kept_size }

// Adds what the file lacks, and waits until that's on the disk. Even with nothing to add, it fails
// if the file has been taken away.
pub fn KeptFile.catch_up(edit self, transcript: Transcript) {
  // Nothing that was kept is cut off, and all that's new is on the disk.
  claim before io.Appender.cut_to(_, size) { size == old @kept_size }
  claim if succeeds and transcript.text.bytes.last() == '\n' {
    new = transcript.text.bytes[old @kept_size..]
    @log.added.ends_with(new)
      and @log.synced_size == min(old @log.size, old @kept_size) + new.size
      and @kept_size == transcript.text.size
  }

  if @is_cut_short() { @log.cut_to(@kept_size) }

  // A power cut may garble what isn't on the disk yet, so the line is only ended once it is.
  if transcript.text.bytes[@kept_size..].strip_suffix("\n") is some(line) {
    @log.add(line)
    @log.sync()
    @log.add("\n")
  }

  @log.sync()
  @kept_size = transcript.text.size
}
