// Behind the Wardrobe: reads lines from standard input, and answers each in whole lines.
import cli
import io
import ./sitting { Sitting }
import ./storage { NotAHouse }

// A file is only ever written if it's new, or by adding to a kept house.
claim never uses files except [files.read, io.save_new, io.open_appender, storage.KeptFile.catch_up]

// Describe a house that you remember, walk through it, and find its secret rooms. Once it's
// running, type "help".
data Options {
  file: cli.File?,  // keep the house here, and come back to it
}

Options is cli.Cli { file as "FILE" }

fn converse(edit sitting: Sitting) {
  // The sitting is given each line that's read, just as it was read, if it's UTF-8.
  claim before Sitting.respond(_, line) {
    last io.Reader.read_line returned some(bytes) and bytes == line.bytes
  }

  claim after io.Reader.read_line(_, _) returned some(bytes) {
    not is_utf8(bytes) or any Sitting.respond(_, line) returned _ { line.bytes == bytes }
  }

  var input = io.stdin()
  Console.print("{sitting.opening().join("\n")}\n")
  while not sitting.is_over and input.read_line() is some(bytes) {
    line = bytes.utf8() else {
      Console.print("{sitting.respond_to_garble()}\n")
      continue
    }

    reply = sitting.respond(line)
    if not reply.is_empty() { Console.print("{reply.join("\n")}\n") }
  }
}

fn main() -> u8 {
  options = cli.read<Options>("wardrobe") catch e { return cli.report(e) }
  var sitting = Sitting.new()
  if options.file is some(file) {
    sitting = Sitting.kept_in(file.path()) catch e {
      return match e {
        NotAHouse(_) => io.report(1, "wardrobe: {file} isn't a kept house")
        io.Error { reason: :busy, .. } =>
          io.report(1, "wardrobe: {file} is in use by another sitting")
        io.Error(failure) => io.report(1, "wardrobe: can't open {failure}")
      }
    }
  }

  converse(edit sitting) catch e { return io.report(2, "wardrobe: {e}") }
  0
}
