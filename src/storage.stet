// The only module that touches files.
import io
import system

// The writer typed the name, and may mean a file in any folder.
fn path_named(name: Str) -> Path { system.any_path(name) }

// Fails if anything has that name. The file appears whole, or not at all.
pub fn write_new(name: Str, text: Str) { io.save_new(path_named(name), text, wait: 1s) }
