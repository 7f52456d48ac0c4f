import io
import command/arguments
import storage/journal

// Nothing writes to a file but `commit`, so its claims cover every change to a store.
claim never uses files except [files.read, io.lock, io.File.lock, journal.commit]

fn main() -> u8 { arguments.run() }
