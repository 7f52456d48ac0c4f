// The names of the files in a store's folder.

// The log adds a number to this name. It keeps its records in one of the two files, and the other
// is a spare.
internal const log_name = "journal"
internal const log_numbers = [0, 1]

internal fn log_file_name(number: Int) -> Text { "{log_name}.{number}" }
internal fn log_file(folder: Path, number: Int) -> Path { "{folder}/{log_file_name(number)}" }

// If this name came from a constant it would count as data, and a save would refuse a link there.
internal fn tally_file(folder: Path) -> Path { "{folder}/journal.count" }
