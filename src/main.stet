import command/arguments

fn main() -> u8 { arguments.run() }
