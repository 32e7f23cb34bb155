// Prints a level's figures on one line, as NAME=VALUE, which test/figures reads.

pub fn print(level: Str, figures: [(Str, Int)]) {
  Console.print("{level}: {figures.map(((name, value)) => "{name}={value}").join(" ")}")
}
