// Plants that several modules' tests share.
import ./plant { Plant }

pub const example_file: Str = embed "../examples/francis.json"

pub fn example() -> Plant { Plant.read(example_file) }
