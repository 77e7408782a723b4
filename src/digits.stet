// Reads the numbers inside options such as `--crash 1@900+60` and `--drill 60+60`.

pub fn read_number(digits: Str) -> u32? { u32.of(try digits.to_u64()) }
