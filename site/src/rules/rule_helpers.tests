import ./units { dollar }

pub const million = 1_000_000 * dollar
