// How a run ends.

pub const success: u8 = 0
pub const failure: u8 = 1      // There's no list, or no change to the marks was confirmed.
pub const bad_setting: u8 = 2  // `cli.report` gives the same for a mistake in the command.
pub const incomplete_list: u8 = 3
