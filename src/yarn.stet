// The colors of yarn.

pub data Yarn { red: u8, green: u8, blue: u8 }

pub const natural = Yarn { red: 238, green: 228, blue: 204 }
pub const indigo = Yarn { red: 44, green: 66, blue: 128 }
