// The colors of yarn.

pub data Yarn { red: u8, green: u8, blue: u8 }

pub const natural = Yarn { red: 238, green: 228, blue: 204 }
pub const gold = Yarn { red: 226, green: 174, blue: 56 }
pub const rust = Yarn { red: 196, green: 98, blue: 42 }
pub const madder = Yarn { red: 164, green: 40, blue: 48 }
pub const sky = Yarn { red: 136, green: 184, blue: 220 }
pub const indigo = Yarn { red: 44, green: 66, blue: 128 }
pub const moss = Yarn { red: 78, green: 112, blue: 58 }
pub const charcoal = Yarn { red: 52, green: 52, blue: 58 }
