import ./grid { Square }

// The square with a name such as "c2".
pub fn at(name: Str) -> Square { grid.tile_at(Int(name[0] - 'a') + 1, 8 - Int(name[1] - '0')) }
