// The choices that are made before a game.
import json { Json }
import ./floors { Floor }
import ./opponent { Level }

// With no level, two people share the device. Otherwise the page plays the crosses.
pub data Setup { floor: Floor, level: Level? }
pub Setup is Json

pub const usual = Setup { floor: :vasarely, level: :watchful }
