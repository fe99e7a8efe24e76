// The room that's being played.
import ./drawing/floors { swings }
import ./drawing/scenes { Scene }
import ./making/maker { Recipe }

pub var room = maker.make(Recipe { turn_count: 3, seed: 1 })

pub live day_scene = Scene { swings: [] }
pub live night_scene = Scene { swings: swings(@room.puzzle.answer), darkness: 1, power: 1 }
