// What each of the two canvases shows.
import ./drawing/floors { swings }
import ./drawing/scenes { Scene }
import ./game

pub live your_room = Scene { swings: swings(game.turns) }

pub live night_plan = Scene { swings: swings(game.room.puzzle.answer), darkness: 1, power: 1 }
