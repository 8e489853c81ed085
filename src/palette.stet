// The sign writer's tins of paint.
import ./picture { Color, rgb }

pub const vermilion = rgb(0xe0381b)
pub const cream = rgb(0xfff3d2)
pub const white = rgb(0xffffff)
pub const ink = rgb(0x2a1712)
pub const shadow = rgb(0x0c0608)
pub const gold = rgb(0xf6b93b)
