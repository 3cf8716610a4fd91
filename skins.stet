// Turns a three-dimensional grid of your own blocks into a few large rectangles.

pub module

import ./src/space

pub type Point = space.Point
pub type Region = space.Region
pub type Side = space.Side
