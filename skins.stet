// Turns a three-dimensional grid of your own blocks into a few large rectangles.

pub module

import ./src/chunks
import ./src/coarse/coarse
import ./src/coarse/specks
import ./src/rectangle
import ./src/rules
import ./src/space
import ./src/specs/tables
import ./src/world

pub type World<Cell: Owned + Copy + Equal> = world.World<Cell>
pub type EditError = world.EditError
pub type InvalidStep = coarse.InvalidStep
pub type InvalidSpeckLimit = specks.InvalidSpeckLimit
pub type Rules<Cell: Owned + Copy + Equal, Look: Owned + Copy + Equal> = rules.Rules<Cell, Look>

pub type ChunkId = chunks.ChunkId
pub type ChunkSize = chunks.ChunkSize
pub type Edge = chunks.Edge

pub type Point = space.Point
pub type Region = space.Region
pub type Side = space.Side

pub type Rectangle<Look: Owned> = rectangle.Rectangle<Look>
pub type Shade = rectangle.Shade
pub type Shading = rectangle.Shading

// The claims of a function that a program never calls are proved for integers, which takes some
// rules of that type.
internal type Tables = tables.Tables
