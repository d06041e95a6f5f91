// Converts panoramas among the layouts of a cube's six faces.

pub module

// Each index and each sum in the package has to be proved safe.
must only panic explicitly

part src/laws, src/proofs/laws, src/proofs/round_trips, src/proofs/smoothing

import ./src/arrangement
import ./src/clues { allows_another, allows_mirror_image, backs_rivals }
import ./src/cube
import ./src/empty_cells
import ./src/faces
import ./src/geometry
import ./src/image
import ./src/inference
import ./src/layout
import ./src/logo
import ./src/orientation
import ./src/problem
import ./src/seams
import ./src/survey { have_like_contenders, supports_mirror_image, tries_unmirrored_front_first }
import ./src/tiles

pub type Ambiguity = inference.Ambiguity
pub type Arrangement = arrangement.Arrangement
pub type Cell = layout.Cell
pub type Clues = clues.Clues
pub type Cube = cube.Cube
pub type Face = faces.Face
pub type Findings = survey.Findings
pub type Format = image.Format
pub type Grid = layout.Grid
pub type Image = image.Image
pub type Inference = inference.Inference
pub type Layout = layout.Layout
pub type Logo = logo.Logo
pub type Orientation = orientation.Orientation
pub type Placement = arrangement.Placement
pub type Problem = problem.Problem
pub type Survey = survey.Survey
pub type Tile = arrangement.Tile
pub type Tiles = tiles.Tiles
pub type Verdict = survey.Verdict

// These are only for claims.
pub type Point = geometry.Point
pub type Spot = geometry.Spot

// The strips and the block have the order that OpenGL and Vulkan use: +X, -X, +Y, -Y, +Z, -Z.
pub const horizontal_strip: Layout = preset("right left top bottom front back")
pub const vertical_strip: Layout = preset("right / left / top / bottom / front / back")
pub const three_by_two: Layout = preset("right left top / bottom front back")

// The crosses fold up into the cube.
pub const horizontal_cross: Layout = preset(". top . . / left front right back / . bottom . .")

pub const vertical_cross: Layout =
  preset(". top . / left front right / . bottom . / . back:turned_180 .")

// The same order as the strips, for separate faces.
pub const opengl_order: Arrangement = horizontal_strip.arrangement

// Finds which face each tile holds, and how it's turned, by comparing their edges. If several
// arrangements fit equally well, it says so, and doesn't choose.
pub fn infer(squares: Tiles, clues: Clues) -> Inference fails Problem {
  claim succeeds == (clues.front != clues.top)
  claim if succeeds { result.is_right(squares, clues) }
  claim terminates

  inference.infer(squares, clues)
}

fn preset(text: Str) -> Layout {
  Layout.parse(text) catch e { panic("{e}") }
}
