// Converts panoramas among the layouts of a cube's six faces.

pub module

import ./src/image
import ./src/orientation
import ./src/problem

pub type Format = image.Format
pub type Image = image.Image
pub type Orientation = orientation.Orientation
pub type Problem = problem.Problem
