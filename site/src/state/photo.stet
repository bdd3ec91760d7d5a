// An aerial photo to trace the curbs from. It isn't part of the plan, and isn't saved.
import ../rules/geometry { Point }
import ./camera

pub type Width = F64 where 20.0 <= it <= 3000.0

pub var file: File? = none
pub var center = Point(0.0, 0.0)
pub var width: Width = 400.0

pub fn show(chosen: File) { (@file, @center) = (chosen, camera.shown.center()) }

pub fn resize(feet: Width) { @width = feet }

pub fn remove() { @file = none }
