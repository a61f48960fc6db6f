// Checks a passport photo's lighting and background, and gives the customer one useful instruction
// before the next shot.

pub module

import ./core/layout
import ./core/photo

pub type Side = photo.Side

pub type Photo = photo.Photo
pub type PhotoError = photo.PhotoError
pub type Guide = layout.Guide
pub type Point = layout.Point
pub type GuideError = layout.GuideError
