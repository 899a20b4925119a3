// Carries counts, rates and categories from one set of polygons to another, by area.

pub module

import ./geometry/plane
import ./overlaps
import ./regions
import ./zone

// Coordinates are in a flat plane, so project longitudes and latitudes first.
pub type Point = plane.Point
pub type Polygon = zone.Polygon
pub type Zone = zone.Zone
pub type ZoneError = zone.ZoneError

pub type Table = overlaps.Table
pub type Row = overlaps.Row
pub type Overlap = overlaps.Overlap
pub type FigureError = overlaps.FigureError
pub type MinimumError = overlaps.MinimumError

pub type Spread = overlaps.Spread
pub type Split = overlaps.Split
pub type Share = overlaps.Share
pub type Majority<Category> = overlaps.Majority<Category>

pub type RegionalSpread<Label> = overlaps.RegionalSpread<Label>
pub type Region<Label> = regions.Region<Label>
pub type LevelError = regions.LevelError
