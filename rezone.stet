// Carries counts, rates and categories from one set of polygons to another, by area.

pub module
