# rezone

A Stet package that measures how two sets of polygons overlap, and carries counts, rates and categories from one set to the other by area.
