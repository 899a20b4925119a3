// Tangles in random zones that stay on the map.

import random
import rezone { Zone }
import ./cell_model { random_polygons, sound_cover }

test "a zone is accepted just if each ring, each part and the whole are sound" (seed: u64) {
  var rng = random.new(seed)
  for _ in 0..50 {
    polygons = random_polygons(edit rng)
    if sound_cover(polygons) is some(cover) {
      expect Zone.of_parts(polygons).area() == F64(cover.sum())
    } else {
      expect Zone.of_parts(polygons) fails :tangled(_)
    }
  }
}
