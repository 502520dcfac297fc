{"type": "FeatureCollection", "features": [
 {"type": "Feature", "properties": {"name": "Upper River"}, "geometry": {"type": "Polygon",
  "coordinates": [[[0, 0], [1000, 0], [1000, 1000], [0, 1000], [0, 0]]]}}
]}
