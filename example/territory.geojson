{"type": "FeatureCollection", "features": [
 {"type": "Feature", "properties": {}, "geometry": {"type": "Polygon",
  "coordinates": [[[0, 0], [2000, 0], [2000, 1000], [0, 1000], [0, 0]]]}}
]}
