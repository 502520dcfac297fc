{"type": "FeatureCollection", "features": [
 {"type": "Feature", "properties": {}, "geometry": {"type": "Polygon",
  "coordinates": [[[100, 100], [300, 100], [300, 300], [100, 300], [100, 100]]]}}
]}
