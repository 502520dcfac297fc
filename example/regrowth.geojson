{"type": "FeatureCollection", "features": [
 {"type": "Feature", "properties": {"year": 2022}, "geometry": {"type": "Polygon",
  "coordinates": [[[800, 400], [1000, 400], [1000, 600], [800, 600], [800, 400]]]}}
]}
