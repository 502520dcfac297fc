{"type": "FeatureCollection", "features": [
 {"type": "Feature", "properties": {"year": 2020}, "geometry": {"type": "Polygon",
  "coordinates": [[[800, 400], [1200, 400], [1200, 600], [800, 600], [800, 400]]]}},
 {"type": "Feature", "properties": {"year": 2020}, "geometry": {"type": "Polygon",
  "coordinates": [[[1000, 500], [1400, 500], [1400, 700], [1000, 700], [1000, 500]]]}},
 {"type": "Feature", "properties": {"year": 2021}, "geometry": {"type": "Polygon",
  "coordinates": [[[100, 100], [200, 100], [200, 300], [100, 300], [100, 100]]]}},
 {"type": "Feature", "properties": {"year": 2023}, "geometry": {"type": "Polygon",
  "coordinates": [[[700, 500], [1000, 500], [1000, 700], [700, 500]]]}}
]}
