{"type": "FeatureCollection", "features": [
 {"type": "Feature", "properties": {"first_year": 2021, "last_year": 2022}, "geometry": {"type": "Polygon",
  "coordinates": [[[100, 100], [200, 100], [200, 300], [100, 300], [100, 100]]]}},
 {"type": "Feature", "properties": {"first_year": 2023}, "geometry": {"type": "Polygon",
  "coordinates": [[[800, 400], [1100, 400], [1100, 600], [800, 600], [800, 400]]]}}
]}
