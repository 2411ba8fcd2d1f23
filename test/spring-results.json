{"tasks": ["cargo", "climb"], "results": [
  {"match": 1, "play": 2, "groups": [
    {"robots": [1, 2], "score": {"tasks": {"cargo": 24, "climb": 2}, "penalty_points": 30}},
    {"robots": [7, 8], "score": {"tasks": {"cargo": 9, "climb": 6}}}]},
  {"match": 1, "groups": [
    {"robots": [1, 2], "score": {"tasks": {"cargo": 0, "climb": 0}, "penalty_points": 5}}]},
  {"match": 2, "groups": [{"robots": [2, 3], "score": {"tasks": {"cargo": 81, "climb": 1}}}]},
  {"match": 2, "revision": 1, "groups": [
    {"robots": [2, 3], "score": {"tasks": {"cargo": 10, "climb": 17}}}]},
  {"match": 3, "groups": [{"robots": [1, 3], "score": {"tasks": {"cargo": 18, "climb": 15}}}]},
  {"match": 4, "groups": [{"robots": [7, 9]}]}
]}
