{"notes": [
  {"scout": "Ana", "match": 3, "robot": 1, "tasks": {"cargo": 12, "climb": null}},
  {"scout": "Bo", "match": 3, "robot": 1, "tasks": {"cargo": 13}},
  {"scout": "Cy", "match": 1, "play": 2, "robot": 7, "tasks": {"climb": 6}},
  {"scout": "Ana", "match": 1, "play": 1, "robot": 2, "tasks": {"cargo": 0}},
  {"scout": "Ana", "match": 4, "robot": 9, "tasks": {"cargo": 3}},
  {"scout": "Bo", "match": 2, "robot": 1, "tasks": {"cargo": 15}},
  {"scout": "Bo", "match": 1, "robot": 2, "tasks": {"cargo": 8}},
  {"scout": "Cy", "match": 2, "robot": 3, "tasks": {"cargo": 11}},
  {"scout": "Cy", "match": 33, "robot": 3, "tasks": {"cargo": 2}},
  {"scout": "Cy", "match": 3, "play": 2, "robot": 3, "tasks": {"cargo": 2}},
  {"scout": "Di", "match": 3, "robot": 3, "tasks": {"defense": 4}},
  {"scout": "Di", "match": 3, "robot": "three", "tasks": {"cargo": 2}},
  {"scout": "Ed", "match": 2, "robot": 3, "tasks": {"climb": 15}},
  {"scout": "Flo", "match": 2, "robot": 3, "tasks": {"climb": 15}},
  {"scout": "Gus", "match": 2, "robot": 3, "tasks": {"climb": 2}},
  {"scout": "Di", "match": 2, "robot": 2, "tasks": {"climb": 16}}
]}
