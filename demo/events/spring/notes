{"notes": [
  {"scout": "Ana", "match": 1, "robot": 971, "tasks": {"auto": 6, "climb": 19}},
  {"scout": "Bo", "match": 1, "robot": 604, "tasks": {"auto": 6, "cargo": 1, "climb": 2}},
  {"scout": "Cy", "match": 1, "robot": 254, "tasks": {"auto": 3, "cargo": 33, "climb": 0}},
  {"scout": "Di", "match": 1, "robot": 118, "tasks": {"auto": 4, "cargo": 23, "climb": 0}},
  {"scout": "Ed", "match": 1, "robot": 118, "tasks": {"auto": 4, "cargo": 23, "climb": 0}},
  {"scout": "Bo", "match": 2, "robot": 33, "tasks": {"cargo": 5, "climb": 5}},
  {"scout": "Ed", "match": 2, "robot": 33, "tasks": {"auto": 2, "cargo": 5, "climb": 5}},
  {"scout": "Cy", "match": 2, "robot": 1687, "tasks": {"auto": 10, "cargo": 13, "climb": 9}},
  {"scout": "Di", "match": 2, "robot": 2056, "tasks": {"auto": 7, "cargo": 25, "climb": 11}},
  {"scout": "Ana", "match": 3, "robot": 1323, "tasks": {"auto": 0, "climb": 16}},
  {"scout": "Ed", "match": 3, "robot": 1323, "tasks": {"climb": 16}},
  {"scout": "Bo", "match": 3, "robot": 846, "tasks": {"auto": 8, "climb": 2}},
  {"scout": "Ed", "match": 3, "robot": 846, "tasks": {"auto": 8, "cargo": 19, "climb": 2}},
  {"scout": "Di", "match": 3, "robot": 604, "tasks": {"auto": 5, "cargo": 2, "climb": 1}},
  {"scout": "Ed", "match": 3, "robot": 604, "tasks": {"auto": 5, "climb": 1}},
  {"scout": "Ana", "match": 4, "play": 1, "robot": 148, "tasks": {"auto": 6, "cargo": 8, "climb": 12}},
  {"scout": "Di", "match": 4, "play": 2, "robot": 1323, "tasks": {"auto": 3, "cargo": 5, "climb": 18}},
  {"scout": "Cy", "match": 5, "robot": 971, "tasks": {"climb": 15}},
  {"scout": "Ana", "match": 7, "robot": 33, "tasks": {"auto": 2, "climb": 7}},
  {"scout": "Ed", "match": 7, "robot": 33, "tasks": {"auto": 2, "cargo": 10, "climb": 7}},
  {"scout": "Cy", "match": 7, "robot": 148, "tasks": {"auto": 7, "cargo": 13, "climb": 15}},
  {"scout": "Ed", "match": 7, "robot": 148, "tasks": {"auto": 7, "climb": 15}},
  {"scout": "Di", "match": 7, "robot": 846, "tasks": {"auto": 2, "cargo": 19, "climb": 7}},
  {"scout": "Bo", "match": 8, "robot": 2056, "tasks": {"auto": 8, "cargo": 20, "climb": 9}},
  {"scout": "Ed", "match": 8, "robot": 2056, "tasks": {"auto": 8, "cargo": 20, "climb": 9}},
  {"scout": "Cy", "match": 9, "robot": 1678, "tasks": {"cargo": 13, "climb": 10}},
  {"scout": "Di", "match": 8, "robot": 971, "tasks": {"auto": 7, "cargo": 6, "climb": 17}},
  {"scout": "Di", "match": 9, "robot": 2056, "tasks": {"auto": 6, "cargo": 19, "climb": 11}},
  {"scout": "Ed", "match": 9, "robot": 2056, "tasks": {"auto": 6, "cargo": 19, "climb": 11}},
  {"scout": "Bo", "match": 10, "robot": 254, "tasks": {"auto": 3, "cargo": 33, "climb": 1}},
  {"scout": "Di", "match": 10, "robot": 1323, "tasks": {"auto": 0, "cargo": 1, "climb": 15}},
  {"scout": "Ana", "match": 12, "robot": 118, "tasks": {"auto": 6, "cargo": 28, "climb": 0}},
  {"scout": "Ed", "match": 12, "robot": 118, "tasks": {"cargo": 28}},
  {"scout": "Bo", "match": 12, "robot": 33, "tasks": {"auto": 0, "cargo": 6}},
  {"scout": "Ed", "match": 12, "robot": 33, "tasks": {"auto": 0}},
  {"scout": "Cy", "match": 12, "robot": 604, "tasks": {"auto": 0, "climb": 3}},
  {"scout": "Ana", "match": 13, "robot": 2056, "tasks": {"climb": 8}},
  {"scout": "Bo", "match": 13, "robot": 971, "tasks": {"auto": 10, "cargo": 7, "climb": 17}},
  {"scout": "Ed", "match": 13, "robot": 971, "tasks": {"auto": 10, "cargo": 7, "climb": 17}},
  {"scout": "Cy", "match": 13, "robot": 148, "tasks": {"auto": 10, "climb": 15}}
]}
