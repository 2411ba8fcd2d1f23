{"tasks": ["auto", "cargo", "climb"], "results": [
  {"match": 1, "groups": [{"robots": [971, 604], "score": {"tasks": {"auto": 12, "cargo": 4, "climb": 21}, "penalty_points": 0}}, {"robots": [254, 118], "score": {"tasks": {"auto": 7, "cargo": 56, "climb": 0}, "penalty_points": 0}}]},
  {"match": 2, "groups": [{"robots": [148, 33], "score": {"tasks": {"auto": 7, "cargo": 15, "climb": 21}, "penalty_points": 10}}, {"robots": [1678, 2056], "score": {"tasks": {"auto": 17, "cargo": 38, "climb": 20}, "penalty_points": 0}}]},
  {"match": 3, "groups": [{"robots": [1323, 846], "score": {"tasks": {"auto": 8, "cargo": 23, "climb": 18}, "penalty_points": 0}}, {"robots": [33, 604], "score": {"tasks": {"auto": 10, "cargo": 10, "climb": 4}, "penalty_points": 10}}]},
  {"match": 4, "groups": [{"robots": [148, 254], "score": {"tasks": {"auto": 14, "cargo": 35, "climb": 12}, "penalty_points": 0}}, {"robots": [846, 1323], "score": {"tasks": {"auto": 4, "cargo": 18, "climb": 17}, "penalty_points": 0}}]},
  {"match": 4, "play": 2, "groups": [{"robots": [148, 254], "score": {"tasks": {"auto": 10, "cargo": 38, "climb": 15}, "penalty_points": 10}}, {"robots": [846, 1323], "score": {"tasks": {"auto": 6, "cargo": 23, "climb": 21}, "penalty_points": 10}}]},
  {"match": 5, "groups": [{"robots": [1678, 118], "score": {"tasks": {"auto": 13, "cargo": 40, "climb": 11}, "penalty_points": 0}}, {"robots": [971, 2056], "score": {"tasks": {"auto": 15, "cargo": 26, "climb": 22}, "penalty_points": 0}}]},
  {"match": 6, "groups": [{"robots": [1678, 254], "score": {"tasks": {"auto": 16, "cargo": 46, "climb": 16}, "penalty_points": 0}}, {"robots": [971, 118], "score": {"tasks": {"auto": 10, "cargo": 33, "climb": 19}, "penalty_points": 0}}]},
  {"match": 7, "groups": [{"robots": [33, 1323], "score": {"tasks": {"auto": 4, "cargo": 33, "climb": 23}, "penalty_points": 10}}, {"robots": [148, 846], "score": {"tasks": {"auto": 9, "cargo": 32, "climb": 22}, "penalty_points": 0}}]},
  {"match": 7, "revision": 1, "groups": [{"robots": [33, 1323], "score": {"tasks": {"auto": 4, "cargo": 13, "climb": 23}, "penalty_points": 10}}, {"robots": [148, 846], "score": {"tasks": {"auto": 9, "cargo": 32, "climb": 22}, "penalty_points": 0}}]},
  {"match": 8, "groups": [{"robots": [604, 2056], "score": {"tasks": {"auto": 14, "cargo": 22, "climb": 9}, "penalty_points": 0}}, {"robots": [1678, 971], "score": {"tasks": {"auto": 16, "cargo": 19, "climb": 27}, "penalty_points": 0}}]},
  {"match": 9, "groups": [{"robots": [33, 604], "score": {"tasks": {"auto": 5, "cargo": 11, "climb": 12}, "penalty_points": 0}}, {"robots": [148, 2056], "score": {"tasks": {"auto": 11, "cargo": 29, "climb": 25}, "penalty_points": 0}}]},
  {"match": 10, "groups": [{"robots": [846, 254], "score": {"tasks": {"auto": 7, "cargo": 49, "climb": 7}, "penalty_points": 0}}, {"robots": [118, 1323], "score": {"tasks": {"auto": 5, "cargo": 29, "climb": 15}, "penalty_points": 10}}]},
  {"match": 11, "groups": [{"robots": [7101, 7102], "score": {"tasks": {"auto": 8, "cargo": 12, "climb": 16}, "penalty_points": 0}}, {"robots": [33, 604], "score": {"tasks": {"auto": 5, "cargo": 15, "climb": 9}, "penalty_points": 0}}]},
  {"match": 12, "groups": [{"robots": [118, 33], "score": {"tasks": {"auto": 6, "cargo": 34, "climb": 5}, "penalty_points": 0}}, {"robots": [604, 254], "score": {"tasks": {"auto": 9, "cargo": 32, "climb": 3}, "penalty_points": 0}}]},
  {"match": 13, "groups": [{"robots": [2056, 971], "score": {"tasks": {"auto": 21, "cargo": 27, "climb": 25}, "penalty_points": 10}}, {"robots": [148, 1323], "score": {"tasks": {"auto": 13, "cargo": 13, "climb": 32}, "penalty_points": 10}}]},
  {"match": 14, "groups": [{"robots": [1678, 846]}, {"robots": [148, 2056]}]},
  {"match": 15, "groups": [{"robots": [1678, 118]}, {"robots": [971, 254]}]},
  {"match": 16, "groups": [{"robots": [1323, 604]}, {"robots": [33, 846]}]},
  {"match": 17, "groups": [{"robots": [7101, 971]}, {"robots": [7102, 846]}]}
]}
