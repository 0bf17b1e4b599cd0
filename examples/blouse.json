{
  "armhole": [
    [[0, 0], [35, 0], [58, 25], [58, 70], [58, 110], [50, 150], [38, 185]],
    [[0, 0], [28, 2], [48, 35], [48, 85], [48, 125], [44, 165], [36, 200]]
  ],
  "cap": [
    [0, 0],
    [35, 0], [55, 20], [72, 52],
    [92, 90], [115, 120], [165, 120],
    [215, 120], [240, 92], [264, 56],
    [284, 26], [305, 0], [340, 0]
  ],
  "ease": 25,
  "tolerance": 0.1,
  "cap_height": {"min": 110, "max": 160},
  "notches": {"front": 80, "back": 95}
}
