{
  "cap": [
    [0, 0],
    [35, 0],
    [55, 23.340250651041664],
    [72, 60.68465169270833],
    [92, 105.0311279296875],
    [115, 140.04150390625],
    [165, 140.04150390625],
    [215, 140.04150390625],
    [240, 107.36515299479166],
    [264, 65.35270182291666],
    [284, 30.342325846354164],
    [305, 0],
    [340, 0]
  ],
  "front_notch": [62.78768997576639, 42.5074627202036],
  "back_notch": [269.22861266525683, 56.37590209633394],
  "cap_height": 140.04150390625,
  "armhole_length": 442.66659943332047,
  "cap_length": 467.66194064098363,
  "error": -0.004658792336840634
}
