day  ammonia  nitrite  filter g/day  feed in kg, # served and . held back
  1     0.55     0.36          1389  ########
  2     0.56     0.38          1426  ########
  3     0.55     0.37          1462  ########
  4     0.55     0.37          1497  ########
  5     0.54     0.36          1530  ########
  6     0.54     0.36          1561  ########
  7     0.54     0.36          1592  ########
  8     0.53     0.35          1621  ########
  9     0.53     0.35          1650  ########
 10     1.01     0.76          1792  #################......  (nitrite)
 11     0.68     0.71          1958  ##############.........  (nitrite)
 12     0.83     0.74          2135  ##################.....  (nitrite)
 13     0.82     0.77          2325  ##################.....  (nitrite)
 14     0.77     0.73          2530  ####################....  (nitrite)
 15     0.79     0.73          2744  #####################...  (nitrite)
 16     0.81     0.73          2977  #######################.  (nitrite)
 17     0.78     0.70          3218  ########################
 18     0.72     0.63          3444  #########################
 19     0.68     0.58          3653  #########################
 20     0.65     0.54          3847  #########################
 21     0.63     0.50          4028  #########################
 22     0.61     0.47          4198  ##########################
 23     0.59     0.45          4357  ##########################
 24     0.58     0.43          4506  ##########################
 25     0.57     0.42          4647  ##########################
 26     0.56     0.40          4780  ###########################
 27     0.56     0.39          4906  ###########################
 28     0.55     0.38          5026  ###########################
 29     0.55     0.37          5141  ###########################
 30     0.54     0.36          5251  ############################

if stopped                tank 0              tank 1              tank 2
pump 0           85 min (oxygen)          over a day          over a day
pump 1                over a day          over a day     28 min (oxygen)
both             85 min (oxygen)     66 min (oxygen)     28 min (oxygen)

hour  oxygen  ammonia  in tank 2, after one more meal
   0    9.62     0.73
   2    8.50     0.95
   4    8.36     1.04
   6    8.90     0.93
   8    9.61     0.73
  10   10.26     0.53
  12   10.79     0.37
