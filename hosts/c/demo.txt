day  ammonia  nitrite  filter g/day  feed in kg, # served and . held back
  1     0.55     0.36          1389  ########
  2     0.56     0.38          1426  ########
  3     0.55     0.37          1462  ########
  4     0.55     0.37          1497  ########
  5     0.54     0.36          1530  ########
  6     0.54     0.36          1561  ########
  7     0.54     0.36          1592  ########
  8     0.53     0.35          1621  ########
  9     0.53     0.35          1650  ########
 10     1.01     0.76          1792  #################......  (nitrite)
 11     0.68     0.71          1958  ##############.........  (nitrite)
 12     0.81     0.73          2134  ##################.....  (nitrite)
 13     0.87     0.77          2326  ###################....  (nitrite)
 14     0.77     0.72          2520  ###################.....  (nitrite)
 15     0.80     0.74          2735  #####################...  (nitrite)
 16     0.76     0.70          2959  ######################..  (nitrite)
 17     0.78     0.70          3194  ########################
 18     0.73     0.64          3422  #########################
 19     0.69     0.58          3633  #########################
 20     0.66     0.54          3829  #########################
 21     0.63     0.51          4011  #########################
 22     0.61     0.48          4182  ##########################
 23     0.60     0.45          4342  ##########################
 24     0.58     0.43          4493  ##########################
 25     0.57     0.42          4634  ##########################
 26     0.56     0.40          4768  ###########################
 27     0.56     0.39          4895  ###########################
 28     0.55     0.38          5016  ###########################
 29     0.55     0.37          5131  ###########################
 30     0.54     0.37          5242  ############################

if stopped                tank 0              tank 1              tank 2
pump 0           85 min (oxygen)          over a day          over a day
pump 1                over a day          over a day     28 min (oxygen)
both             85 min (oxygen)     66 min (oxygen)     28 min (oxygen)

hour  oxygen  ammonia  in tank 2, after one more meal
   0    9.62     0.73
   2    8.50     0.95
   4    8.37     1.04
   6    8.91     0.93
   8    9.61     0.73
  10   10.26     0.53
  12   10.79     0.37
