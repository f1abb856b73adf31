Repair trends as of 2026-12-31

In service:  7 assets, 2 deteriorating
On record:   63 failures, from 95 requests
Next year:   11.3 repair visits expected

Deteriorating assets
Rank  Asset      Type      Last year  Next year   p-value
   1  Boiler A   boiler            3        4.0    <0.001
   2  West lift  elevator          2        4.0     0.011
Of the 5 tested, bad luck alone would put about 0.13 on this list.

All assets in service
Asset         Type       Age  Failures  Quiet days  Verdict        p-value  Shape  Next year   Rate
Boiler A      boiler    10.2        11          42  deteriorating   <0.001   3.35        4.0   own
Boiler B      boiler     9.3         6         744  no trend         0.844   1.09        0.6   own
Boiler C      boiler     2.2         1          16  -                    -      -        0.4   type
East lift     elevator   7.8        14           6  no trend         0.628   0.55        1.8   own
West lift     elevator   7.8        13         153  deteriorating    0.011   2.24        4.0   own
Booster pump  pump       5.6         6        1450  improving       <0.001   0.21        0.2   own
Sump pump     pump       6.7         3         617  -                    -      -        0.2   type

Equipment types
Type      In service  Years on record  Failures  Shape  Next year
boiler             3             30.7        27   2.31        5.1
elevator           2             15.6        27   0.89        5.8
pump               2             12.4         9   0.29        0.4

Average cumulative repairs: boiler
At age  Units  Failures  Average total
     0      4         0           0.00
     1      4         1           0.25  #
     2      4         2           0.83  ####
     3      3         1           1.17  #####
     4      3         3           2.17  ########
     5      3         2           2.83  ###########
     6      3         4           4.17  ################
     7      3         3           5.17  ###################
     8      3         7           7.50  ############################
     9      2         3          10.00  #####################################
    10      1         1          11.00  ########################################

Average cumulative repairs: elevator
At age  Units  Failures  Average total
     0      2         5           2.50  ########
     1      2         2           3.50  ###########
     2      2         0           3.50  ###########
     3      2         3           5.00  ###############
     4      2         5           7.50  #######################
     5      2         1           8.00  ########################
     6      2         5          10.50  ################################
     7      2         6          13.50  ########################################

Average cumulative repairs: pump
At age  Units  Failures  Average total
     0      2         5           2.50  #######################
     1      2         2           3.50  ################################
     2      2         0           3.50  ################################
     3      2         1           4.00  ####################################
     4      2         0           4.00  ####################################
     5      2         1           4.50  ########################################
     6      1         0           4.50  ########################################

Notes
- Ages are in years. A shape above 1 is a failure rate that rises with age.
- An asset with fewer than 5 failures gets its type's rate and no verdict.
- An asset with no trend is projected at its own average rate.
- Read as replacements, since the name is repeated: Boiler C (line 5).
