Repair trends as of 2026-12-31

In service:  3 assets, 1 deteriorating
On record:   15 failures, from 16 requests
Next year:   8.8 repair visits expected
Budget:      13,531 expected, 20,047 in a bad year

Deteriorating assets
Rank  Asset     Type    Last year  Next year   p-value
   1  Boiler A  boiler          4        6.1     0.001
Of the 2 tested, bad luck alone would put about 0.05 on this list.

Budget by type
Type      Last year  Next year  Bad year
boiler        8,171     12,002    18,044
elevator        560      1,530     3,967

Budget by asset
Asset     Type      Last year  Next year  Per failure  Price
Boiler A  boiler        7,551      9,969        1,634  own
Boiler B  boiler          620      2,033        1,353  type
Lift      elevator        560      1,530        1,312  own

Replace or keep
Asset     Type       Keep    New  Replacement  Payback
Boiler A  boiler    4,084    193       38,000      9.8
Lift      elevator  1,312  1,803      120,000      >30
Keep and New are a year's repairs, and Payback is in years.

All assets in service
Asset     Type      Age  Failures  Quiet days  Verdict        p-value  Shape  Next year   Rate
Boiler A  boiler    8.0         6          31  deteriorating    0.001   5.96        6.1   own
Boiler B  boiler    6.0         2         323  -                    -      -        1.5   type
Lift      elevator  6.0         7         163  no trend         0.827   0.83        1.2   own

Equipment types
Type      In service  Years on record  Failures  Shape  Next year
boiler             2             14.0         8   3.39        7.6
elevator           1              6.0         7   0.83        1.2

Average cumulative repairs: boiler
At age  Units  Failures  Average total
     0      2         0           0.00
     1      2         0           0.00
     2      2         1           0.50  ####
     3      2         0           0.50  ####
     4      2         0           0.50  ####
     5      2         2           1.50  ##########
     6      1         1           2.50  ################
     7      1         4           6.50  ########################################

Average cumulative repairs: elevator
At age  Units  Failures  Average total
     0      1         1           1.00  ######
     1      1         2           3.00  ##################
     2      1         1           4.00  #######################
     3      1         1           5.00  #############################
     4      1         1           6.00  ###################################
     5      1         1           7.00  ########################################

Notes
- Ages are in years. A shape above 1 is a failure rate that rises with age.
- An asset with fewer than 5 failures gets its type's rate and no verdict.
- An asset with no trend is projected at its own average rate.
- Failures with a cost: 14 of 15.
- Costs in the file come to 18,691.00: 18,691.00 on units in service, 0.00 on former units, and 0.00 in no failure on record.
- A bad year allows for luck, and not for wrong rates or rising prices.
