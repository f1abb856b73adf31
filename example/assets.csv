asset,type,in_service
Boiler A,boiler,2016-10-03
Boiler B,boiler,2017-09-18
Boiler C,boiler,2015-11-02
Boiler C,boiler,2024-10-14
East lift,elevator,2019-03-11
West lift,elevator,2019-03-11
Booster pump,pump,2021-05-10
Sump pump,pump,2020-04-06
