asset,type,in_service,Replacement cost
Boiler A,boiler,2019-01-01,"$38,000"
Boiler B,boiler,2021-01-01,38000
Lift,elevator,2021-01-01,120000
