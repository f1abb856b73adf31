asset,date,Cost
Boiler A,2024-06-10,800
Boiler A,2025-09-02,"$1,450.50"
Boiler A,2026-01-15,300
Boiler A,2026-01-17,"2,100"
Boiler A,2026-05-04,950.5
Boiler A,2026-08-20,1800
Boiler A,2026-11-30,$2400
Boiler B,2023-02-01,400
Boiler B,2026-02-11,620
Lift,2021-05-03,700
Lift,2022-03-14,1250
Lift,2022-12-01,
Lift,2023-10-09,640
Lift,2024-11-18,3900
Lift,2025-05-06,820
Lift,2026-07-21,560
