asset,date,fixed
Boiler C,2018-12-05,
East lift,2019-03-12,
East lift,2019-04-11,
Boiler B,2019-06-24,
Boiler B,2019-06-24,
East lift,2019-10-05,
East lift,2019-11-14,
East lift,2020-02-10,
East lift,2020-02-10,
Boiler B,2020-04-18,
East lift,2020-08-29,
West lift,2020-10-05,
Sump pump,2020-10-05,
Sump pump,2020-10-05,
Boiler C,2020-10-20,2020-10-29
Boiler C,2020-10-26,
Booster pump,2021-05-10,
Booster pump,2021-05-12,
Booster pump,2021-05-13,
Booster pump,2021-05-14,
Booster pump,2021-05-24,
Booster pump,2021-06-13,
Booster pump,2021-06-21,
Boiler A,2021-08-04,
Boiler A,2021-08-25,2021-09-03
Boiler A,2021-08-31,
Boiler C,2021-12-15,
Boiler C,2022-01-15,
East lift,2022-04-08,
East lift,2022-04-10,
East lift,2022-06-18,
Booster pump,2022-08-23,2022-09-01
Booster pump,2022-08-29,
Boiler A,2022-10-18,
East lift,2022-12-28,
Booster pump,2023-01-11,
Boiler B,2023-03-14,
Boiler B,2023-03-14,
Sump pump,2023-04-07,
Sump pump,2023-04-07,
West lift,2023-06-19,
West lift,2023-07-02,2023-07-11
West lift,2023-07-08,
Boiler C,2023-08-18,2023-08-27
Boiler C,2023-08-24,
Boiler B,2023-08-29,
West lift,2023-10-08,
West lift,2023-10-10,
Boiler B,2023-11-12,
West lift,2024-01-30,
West lift,2024-01-30,
West lift,2024-03-03,
West lift,2024-03-05,
Boiler C,2024-03-18,
Boiler C,2024-03-18,
Boiler C,2024-07-08,
Boiler C,2024-07-09,
Boiler A,2024-09-30,
Boiler C,2024-10-08,
Boiler C,2024-10-14,
Boiler B,2024-12-08,2024-12-17
Boiler B,2024-12-14,
Boiler A,2025-01-16,
West lift,2025-02-01,
West lift,2025-02-01,
West lift,2025-02-03,
East lift,2025-04-08,2025-04-17
East lift,2025-04-14,
Sump pump,2025-04-22,
Sump pump,2025-04-23,
Boiler A,2025-07-22,
Boiler A,2025-07-22,
Boiler A,2025-08-14,
West lift,2025-09-11,
West lift,2025-09-13,
West lift,2025-09-21,
West lift,2025-10-09,
West lift,2025-10-09,
Boiler A,2025-11-21,
Boiler A,2025-11-22,
West lift,2025-12-12,
West lift,2026-04-05,2026-04-14
West lift,2026-04-11,
Boiler A,2026-06-04,
Boiler A,2026-06-04,
West lift,2026-07-31,
West lift,2026-07-31,
East lift,2026-09-19,
Boiler A,2026-09-30,
East lift,2026-10-20,
Boiler A,2026-11-19,
East lift,2026-11-19,
Boiler C,2026-12-15,
East lift,2026-12-25,
East lift,2026-12-25,
