released,series,period,value,base
2024-01-25,GDP,2023-Q3,4.90,
2024-01-25,GDP,2023-Q4,3.3,
2024-02-28,GDP,2023-Q4,3.2,
2024-04-25,GDP,2023-Q3,withdrawn,
2024-04-25,GDP,2023-Q4,3.4,
2024-04-25,GDP,2024-Q1,1.6,
2024-04-10,CPI,2024-03,131.0,2015
2024-04-20,CPI,2024-03,131.4,2015
2024-05-15,CPI,2024-03,109.5,2020
2024-06-12,CPI,2024-03,109.3,2020
