// The files that the tests of whole commands import. Each has two series.

// GDP is extended, revised and partly withdrawn. CPI is rebased in May, but not for February.
pub const basic = """
  released,series,period,value,base
  2024-01-25,GDP,2023-Q3,4.90,
  2024-01-25,GDP,2023-Q4,3.3,
  2024-02-28,GDP,2023-Q3,4.90,
  2024-02-28,GDP,2023-Q4,3.2,
  2024-04-25,GDP,2023-Q3,withdrawn,
  2024-04-25,GDP,2023-Q4,3.45,
  2024-04-25,GDP,2024-Q1,-0.0,
  2024-04-10,CPI,2024-02,130.0,2015
  2024-04-10,CPI,2024-03,131.0,2015
  2024-04-20,CPI,2024-03,131.4,2015
  2024-05-15,CPI,2024-03,109.5,2020
  2024-06-12,CPI,2024-03,109.3,2020
  """

// GDP has a gap, a rebasing and a withdrawal. NET has a repeat, and a figure below zero.
pub const for_rates = """
  released,series,period,value,base
  2024-01-25,GDP,2022-Q4,98.0,2015
  2024-01-25,GDP,2023-Q3,100.0,2015
  2024-01-25,GDP,2023-Q4,101.0,2015
  2024-02-28,GDP,2023-Q3,100.2,2015
  2024-03-28,GDP,2023-Q4,101.00,2015
  2024-04-25,GDP,2023-Q3,80.0,2020
  2024-04-25,GDP,2023-Q4,81.0,2020
  2024-04-25,GDP,2024-Q1,81.4,2020
  2024-05-30,GDP,2024-Q1,withdrawn,
  2024-06-27,GDP,2024-Q1,81.2,2020
  2024-03-10,NET,2024-01,800,
  2024-03-10,NET,2024-02,801,
  2024-04-10,NET,2024-03,800.99,
  2024-05-10,NET,2024-02,801,
  2024-05-10,NET,2024-04,-5,
  """

// GDP's 2023-Q3 is revised and put back. JOBS gains a digit, and reinstates one of two withdrawals.
pub const for_since = """
  released,series,period,value,base
  2024-01-25,GDP,2023-Q2,99.0,2015
  2024-01-25,GDP,2023-Q3,100.0,2015
  2024-01-25,GDP,2023-Q4,101.0,2015
  2024-02-28,GDP,2023-Q3,100.2,2015
  2024-02-28,GDP,2023-Q4,101.3,2015
  2024-03-28,GDP,2023-Q3,100.0,2015
  2024-03-28,GDP,2023-Q4,100.75,2015
  2024-04-25,GDP,2024-Q1,101.5,2015
  2024-01-10,JOBS,2023-10,4.0,
  2024-01-10,JOBS,2023-11,4.1,
  2024-01-10,JOBS,2023-12,4.2,
  2024-02-09,JOBS,2023-10,4.00,
  2024-02-09,JOBS,2023-11,withdrawn,
  2024-02-09,JOBS,2023-12,withdrawn,
  2024-03-08,JOBS,2023-12,4.4,
  """
