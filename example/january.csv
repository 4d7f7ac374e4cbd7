id,date,category,amount,memo
E-101,2027-01-31,Salaries,5500.00,January payroll
