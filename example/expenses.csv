id,date,category,amount,memo
E-101,2027-01-31,Salaries,5500.00,January payroll
E-102,2027-02-01,Rent,6000.00,First half year
E-103,2027-02-28,Salaries,5500.00,February payroll
E-104,2027-03-09,Travel,640.25,Regional conference
E-105,2027-03-15,Supplies,412.80,Art materials
E-106,2027-04-20,Catering,300.00,Volunteer dinner
E-107,2027-07-01,Rent,6000.00,Second half year
