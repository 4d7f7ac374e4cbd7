grant,total,start,end,category,cap
Community Fund,10000.00,2027-01-01,2027-06-30,Salaries,8000.00
Community Fund,,,,Rent,6000.00
Community Fund,,,,Travel,500.00
Youth Trust,9000.00,2027-01-01,2027-12-31,Salaries,7500.00
Youth Trust,,,,Supplies,2000.00
