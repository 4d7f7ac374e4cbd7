PLAN
Expense  Date        Category      Cost  Paid by             Share
E-101    2027-01-31  salaries  5,500.00  Community Fund   3,500.00
E-101    2027-01-31  salaries  5,500.00  Youth Trust      2,000.00
E-102    2027-02-01  rent      6,000.00  Community Fund   6,000.00
E-103    2027-02-28  salaries  5,500.00  Youth Trust      5,500.00
E-104    2027-03-09  travel      640.25  Community Fund     500.00
E-105    2027-03-15  supplies    412.80  Youth Trust        412.80
Total                                                    17,912.80

UNCOVERED COSTS
Expense  Date        Category      Cost  Uncovered  Why
E-104    2027-03-09  travel      640.25     140.25  its grants are at their caps or totals
E-106    2027-04-20  catering    300.00     300.00  no grant has this category
E-107    2027-07-01  rent      6,000.00   6,000.00  outside its grants' dates
Total                                     6,440.25

RETURNED TO FUNDERS
Grant           Ends          Granted      Spent  Returned
Community Fund  2027-06-30  10,000.00  10,000.00      0.00
Youth Trust     2027-12-31   9,000.00   7,912.80  1,087.20
Total                       19,000.00  17,912.80  1,087.20
