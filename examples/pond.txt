Wages as corrected on 2026-06-27

CREW north, 2026-03-02 to 2026-03-04
Pit  Soil  Metres         Cubic metres    Rate    Value
P1   hard  10 x 4 x 0.75            30  160.00  4800.00
Earnings: 4800.00
Worker      Days    Share  Top-up     Wage    Paid
W1 Asha        3  1800.00    0.00  1800.00  900.00
W2 Bhanu       3  1800.00    0.00  1800.00  900.00
W3 Chandra     2  1200.00    0.00  1200.00  600.00

CREW south, 2026-03-02 to 2026-03-04
Pit  Soil  Metres       Cubic metres    Rate    Value
P2   soft  6 x 3 x 0.8          14.4  110.00  1584.00
Earnings: 1584.00
Worker      Days   Share  Top-up    Wage    Paid
W3 Chandra     1  243.69    6.31  250.00  330.00
W4 Devi        3  731.08   18.92  750.00  990.00
W5 Eshwar    2.5  609.23   15.77  625.00  660.00

ARREARS TO PAY
Worker      Crew   Days late  Arrears  Compensation    Total
W1 Asha     north        100   900.00         45.00   945.00
W2 Bhanu    north        100   900.00         45.00   945.00
W3 Chandra  north        100   600.00         30.00   630.00
Total                         2400.00        120.00  2520.00

TO RECOVER FROM WORKERS WHO WERE OVERPAID
Worker      Crew   Amount
W3 Chandra  south   80.00
W4 Devi     south  240.00
W5 Eshwar   south   35.00
Total              355.00

TO RECOVER FROM WHOEVER DREW PAY IN A FALSE NAME, AND NOT FROM THE WORKERS
Name used  Crew   Paid on     Amount
W9 Gopal   north  2026-03-16  900.00
Total                         900.00
