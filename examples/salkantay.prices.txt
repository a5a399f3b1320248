Salkantay and the Inca Trail, 6 days, in USD

Clients  Porters  Animals  Total crew  List price  Discount  Per person
      2        6        3           9    1,889.65      0.00    1,889.65
      3        7        3          10    1,461.20      0.00    1,461.20
      4        8        3          11    1,246.97      0.00    1,246.97
      5        9        4          12    1,132.58      0.00    1,132.58
      6       10        4          13    1,082.62     54.13    1,028.49
      7       11        4          14    1,014.29     50.71      963.58
      8       12        4          15      986.61     49.33      937.28
      9       13        5          18    1,021.99     51.09      970.90
     10       14        6          19      987.29     78.98      908.31
     11       16        7          21      977.60     78.20      899.40
     12       17        7          22      946.49     75.71      870.78
