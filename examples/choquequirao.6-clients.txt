Choquequirao, 7 days, in USD, for 6 clients

Day                Total crew  Porters  Animals  Cargo kg  Heaviest porter  Heaviest animal
  1  Saywite               13       11        0   270.000           25.000                -
  2  Capuliyoc              4        0        6   270.900                -           50.000
  3  Santa Rosa             4        0        6   245.500                -           50.000
  4  Choquequirao           4        0        6   220.100                -           50.000
  5  Maizal                 4        0        6   194.700                -           50.000
  6  Yanama                 4        0        6   169.300                -           50.000
  7  Totora                 4        0        6   143.900                -           50.000

Wages                       2,134.00
Animal hire                   720.00
Food and fodder             1,024.00
Permits                       852.00
Transport                     770.00
Agent commission              785.70
Margin, after any discount  1,178.66
Group total                 7,464.36

List price per person       1,309.53
Discount                       65.47
Price per person            1,244.06

Note: the costs include 830.00 for walks home
