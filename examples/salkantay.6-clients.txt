Salkantay and the Inca Trail, 6 days, in USD, for 6 clients

Day                      Total crew  Porters  Animals  Cargo kg  Heaviest porter  Heaviest animal
  1  Soraypampa                   3        0        4   175.400                -           50.000
  2  Incachiriasca pass           3        0        4   155.100                -           50.000
  3  Paucarcancha                 3        0        4   134.800                -           50.000
  4  Dead Woman's Pass           12       10        0   237.100           25.000                -
  5  Wiñay Wayna                 12       10        0   214.900           25.000                -
  6  Machu Picchu                12       10        0   192.700           25.000                -

Wages                       1,920.00
Animal hire                   180.00
Food and fodder               837.00
Permits                       840.00
Transport                     770.00
Agent commission              649.56
Margin, after any discount    974.38
Group total                 6,170.94

List price per person       1,082.62
Discount                       54.13
Price per person            1,028.49
