date,level
1998-12-31,1000.00
1999-01-31,994.20
1999-02-28,1011.71
1999-03-31,1002.79
1999-04-30,1020.65
1999-05-31,1008.07
1999-06-30,1026.29
1999-07-31,1057.52
1999-08-31,1062.98
1999-09-30,1103.52
1999-10-31,1096.29
1999-11-30,1106.44
1999-12-31,1109.83
2000-01-31,1124.97
2000-02-29,1149.53
2000-03-31,1136.53
2000-04-30,1124.79
2000-05-31,1113.22
2000-06-30,1112.01
2000-07-31,1165.78
2000-08-31,1180.30
2000-09-30,1164.15
2000-10-31,1150.10
2000-11-30,1133.15
2000-12-31,1124.69
2001-01-31,1138.77
2001-02-28,1135.95
2001-03-31,1134.71
2001-04-30,1136.40
2001-05-31,1145.82
2001-06-30,1130.57
2001-07-31,1131.19
2001-08-31,1142.18
2001-09-30,1139.52
2001-10-31,1131.09
2001-11-30,1117.49
2001-12-31,1086.21
2002-01-31,1088.59
2002-02-28,1095.02
2002-03-31,1096.78
2002-04-30,1089.57
2002-05-31,1102.45
2002-06-30,1086.70
2002-07-31,1081.37
2002-08-31,1076.68
2002-09-30,1109.02
2002-10-31,1101.55
2002-11-30,1086.21
2002-12-31,1072.81
2003-01-31,1079.80
2003-02-28,1101.35
2003-03-31,1109.74
2003-04-30,1138.88
2003-05-31,1125.67
2003-06-30,1146.80
2003-07-31,1179.77
2003-08-31,1199.09
2003-09-30,1201.78
2003-10-31,1241.64
2003-11-30,1269.39
2003-12-31,1281.54
2004-01-31,1342.15
2004-02-29,1370.94
2004-03-31,1398.75
2004-04-30,1403.57
2004-05-31,1443.49
2004-06-30,1476.69
2004-07-31,1460.14
2004-08-31,1466.14
2004-09-30,1494.83
2004-10-31,1530.35
2004-11-30,1545.84
2004-12-31,1580.61
2005-01-31,1591.58
2005-02-28,1597.22
2005-03-31,1646.65
2005-04-30,1651.42
2005-05-31,1678.90
2005-06-30,1749.18
2005-07-31,1739.47
2005-08-31,1784.03
2005-09-30,1764.03
2005-10-31,1767.45
2005-11-30,1809.13
2005-12-31,1803.36
2006-01-31,1802.88
2006-02-28,1813.98
2006-03-31,1816.47
2006-04-30,1858.08
2006-05-31,1844.08
2006-06-30,1869.81
2006-07-31,1862.91
2006-08-31,1845.05
2006-09-30,1892.46
2006-10-31,1954.04
2006-11-30,1957.78
2006-12-31,1959.21
2007-01-31,1939.78
2007-02-28,1990.86
2007-03-31,2036.09
2007-04-30,2034.55
2007-05-31,2030.97
2007-06-30,1995.24
2007-07-31,2009.95
2007-08-31,2024.66
2007-09-30,2047.26
2007-10-31,2082.21
2007-11-30,2010.39
2007-12-31,1967.45
2008-01-31,1940.53
2008-02-29,1897.58
2008-03-31,1865.34
2008-04-30,1811.71
2008-05-31,1792.83
2008-06-30,1759.94
2008-07-31,1698.60
2008-08-31,1666.18
2008-09-30,1622.57
2008-10-31,1598.88
2008-11-30,1549.58
2008-12-31,1518.16
2009-01-31,1500.54
2009-02-28,1473.28
2009-03-31,1497.10
2009-04-30,1506.02
2009-05-31,1527.53
2009-06-30,1559.64
2009-07-31,1579.30
2009-08-31,1604.68
2009-09-30,1633.43
2009-10-31,1638.75
2009-11-30,1637.76
2009-12-31,1662.50
2010-01-31,1677.97
2010-02-28,1691.80
2010-03-31,1738.72
2010-04-30,1757.33
2010-05-31,1787.23
2010-06-30,1797.48
2010-07-31,1790.85
2010-08-31,1797.58
2010-09-30,1829.49
2010-10-31,1881.56
2010-11-30,1931.37
2010-12-31,1914.83
2011-01-31,1915.26
2011-02-28,1946.44
2011-03-31,1979.42
2011-04-30,1979.95
2011-05-31,1930.65
2011-06-30,1875.76
2011-07-31,1871.23
2011-08-31,1885.52
2011-09-30,1826.38
2011-10-31,1834.43
2011-11-30,1853.18
2011-12-31,1889.17
2012-01-31,1864.39
2012-02-29,1872.32
2012-03-31,1885.28
2012-04-30,1897.66
2012-05-31,1903.36
2012-06-30,1927.33
2012-07-31,1905.47
2012-08-31,1925.86
2012-09-30,1959.51
2012-10-31,1980.58
2012-11-30,2008.54
2012-12-31,2025.92
2013-01-31,2014.75
2013-02-28,2035.73
2013-03-31,2048.71
2013-04-30,2075.55
2013-05-31,2117.26
2013-06-30,2157.84
2013-07-31,2155.70
2013-08-31,2140.79
2013-09-30,2149.71
2013-10-31,2190.70
2013-11-30,2179.71
2013-12-31,2164.96
2014-01-31,2173.53
2014-02-28,2162.19
2014-03-31,2224.48
2014-04-30,2246.37
2014-05-31,2287.28
2014-06-30,2306.60
2014-07-31,2301.55
2014-08-31,2342.10
2014-09-30,2368.03
2014-10-31,2383.21
2014-11-30,2412.49
2014-12-31,2412.03
2015-01-31,2416.34
2015-02-28,2477.16
2015-03-31,2526.09
2015-04-30,2550.02
2015-05-31,2535.82
2015-06-30,2539.97
2015-07-31,2539.94
2015-08-31,2582.52
2015-09-30,2567.92
2015-10-31,2597.27
2015-11-30,2622.06
2015-12-31,2617.74
2016-01-31,2651.06
2016-02-29,2664.94
2016-03-31,2742.44
2016-04-30,2769.71
2016-05-31,2809.91
2016-06-30,2833.35
2016-07-31,2858.52
2016-08-31,2876.32
2016-09-30,2866.52
2016-10-31,2908.15
2016-11-30,2875.75
2016-12-31,2909.74
2017-01-31,2875.14
2017-02-28,2846.42
2017-03-31,2874.43
2017-04-30,2902.94
2017-05-31,2881.90
2017-06-30,2882.58
2017-07-31,2918.09
2017-08-31,2960.74
2017-09-30,2991.75
2017-10-31,3100.09
2017-11-30,3069.92
2017-12-31,3085.46
2018-01-31,3069.40
2018-02-28,3084.68
2018-03-31,3063.23
2018-04-30,3112.21
2018-05-31,3118.37
2018-06-30,3153.79
2018-07-31,3169.01
2018-08-31,3225.99
2018-09-30,3203.61
2018-10-31,3191.28
2018-11-30,3170.49
2018-12-31,3253.29
2019-01-31,3300.26
2019-02-28,3297.62
2019-03-31,3322.39
2019-04-30,3388.98
2019-05-31,3368.67
2019-06-30,3381.53
2019-07-31,3397.03
2019-08-31,3410.07
2019-09-30,3469.71
2019-10-31,3444.18
2019-11-30,3511.42
2019-12-31,3506.63
2020-01-31,3488.26
2020-02-29,3268.12
2020-03-31,3121.68
2020-04-30,3158.81
2020-05-31,3242.46
2020-06-30,3262.19
2020-07-31,3353.10
2020-08-31,3460.80
2020-09-30,3536.47
2020-10-31,3653.14
2020-11-30,3689.75
2020-12-31,3828.02
2021-01-31,3914.34
2021-02-28,3941.51
2021-03-31,3893.45
2021-04-30,4027.08
2021-05-31,4097.27
2021-06-30,4168.14
2021-07-31,4180.58
2021-08-31,4248.91
2021-09-30,4211.93
2021-10-31,4225.69
2021-11-30,4203.07
2021-12-31,4242.59
2022-01-31,4194.27
2022-02-28,4150.55
2022-03-31,4154.71
2022-04-30,4076.73
2022-05-31,4023.92
2022-06-30,4048.37
2022-07-31,4077.28
2022-08-31,4005.73
2022-09-30,3979.54
2022-10-31,3925.29
2022-11-30,3951.75
2022-12-31,4081.73
2023-01-31,4113.41
2023-02-28,4119.72
2023-03-31,4184.25
2023-04-30,4214.96
2023-05-31,4215.18
2023-06-30,4240.01
2023-07-31,4245.18
2023-08-31,4291.18
2023-09-30,4467.54
2023-10-31,4510.26
2023-11-30,4677.20
2023-12-31,4729.31
2024-01-31,4746.92
2024-02-29,4730.01
2024-03-31,4685.99
2024-04-30,4706.45
2024-05-31,4792.74
2024-06-30,4900.09
2024-07-31,4953.92
2024-08-31,5000.97
2024-09-30,5010.21
2024-10-31,5021.62
2024-11-30,5143.85
2024-12-31,5094.08
2025-01-31,5100.66
2025-02-28,5166.53
2025-03-31,5158.69
2025-04-30,5224.47
2025-05-31,5262.11
2025-06-30,5288.19
2025-07-31,5291.67
2025-08-31,5329.42
2025-09-30,5213.82
2025-10-31,5239.74
2025-11-30,5225.03
2025-12-31,5104.21
2026-01-31,5099.69
2026-02-28,5024.64
2026-03-31,4883.93
2026-04-30,4767.64
2026-05-31,4675.47
2026-06-30,4628.46
2026-07-31,4577.56
2026-08-31,4590.97
2026-09-30,4649.06
2026-10-31,4675.06
2026-11-30,4719.54
2026-12-31,4733.80
