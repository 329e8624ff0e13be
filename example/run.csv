time,distance
0,0.0
1,1.0
8,17.9
14,33.3
19,47.3
21,53.2
29,76.9
30,79.9
31,83.2
32,86.5
40,111.9
43,121.7
51,146.9
56,161.7
61,178.5
64,188.5
66,195.0
73,216.5
78,231.7
84,250.6
89,265.9
92,274.9
94,281.1
96,287.2
98,293.4
101,302.2
102,305.1
109,325.0
111,331.2
116,346.0
119,354.6
122,362.9
127,378.3
132,391.9
133,394.6
134,397.4
139,412.3
142,420.6
149,439.9
156,460.5
158,466.3
166,491.1
173,514.2
179,531.3
183,542.7
186,552.0
193,574.1
199,591.9
205,610.9
213,632.5
216,641.0
222,658.9
227,675.0
232,690.3
238,708.5
244,726.9
247,736.1
249,742.4
253,754.7
261,779.4
264,788.7
266,794.8
267,797.8
271,810.1
275,822.2
278,831.4
286,854.7
294,876.2
300,894.4
308,919.3
314,938.0
315,940.8
317,946.5
321,957.4
328,977.7
333,993.0
340,1015.8
346,1035.2
349,1044.4
357,1069.3
363,1088.7
369,1106.4
376,1125.8
380,1137.6
386,1156.0
390,1168.7
397,1190.0
404,1211.3
410,1229.8
411,1233.0
417,1252.4
419,1258.1
420,1260.9
465,1260.9
466,1262.2
468,1267.0
473,1287.2
478,1310.0
483,1333.9
489,1361.7
490,1366.0
493,1379.2
496,1392.3
502,1418.8
510,1454.8
518,1490.1
520,1498.9
521,1503.4
529,1539.4
537,1577.5
538,1582.4
545,1614.5
547,1624.0
552,1647.0
557,1664.8
559,1669.9
566,1686.2
573,1702.1
581,1718.4
585,1727.6
587,1732.2
594,1746.8
599,1757.8
605,1770.7
608,1777.4
615,1794.7
616,1797.2
618,1802.2
621,1809.6
623,1814.3
628,1825.4
635,1839.9
638,1846.8
645,1863.4
647,1870.7
653,1896.5
657,1914.7
662,1937.7
664,1947.0
672,1985.5
679,2017.3
686,2047.9
691,2069.2
699,2103.4
704,2125.9
711,2156.5
716,2179.1
724,2215.2
731,2248.0
739,2274.7
747,2294.6
750,2301.7
756,2316.3
761,2329.3
765,2339.4
770,2351.9
776,2368.1
778,2373.5
785,2392.2
792,2409.8
794,2414.5
795,2416.8
798,2423.5
800,2427.8
803,2434.9
806,2441.5
813,2456.9
818,2469.2
824,2484.1
829,2502.1
834,2521.9
842,2557.4
847,2581.3
854,2614.6
860,2644.0
861,2648.7
864,2662.7
871,2692.3
872,2696.8
877,2718.4
880,2731.1
887,2761.1
892,2783.1
893,2787.3
896,2800.0
904,2834.6
907,2847.7
915,2883.4
919,2895.9
921,2900.9
923,2905.8
928,2918.0
929,2920.4
934,2932.1
935,2934.2
943,2951.5
945,2955.8
946,2958.1
954,2978.5
959,2991.3
960,2994.1
968,3012.7
975,3026.9
979,3034.7
987,3052.6
993,3066.0
996,3072.4
997,3074.8
999,3079.5
1001,3084.4
1009,3103.5
1012,3111.2
1013,3113.8
1018,3125.1
1020,3129.9
1025,3141.2
1026,3143.2
1033,3158.9
1034,3161.1
1042,3178.5
1044,3182.8
1052,3200.8
1055,3208.3
1058,3215.7
1059,3218.0
1067,3236.7
1070,3243.7
1071,3246.0
1074,3252.7
1077,3260.1
1078,3262.7
1080,3267.9
1083,3274.9
1084,3277.0
1090,3289.5
1096,3302.9
1104,3321.5
1112,3338.8
1115,3344.9
1122,3358.5
1125,3364.5
1130,3374.4
1131,3376.6
1135,3385.5
1142,3400.4
1148,3414.9
1155,3430.2
1163,3448.9
1170,3466.1
1175,3479.2
1183,3501.2
1185,3509.0
1189,3524.8
1192,3537.5
1200,3572.7
1202,3581.4
1205,3594.5
1208,3607.8
1215,3638.7
1222,3668.7
1230,3702.5
1238,3735.8
1241,3748.8
1242,3753.2
1246,3771.0
1254,3804.7
1262,3839.1
1269,3870.6
1277,3899.7
1281,3909.5
1287,3924.3
1289,3929.1
1293,3938.0
1300,3954.1
1305,3965.9
1311,3979.6
1318,3996.6
1325,4012.6
1333,4031.6
1340,4050.9
1346,4066.2
1348,4071.4
1351,4079.1
1357,4094.5
1365,4113.1
1369,4124.2
1377,4158.0
1381,4175.8
1384,4189.7
1386,4199.2
1387,4203.9
1393,4231.4
1397,4249.7
1403,4277.5
1410,4311.3
1416,4339.5
1420,4357.9
1425,4381.1
1431,4408.4
1435,4426.6
1443,4462.8
1450,4493.8
1452,4503.2
1460,4533.6
1461,4536.4
1467,4553.3
1474,4572.2
1482,4596.3
1485,4604.5
1487,4609.7
1492,4623.2
1493,4625.8
1499,4642.0
1502,4650.0
1504,4655.4
1506,4661.0
1514,4684.5
1518,4696.4
1523,4709.8
1527,4721.7
1528,4724.8
1533,4740.2
1534,4743.1
1539,4757.9
1546,4777.6
1551,4792.7
1557,4809.8
1560,4817.8
1564,4829.0
1572,4850.6
1574,4856.1
1582,4878.4
1583,4881.3
1586,4889.1
1590,4899.9
1591,4902.9
1594,4912.1
1597,4921.2
1600,4929.9
1601,4932.6
1609,4953.6
1612,4961.8
1613,4964.5
1617,4975.2
1623,4991.8
1624,4994.5
1626,4999.9
1629,5007.3
1634,5020.2
1639,5034.1
1643,5044.5
1648,5058.6
1655,5076.5
1659,5087.5
1667,5110.5
1669,5116.5
1674,5132.0
1680,5148.6
1683,5157.2
1687,5168.2
1694,5187.1
1698,5199.0
1705,5218.1
1706,5220.9
1709,5228.7
1715,5244.7
1721,5263.1
1723,5268.6
1725,5273.9
1732,5293.3
1734,5298.6
1737,5306.4
1739,5311.5
1744,5323.9
1745,5326.5
1748,5334.7
1749,5337.3
