date,value,contribution,payout
1998-12-31,820000000,,
1999-01-31,814253000,2600000,2900000
1999-02-28,828531000,2600000,2900000
1999-03-31,821778000,2600000,2900000
1999-04-30,831447000,2600000,2900000
1999-05-31,825698000,2600000,2900000
1999-06-30,837512000,2600000,2900000
1999-07-31,857274000,2600000,2900000
1999-08-31,861858000,2600000,2900000
1999-09-30,892325000,2600000,2900000
1999-10-31,890390000,2600000,2900000
1999-11-30,897107000,2600000,2900000
1999-12-31,899508000,2600000,2900000
2000-01-31,907875000,2535000,3030000
2000-02-29,924669000,2535000,3030000
2000-03-31,912334000,2535000,3030000
2000-04-30,903831000,2535000,3030000
2000-05-31,894869000,2535000,3030000
2000-06-30,892797000,2535000,3030000
2000-07-31,931626000,2535000,3030000
2000-08-31,946219000,2535000,3030000
2000-09-30,933847000,2535000,3030000
2000-10-31,923614000,2535000,3030000
2000-11-30,915460000,2535000,3030000
2000-12-31,911983000,2535000,3030000
2001-01-31,921491000,2472000,3167000
2001-02-28,919032000,2472000,3167000
2001-03-31,919269000,2472000,3167000
2001-04-30,919976000,2472000,3167000
2001-05-31,923368000,2472000,3167000
2001-06-30,915399000,2472000,3167000
2001-07-31,913773000,2472000,3167000
2001-08-31,920968000,2472000,3167000
2001-09-30,917183000,2472000,3167000
2001-10-31,910682000,2472000,3167000
2001-11-30,903219000,2472000,3167000
2001-12-31,884088000,2472000,3167000
2002-01-31,880572000,2410000,3309000
2002-02-28,880805000,2410000,3309000
2002-03-31,879102000,2410000,3309000
2002-04-30,871681000,2410000,3309000
2002-05-31,879584000,2410000,3309000
2002-06-30,863776000,2410000,3309000
2002-07-31,857047000,2410000,3309000
2002-08-31,856276000,2410000,3309000
2002-09-30,870324000,2410000,3309000
2002-10-31,862907000,2410000,3309000
2002-11-30,855075000,2410000,3309000
2002-12-31,845079000,2410000,3309000
2003-01-31,846349000,2350000,3458000
2003-02-28,856350000,2350000,3458000
2003-03-31,858689000,2350000,3458000
2003-04-30,878984000,2350000,3458000
2003-05-31,871473000,2350000,3458000
2003-06-30,883529000,2350000,3458000
2003-07-31,908797000,2350000,3458000
2003-08-31,919036000,2350000,3458000
2003-09-30,927769000,2350000,3458000
2003-10-31,946593000,2350000,3458000
2003-11-30,967928000,2350000,3458000
2003-12-31,974447000,2350000,3458000
2004-01-31,1012654000,2291000,3614000
2004-02-29,1025234000,2291000,3614000
2004-03-31,1035755000,2291000,3614000
2004-04-30,1039468000,2291000,3614000
2004-05-31,1059478000,2291000,3614000
2004-06-30,1079102000,2291000,3614000
2004-07-31,1069553000,2291000,3614000
2004-08-31,1074310000,2291000,3614000
2004-09-30,1093415000,2291000,3614000
2004-10-31,1115352000,2291000,3614000
2004-11-30,1123803000,2291000,3614000
2004-12-31,1141864000,2291000,3614000
2005-01-31,1148495000,2234000,3777000
2005-02-28,1143953000,2234000,3777000
2005-03-31,1175311000,2234000,3777000
2005-04-30,1182170000,2234000,3777000
2005-05-31,1197599000,2234000,3777000
2005-06-30,1240432000,2234000,3777000
2005-07-31,1243648000,2234000,3777000
2005-08-31,1270154000,2234000,3777000
2005-09-30,1254839000,2234000,3777000
2005-10-31,1239699000,2234000,3777000
2005-11-30,1262072000,2234000,3777000
2005-12-31,1266695000,2234000,3777000
2006-01-31,1271798000,2178000,3946000
2006-02-28,1287133000,2178000,3946000
2006-03-31,1281272000,2178000,3946000
2006-04-30,1311785000,2178000,3946000
2006-05-31,1296869000,2178000,3946000
2006-06-30,1316260000,2178000,3946000
2006-07-31,1313390000,2178000,3946000
2006-08-31,1303395000,2178000,3946000
2006-09-30,1328700000,2178000,3946000
2006-10-31,1366607000,2178000,3946000
2006-11-30,1372116000,2178000,3946000
2006-12-31,1377830000,2178000,3946000
2007-01-31,1358371000,2123000,4124000
2007-02-28,1387476000,2123000,4124000
2007-03-31,1415567000,2123000,4124000
2007-04-30,1412009000,2123000,4124000
2007-05-31,1413805000,2123000,4124000
2007-06-30,1395195000,2123000,4124000
2007-07-31,1402628000,2123000,4124000
2007-08-31,1402844000,2123000,4124000
2007-09-30,1413199000,2123000,4124000
2007-10-31,1440042000,2123000,4124000
2007-11-30,1371049000,2123000,4124000
2007-12-31,1323822000,2123000,4124000
2008-01-31,1292444000,2070000,4310000
2008-02-29,1267695000,2070000,4310000
2008-03-31,1242768000,2070000,4310000
2008-04-30,1198640000,2070000,4310000
2008-05-31,1175583000,2070000,4310000
2008-06-30,1156020000,2070000,4310000
2008-07-31,1116851000,2070000,4310000
2008-08-31,1084760000,2070000,4310000
2008-09-30,1045866000,2070000,4310000
2008-10-31,1019411000,2070000,4310000
2008-11-30,982104000,2070000,4310000
2008-12-31,946687000,2070000,4310000
2009-01-31,931065000,2018000,4504000
2009-02-28,906965000,2018000,4504000
2009-03-31,919912000,2018000,4504000
2009-04-30,927568000,2018000,4504000
2009-05-31,932140000,2018000,4504000
2009-06-30,949000000,2018000,4504000
2009-07-31,958237000,2018000,4504000
2009-08-31,973670000,2018000,4504000
2009-09-30,987680000,2018000,4504000
2009-10-31,991541000,2018000,4504000
2009-11-30,992682000,2018000,4504000
2009-12-31,1014745000,2018000,4504000
2010-01-31,1023955000,1968000,4706000
2010-02-28,1029258000,1968000,4706000
2010-03-31,1144739000,91968000,4706000
2010-04-30,1157093000,1968000,4706000
2010-05-31,1169755000,1968000,4706000
2010-06-30,1179134000,1968000,4706000
2010-07-31,1177263000,1968000,4706000
2010-08-31,1173761000,1968000,4706000
2010-09-30,1192996000,1968000,4706000
2010-10-31,1227445000,1968000,4706000
2010-11-30,1253169000,1968000,4706000
2010-12-31,1247466000,1968000,4706000
2011-01-31,1240230000,1919000,4918000
2011-02-28,1263624000,1919000,4918000
2011-03-31,1284006000,1919000,4918000
2011-04-30,1284185000,1919000,4918000
2011-05-31,1252707000,1919000,4918000
2011-06-30,1212836000,1919000,4918000
2011-07-31,1193614000,1919000,4918000
2011-08-31,1204044000,1919000,4918000
2011-09-30,1156385000,1919000,4918000
2011-10-31,1149309000,1919000,4918000
2011-11-30,1161443000,1919000,4918000
2011-12-31,1178468000,1919000,4918000
2012-01-31,1162217000,1871000,5139000
2012-02-29,1163802000,1871000,5139000
2012-03-31,1170179000,1871000,5139000
2012-04-30,1177359000,1871000,5139000
2012-05-31,1170492000,1871000,5139000
2012-06-30,1179890000,1871000,5139000
2012-07-31,1164012000,1871000,5139000
2012-08-31,1179294000,1871000,5139000
2012-09-30,1198498000,1871000,5139000
2012-10-31,1208764000,1871000,5139000
2012-11-30,1216672000,1871000,5139000
2012-12-31,1216281000,1871000,5139000
2013-01-31,1210545000,1824000,5371000
2013-02-28,1224828000,1824000,5371000
2013-03-31,1224624000,1824000,5371000
2013-04-30,1245960000,1824000,5371000
2013-05-31,1257915000,1824000,5371000
2013-06-30,1279709000,1824000,5371000
2013-07-31,1276409000,1824000,5371000
2013-08-31,1265377000,1824000,5371000
2013-09-30,1267842000,1824000,5371000
2013-10-31,1289659000,1824000,5371000
2013-11-30,1274256000,1824000,5371000
2013-12-31,1264354000,1824000,5371000
2014-01-31,1267275000,1778000,5612000
2014-02-28,1258087000,1778000,5612000
2014-03-31,1293638000,1778000,5612000
2014-04-30,1296679000,1778000,5612000
2014-05-31,1312430000,1778000,5612000
2014-06-30,1330142000,1778000,5612000
2014-07-31,1322715000,1778000,5612000
2014-08-31,1335234000,1778000,5612000
2014-09-30,1347473000,1778000,5612000
2014-10-31,1353419000,1778000,5612000
2014-11-30,1362527000,1778000,5612000
2014-12-31,1362872000,1778000,5612000
2015-01-31,1355199000,1734000,5865000
2015-02-28,1379677000,1734000,5865000
2015-03-31,1398114000,1734000,5865000
2015-04-30,1403487000,1734000,5865000
2015-05-31,1392673000,1734000,5865000
2015-06-30,1386773000,1734000,5865000
2015-07-31,1383225000,1734000,5865000
2015-08-31,1394679000,1734000,5865000
2015-09-30,1387885000,1734000,5865000
2015-10-31,1405843000,1734000,5865000
2015-11-30,1418366000,1734000,5865000
2015-12-31,1422253000,1734000,5865000
2016-01-31,1438801000,1691000,6129000
2016-02-29,1429931000,1691000,6129000
2016-03-31,1446567000,1691000,6129000
2016-04-30,1458548000,1691000,6129000
2016-05-31,1465803000,1691000,6129000
2016-06-30,1320929000,1691000,156129000
2016-07-31,1333083000,1691000,6129000
2016-08-31,1339645000,1691000,6129000
2016-09-30,1325995000,1691000,6129000
2016-10-31,1340415000,1691000,6129000
2016-11-30,1331719000,1691000,6129000
2016-12-31,1343547000,1691000,6129000
2017-01-31,1323133000,1648000,6405000
2017-02-28,1305298000,1648000,6405000
2017-03-31,1311517000,1648000,6405000
2017-04-30,1318865000,1648000,6405000
2017-05-31,1306561000,1648000,6405000
2017-06-30,1303341000,1648000,6405000
2017-07-31,1311380000,1648000,6405000
2017-08-31,1339532000,1648000,6405000
2017-09-30,1349878000,1648000,6405000
2017-10-31,1388789000,1648000,6405000
2017-11-30,1368312000,1648000,6405000
2017-12-31,1365023000,1648000,6405000
2018-01-31,1353386000,1607000,6693000
2018-02-28,1355564000,1607000,6693000
2018-03-31,1350987000,1607000,6693000
2018-04-30,1362025000,1607000,6693000
2018-05-31,1365203000,1607000,6693000
2018-06-30,1372505000,1607000,6693000
2018-07-31,1374115000,1607000,6693000
2018-08-31,1400011000,1607000,6693000
2018-09-30,1395854000,1607000,6693000
2018-10-31,1389514000,1607000,6693000
2018-11-30,1379211000,1607000,6693000
2018-12-31,1411257000,1607000,6693000
2019-01-31,1413675000,1567000,6994000
2019-02-28,1416944000,1567000,6994000
2019-03-31,1427523000,1567000,6994000
2019-04-30,1457980000,1567000,6994000
2019-05-31,1453158000,1567000,6994000
2019-06-30,1459216000,1567000,6994000
2019-07-31,1462688000,1567000,6994000
2019-08-31,1457345000,1567000,6994000
2019-09-30,1477038000,1567000,6994000
2019-10-31,1467035000,1567000,6994000
2019-11-30,1476010000,1567000,6994000
2019-12-31,1473205000,1567000,6994000
2020-01-31,1466141000,1528000,7309000
2020-02-29,1331555000,1528000,7309000
2020-03-31,1241368000,1528000,7309000
2020-04-30,1258492000,1528000,7309000
2020-05-31,1286179000,1528000,7309000
2020-06-30,1293858000,1528000,7309000
2020-07-31,1318759000,1528000,7309000
2020-08-31,1354220000,1528000,7309000
2020-09-30,1376273000,1528000,7309000
2020-10-31,1403595000,1528000,7309000
2020-11-30,1413972000,1528000,7309000
2020-12-31,1462736000,1528000,7309000
2021-01-31,1489834000,1490000,7638000
2021-02-28,1496253000,1490000,7638000
2021-03-31,1477611000,1490000,7638000
2021-04-30,1518239000,1490000,7638000
2021-05-31,1532670000,1490000,7638000
2021-06-30,1546672000,1490000,7638000
2021-07-31,1546527000,1490000,7638000
2021-08-31,1567872000,1490000,7638000
2021-09-30,1549484000,1490000,7638000
2021-10-31,1544588000,1490000,7638000
2021-11-30,1536709000,1490000,7638000
2021-12-31,1535405000,1490000,7638000
2022-01-31,1502564000,1452000,7981000
2022-02-28,1471215000,1452000,7981000
2022-03-31,1455087000,1452000,7981000
2022-04-30,1398727000,1452000,7981000
2022-05-31,1368903000,1452000,7981000
2022-06-30,1375613000,1452000,7981000
2022-07-31,1375475000,1452000,7981000
2022-08-31,1330854000,1452000,7981000
2022-09-30,1312859000,1452000,7981000
2022-10-31,1290215000,1452000,7981000
2022-11-30,1298151000,1452000,7981000
2022-12-31,1335632000,1452000,7981000
2023-01-31,1340688000,1416000,8340000
2023-02-28,1339996000,1416000,8340000
2023-03-31,1352357000,1416000,8340000
2023-04-30,1355855000,1416000,8340000
2023-05-31,1346175000,1416000,8340000
2023-06-30,1346015000,1416000,8340000
2023-07-31,1343515000,1416000,8340000
2023-08-31,1357745000,1416000,8340000
2023-09-30,1406827000,1416000,8340000
2023-10-31,1417537000,1416000,8340000
2023-11-30,1454952000,1416000,8340000
2023-12-31,1472311000,1416000,8340000
2024-01-31,1466823000,1381000,8716000
2024-02-29,1461201000,1381000,8716000
2024-03-31,1444742000,1381000,8716000
2024-04-30,1447483000,1381000,8716000
2024-05-31,1450317000,1381000,8716000
2024-06-30,1481635000,1381000,8716000
2024-07-31,1490053000,1381000,8716000
2024-08-31,1490608000,1381000,8716000
2024-09-30,1487970000,1381000,8716000
2024-10-31,1484625000,1381000,8716000
2024-11-30,1508711000,1381000,8716000
2024-12-31,1489421000,1381000,8716000
2025-01-31,1478721000,1346000,9108000
2025-02-28,1484733000,1346000,9108000
2025-03-31,1486081000,1346000,9108000
2025-04-30,1495901000,1346000,9108000
2025-05-31,1506786000,1346000,9108000
2025-06-30,1510664000,1346000,9108000
2025-07-31,1501758000,1346000,9108000
2025-08-31,1510118000,1346000,9108000
2025-09-30,1484293000,1346000,9108000
2025-10-31,1477230000,1346000,9108000
2025-11-30,1478646000,1346000,9108000
2025-12-31,1418844000,1346000,9108000
2026-01-31,1399415000,1312000,9518000
2026-02-28,1360339000,1312000,9518000
2026-03-31,1301420000,1312000,9518000
2026-04-30,1254746000,1312000,9518000
2026-05-31,1214775000,1312000,9518000
2026-06-30,1179384000,1312000,9518000
2026-07-31,1149924000,1312000,9518000
2026-08-31,1152120000,1312000,9518000
2026-09-30,1155958000,1312000,9518000
2026-10-31,1148401000,1312000,9518000
2026-11-30,1149399000,1312000,9518000
2026-12-31,1150472000,1312000,9518000
