{"scene":{"engine":{"ledger":{"picture":[11,12,13,14,15,16,17,18,19,20,21,22,23,24,25,26,27,28,29,30,31,32,33,34,35,36,37,38,39,40,41,42,43,44,45,46,56,57,58,59,60,61,62,63,78,79,80,81,82,83,84,85,86,87,88,89,90,91,92,93,94,95,96,97,98,99,100,101,102,103,104,105,106,107,108,109,110,111,112,113,114,115,116,117,118,119,120,121,122,123,124,125,126,127,128,129,130,131,132,133,134,135,136,137,138,139,140,141,142,143,144,145,146,147,148,149,150,151,152,153,154,155,156,157,158,159,160,161,162,163,164,165,166,167,168,169,170,171,172,173,174,175,176,177,178,179,180,181,182,183,184,185,186,187,188,189,190,191,192,193,194,195,196,197,198,199,200,201,202,203,204,205,206,207,208,209,210,211,212,213,214,215,216,217,218,219,220,221,222,223,224,225,226,227,228,229,230,231,232,233,234,235,236,237,238,239,240,241,242,243,244,245,246,247,248,249,250,251,252,253,254,255,300,301,302,303,304,305,306,307,308,309,310,311,312,313,314,315,318,329,330,331,332,333,334,335,336,337,347,348,349,353,354,355,356,357,358,359,360,364,365,416,417,418,419,420,421,422,423,424,425,426,427,428,429,430,431,482,483,484,485,486,487,488,489,490,491,492,493,494,495,496,497,498,499,500,501,502,503,504,505,506,507,508,509,510,511,512,513,514,515,564,565,566,567,568,569,570,571,572,573,574,575,576,577,578,579,580,581,582,583,584,585,586,587,588,589,590,591,592,593,594,595,596,649,650,651,652,653,654,655,656,657,658,659,660,661,662,663,664,665,666,667,668,680,681,682,683,684,685,686,687,688,689,690,691,692,693,694,695,696,697,698,699,700,701,702,703,704,723,724,725,740,741,742,743,744,745,746,747,748,749,750,751,752,753,754,755,756,757,758,759,760,761,762,763,764,765,766,767,768,769,770,771,772,773,774,775,776,777,778,779,780,781,782,783,784,785,786,787,788,789,790,791,792,793,794,795,796,797,798,799,800,801,802,803,804,805,806,807,808,809,810,811,812,813,814,815,816,817,818,819,820,821,822,823,824,825,826,827,828,829,830,831,832,833,834,835,836,837,838,839,840,841,842,843,844,845,846,847,848,849,850,851,852,853,854,855,856,857,858,859,860,861,862,863,864,865,866,867,868,869,870,871,872,873,874,875,876,877,878,879,880,889,890,891,892,909,910,911,912,913,914,915,916,917,918,919,920,921,922,923,924,925,926,927,928,929,964,965,966,967,968,969,970,971,972,973,974,975,976,977,978,979,980,981,982,983,984,985,986,987,988,989,990,991,992,993,994,995,996,997,998,999,1000,1001,1002,1003,1004,1005,1006,1007,1008,1009,1010,1011,1012,1013,1014,1015,1016,1017,1018,1019,1020,1021,1022,1023,1024,1025,1026,1027,1028,1029,1030,1031,1032,1033,1034,1035,1036,1037,1038,1039,1040,1041,1042,1043,1044,1045,1046,1047,1048,1049,1050,1051,1052,1053,1054,1055,1056,1057,1058,1059,1060,1061,1062,1063,1064,1065,1066,1067,1068,1069,1070,1085,1086,1087,1088,1089,1090,1091,1092,1093,1094,1095,1096,1097,1098,1099,1134,1135,1136,1137,1138,1139,1140,1141,1142,1143,1144,1145,1146,1147,1148,1149,1150,1151,1152,1153,1154,1155,1156,1157,1158,1159,1160,1161,1162,1163,1164,1165,1166,1167,1168,1169,1170,1171,1172,1173,1174,1175,1176,1177,1178,1200,1201,1202,1203,1204,1205,1206,1207,1208,1209,1243,1244,1245,1246,1247,1248,1249,1250,1251,1252,1253,1254,1255,1256,1257,1258,1259,1260,1261,1262,1263,1264,1265,1266,1267,1268,1269,1270,1271,1272,1273,1274,1275,1276,1277,1278,1279,1280,1281,1282,1283,1284,1304,1305,1306,1307,1308,1309,1310,1311,1312,1313,1350,1351,1352,1353,1354,1355,1356,1357,1358,1359,1360,1361,1362,1363,1364,1365,1366,1367,1368,1369,1370,1371,1372,1373,1374,1375,1376,1377,1378,1379,1380,1381,1382,1383,1384,1401,1402,1403,1404,1405,1406,1447,1448,1449,1450,1451,1452,1453,1454,1455,1456,1457,1458,1459,1460,1461,1462,1463,1464,1465,1466,1467,1468,1469,1470,1471,1472,1473,1479,1480,1481,1482,1493,1498,1499,1500,1501,1535,1537,1538,1539,1540,1541,1542,1543,1544,1545,1546,1547,1548,1549,1550,1551,1552,1553,1554,1555,1556,1557,1611,1612,1613,1614,1615,1616,1617,1618,1619,1620,1621,1622,1623,1624,1625,1626,1627,1662,1663,1664,1665,1666,1667,1668,1670,1703,1704,1745,1789,1815,1817],"loads":[],"floor":[475,476,477,478,558,559,560,1701,1702,1742,1743,1788,411,412,641,642,643,644,645,1441,1442,1532,1533,1661,479,480,561,562,563,646,1669,1705,1706,1707,1708,1744,1671,1672,1673,1700,1709,1710,1711,1739,1740,1741,1746,1747,472,473,474,555,556,557,638,639,640,1439,1440,1699,481,647,648,1348,1349,1443,1444,1445,1446,1534,1536,1610,409,410,413,414,415,1131,1132,1133,1240,1241,1242,1347,404,1128,1129,1130,1237,1238,1239,1344,1345,1346,1437,1438,465,466,467,468,631,632,633,634,635,1606,1607,1608,547,548,549,550,551,1754,1782,1783,1784,1785,1790,1791,462,463,464,545,546,628,629,630,1604,1605,1736,1781,395,396,397,398,401,1339,1340,1432,1433,1526,1527,1528,469,470,471,552,553,554,636,637,1609,1737,1786,1787,405,1235,1236,1341,1342,1343,1434,1435,1436,1529,1530,1531,1679,1680,1681,1715,1716,1717,1718,1719,1751,1752,1753,1755,1683,1720,1721,1722,1756,1757,1758,1780,1792,1793,1794,1795,444,445,446,527,528,529,530,610,611,612,1654,1774,441,442,443,524,525,526,607,608,609,1697,1772,1811,1729,1730,1731,1732,1768,1769,1770,1771,1775,1807,1808,1809,447,448,449,531,532,613,614,615,1593,1594,1595,1776,1508,1509,1510,1511,1588,1589,1590,1591,1592,1651,1652,1653,440,523,1189,1190,1294,1295,1296,1391,1392,1393,1733,1734,369,370,437,438,439,521,522,604,605,606,1649,1650,376,377,1323,1415,1416,1417,1418,1419,1420,1512,1513,1514,269,270,276,277,281,533,1767,1804,1805,1806,1813,1814,1576,1577,1643,1644,1645,1646,1647,1691,1692,1693,1694,1695,669,898,899,1075,1076,1077,1191,1492,1578,1579,1648,1696,450,451,452,534,535,616,617,618,619,1596,1597,1655,384,385,386,1219,1324,1325,1326,1327,1421,1422,1515,1516,367,368,373,1215,1216,1217,1319,1320,1321,1322,1413,1414,371,372,1212,1213,1214,1316,1317,1318,1412,1507,1587,1810,520,1192,1193,1194,1297,1298,1299,1394,1395,1396,1494,1495,435,436,518,519,601,602,603,1505,1506,1584,1585,1586,374,375,378,379,380,938,939,940,941,1107,1108,1109,715,716,717,942,943,944,1110,1111,1112,1218,1220,1221,399,400,461,626,627,1337,1338,1430,1431,1523,1524,1525,458,459,460,541,542,543,544,625,1735,1777,1778,1779,1632,1675,1676,1677,1678,1712,1713,1714,1738,1748,1749,1750,291,292,293,294,295,322,323,324,325,1682,1684,1685,296,297,298,326,327,328,345,346,1562,1631,1633,1634,1686,1687,1688,1723,1724,1725,1726,1759,1760,1761,1796,1797,958,959,960,1122,1123,1124,1125,1126,1231,1232,1233,1234,954,955,956,957,1119,1120,1121,1227,1228,1229,1230,1336,390,391,1333,1334,1335,1427,1428,1429,1520,1521,1522,1603,456,457,540,622,623,624,1519,1600,1601,1602,1659,1660,278,279,280,453,454,536,537,1765,1766,1801,1802,1803,271,272,282,283,284,285,1571,1572,1573,1574,1575,1642,262,263,264,265,266,1291,1292,1293,1488,1489,1490,1491,267,268,1182,1183,1184,1288,1289,1290,1388,1389,1390,1487,0,1,2,3,259,260,261,670,671,672,900,901,4,673,674,902,903,904,1078,1079,1080,1081,1195,1300,433,434,516,517,1301,1302,1397,1398,1399,1496,1497,1773,361,362,363,1210,1211,1314,1315,1408,1409,1410,1411,1504,709,710,711,712,934,935,936,937,1103,1104,1105,1106,381,382,383,387,1328,1329,1423,1424,1517,1598,1599,1656,455,538,539,620,621,1657,1658,1698,1764,1798,1799,1800,1812,289,290,319,320,321,1477,1478,1563,1564,1635,1636,1637,316,317,338,339,340,341,342,343,344,350,351,352,299,1474,1475,1476,1558,1559,1560,1561,1628,1629,1630,1674,402,403,406,407,408,737,738,739,961,962,963,1127,70,71,72,73,74,75,76,77,733,734,735,736,65,66,67,68,69,728,729,730,731,732,953,1118,64,388,389,392,393,394,726,727,951,952,1226,1332,950,1115,1116,1117,1223,1224,1225,1330,1331,1425,1426,1518,719,720,721,722,945,946,947,948,949,1113,1114,1222,47,48,49,50,51,52,53,54,55,713,714,718,366,705,706,707,708,930,931,932,933,1100,1101,1102,432,597,598,599,600,1407,1502,1503,1580,1581,1582,1583,905,906,907,1082,1083,1084,1196,1197,1198,1199,1303,1400,5,6,7,8,9,10,675,676,677,678,679,908,256,257,258,886,887,888,893,894,895,896,897,1074,881,882,883,884,885,1071,1072,1073,1185,1186,1187,1188,273,274,275,286,287,288,1485,1568,1569,1570,1641,1816,1565,1566,1567,1638,1639,1640,1689,1690,1727,1728,1762,1763,1179,1180,1181,1285,1286,1287,1385,1386,1387,1483,1484,1486]},"train":["prying",[{"tie":{"kind":"simple","girth":"stout"},"start":1703200}]],"worked":0,"strained_ms":0},"spells":[{"from":0,"pattern":{"swing":{"aim":{"x":744.8945552378042,"y":713.1916904081008},"petals":6,"depth":70,"curl":0},"spread":1.2,"on_point":false}},{"from":126,"pattern":{"swing":{"aim":{"x":1024,"y":748.1916197889118},"petals":6,"depth":0,"curl":70},"spread":1.2,"on_point":false}}],"fingerprint":2651731697.355095,"journeys":[{"from":{"x":559.5639205652166,"y":537.4714755336831},"rank":11,"thrown_ms":559540,"lands_ms":561025}],"now_ms":561100,"pried_ms":552780,"site":{"x":469.0310407486422,"y":294.59313412360905},"route":{"stops":[{"at":{"x":469.0310407486422,"y":294.59313412360905},"way":{"x":-0.2730367825222414,"y":0.9620035942707815}},{"at":{"x":336.88829202750713,"y":469.12851001147516},"way":{"x":0.39245861142986527,"y":0.919769665902579}},{"at":{"x":593.5150105252507,"y":466.6331827933445},"way":{"x":0.9268560335182089,"y":0.3754169590347415}},{"at":{"x":931.1058281592396,"y":718.1216354319607},"way":{"x":-0.5033807236430482,"y":0.8640647238862381}}],"coil":{"middle":{"x":550.0000000000001,"y":696.9999999999999},"entry":-7.574614277975459}},"bearings":[89.03034660261319],"sweep":12},"tuning":{"tie":{"kind":"simple","girth":"stout"},"knots":2,"slime":4,"posts":{"places":[{"x":370,"y":455},{"x":580,"y":500},{"x":899.999498099335,"y":699.999929380811}]}},"pace":"still","has_been_tuned":true}
