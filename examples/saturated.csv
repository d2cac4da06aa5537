p_kPa,T_C,vf,hf,hg,sf,sg
1,6.97,0.001000,29.30,2513.68,0.1059,8.9749
1.2,9.65,0.001000,40.57,2518.60,0.1460,8.9083
1.4,11.97,0.001001,50.28,2522.83,0.1802,8.8521
1.6,14.01,0.001001,58.84,2526.56,0.2101,8.8036
1.8,15.84,0.001001,66.49,2529.89,0.2366,8.7609
2,17.50,0.001001,73.43,2532.91,0.2606,8.7227
2.25,19.37,0.001002,81.30,2536.33,0.2876,8.6802
2.5,21.08,0.001002,88.43,2539.43,0.3119,8.6422
2.75,22.64,0.001002,94.96,2542.26,0.3340,8.6078
3,24.08,0.001003,100.99,2544.88,0.3543,8.5766
3.5,26.67,0.001003,111.84,2549.57,0.3907,8.5213
4,28.96,0.001004,121.40,2553.71,0.4224,8.4735
4.5,31.01,0.001005,129.98,2557.41,0.4507,8.4314
5,32.88,0.001005,137.77,2560.77,0.4763,8.3939
5.5,34.58,0.001006,144.90,2563.83,0.4995,8.3600
6,36.16,0.001006,151.49,2566.67,0.5209,8.3291
7,39.00,0.001007,163.37,2571.76,0.5591,8.2746
8,41.51,0.001008,173.85,2576.24,0.5925,8.2274
9,43.76,0.001009,183.26,2580.25,0.6223,8.1859
10,45.81,0.001010,191.81,2583.89,0.6492,8.1489
12,49.42,0.001012,206.91,2590.29,0.6963,8.0850
14,52.55,0.001013,219.99,2595.80,0.7366,8.0312
16,55.31,0.001015,231.55,2600.66,0.7720,7.9847
18,57.80,0.001016,241.95,2605.01,0.8035,7.9437
20,60.06,0.001017,251.40,2608.95,0.8320,7.9072
22.5,62.63,0.001019,262.15,2613.41,0.8641,7.8665
25,64.96,0.001020,271.93,2617.45,0.8931,7.8302
27.5,67.11,0.001021,280.91,2621.14,0.9196,7.7974
30,69.10,0.001022,289.23,2624.55,0.9439,7.7675
35,72.68,0.001024,304.25,2630.67,0.9876,7.7146
40,75.86,0.001026,317.57,2636.05,1.0259,7.6690
45,78.71,0.001028,329.55,2640.86,1.0601,7.6288
50,81.32,0.001030,340.48,2645.21,1.0910,7.5930
55,83.71,0.001032,350.52,2649.19,1.1192,7.5606
60,85.93,0.001033,359.84,2652.85,1.1452,7.5311
70,89.93,0.001036,376.68,2659.42,1.1919,7.4790
80,93.49,0.001038,391.64,2665.18,1.2328,7.4339
90,96.69,0.001041,405.13,2670.31,1.2694,7.3942
100,99.61,0.001043,417.44,2674.95,1.3026,7.3588
120,104.78,0.001047,439.30,2683.06,1.3608,7.2976
140,109.29,0.001051,458.37,2689.99,1.4109,7.2460
160,113.30,0.001054,475.34,2696.04,1.4549,7.2014
180,116.91,0.001058,490.67,2701.42,1.4944,7.1620
200,120.21,0.001061,504.68,2706.24,1.5301,7.1269
225,123.98,0.001064,520.70,2711.65,1.5706,7.0876
250,127.41,0.001067,535.35,2716.50,1.6072,7.0524
275,130.58,0.001070,548.87,2720.89,1.6408,7.0206
300,133.53,0.001073,561.46,2724.89,1.6718,6.9916
350,138.86,0.001079,584.31,2731.97,1.7275,6.9401
400,143.61,0.001084,604.72,2738.06,1.7766,6.8954
450,147.91,0.001088,623.22,2743.39,1.8206,6.8560
500,151.84,0.001093,640.19,2748.11,1.8606,6.8206
550,155.46,0.001097,655.88,2752.33,1.8972,6.7885
600,158.83,0.001101,670.50,2756.14,1.9311,6.7592
700,164.95,0.001108,697.14,2762.75,1.9921,6.7070
800,170.41,0.001115,721.02,2768.30,2.0460,6.6615
900,175.36,0.001121,742.72,2773.04,2.0944,6.6212
1000,179.89,0.001127,762.68,2777.12,2.1384,6.5850
1200,187.96,0.001139,798.50,2783.77,2.2163,6.5217
1400,195.05,0.001149,830.13,2788.89,2.2839,6.4675
1600,201.38,0.001159,858.61,2792.88,2.3438,6.4200
1800,207.12,0.001168,884.61,2795.99,2.3978,6.3776
2000,212.38,0.001177,908.62,2798.38,2.4470,6.3392
2250,218.42,0.001187,936.34,2800.58,2.5032,6.2956
2500,223.96,0.001197,961.98,2802.04,2.5544,6.2560
2750,229.08,0.001207,985.90,2802.91,2.6017,6.2196
3000,233.86,0.001217,1008.37,2803.26,2.6456,6.1858
3500,242.56,0.001235,1049.78,2802.74,2.7254,6.1245
4000,250.36,0.001253,1087.43,2800.90,2.7967,6.0697
4500,257.44,0.001270,1122.14,2798.00,2.8613,6.0198
5000,263.94,0.001286,1154.50,2794.23,2.9207,5.9737
5500,269.97,0.001303,1184.92,2789.72,2.9759,5.9307
6000,275.59,0.001319,1213.73,2784.56,3.0274,5.8901
7000,285.83,0.001352,1267.44,2772.57,3.1220,5.8146
8000,295.01,0.001385,1317.08,2758.61,3.2077,5.7448
9000,303.35,0.001418,1363.65,2742.88,3.2866,5.6790
10000,311.00,0.001453,1407.87,2725.47,3.3603,5.6159
10500,314.61,0.001470,1429.27,2716.14,3.3956,5.5850
11000,318.08,0.001489,1450.28,2706.39,3.4300,5.5545
11500,321.44,0.001507,1470.95,2696.21,3.4636,5.5243
12000,324.68,0.001526,1491.33,2685.58,3.4965,5.4941
12500,327.82,0.001546,1511.46,2674.49,3.5288,5.4640
13000,330.86,0.001566,1531.40,2662.89,3.5606,5.4339
13500,333.81,0.001588,1551.19,2650.77,3.5920,5.4036
14000,336.67,0.001610,1570.88,2638.09,3.6230,5.3730
14500,339.45,0.001633,1590.51,2624.81,3.6538,5.3422
15000,342.16,0.001657,1610.15,2610.86,3.6844,5.3108
15500,344.79,0.001682,1629.85,2596.22,3.7150,5.2789
16000,347.36,0.001710,1649.67,2580.80,3.7457,5.2463
16500,349.86,0.001738,1669.68,2564.57,3.7765,5.2129
