p_bar,T_C,vf,hf,hg,sf,sg,note
165,349.86,0.001738,1669.68,2564.57,3.7765,5.2129,book
150,342.16,0.001657,1610.15,2610.86,3.6844,5.3108,book
120,324.68,0.001526,1491.33,2685.58,3.4965,5.4941,book
100,311.00,0.001453,1407.87,2725.47,3.3603,5.6159,book
80,295.01,0.001385,1317.08,2758.61,3.2077,5.7448,book
50,263.94,0.001286,1154.50,2794.23,2.9207,5.9737,book
40,250.36,0.001253,1087.43,2800.90,2.7967,6.0697,book
30,233.86,0.001217,1008.37,2803.26,2.6456,6.1858,book
20,212.38,0.001177,908.62,2798.38,2.4470,6.3392,book
14,195.05,0.001149,830.13,2788.89,2.2839,6.4675,book
10,179.89,0.001127,762.68,2777.12,2.1384,6.5850,book
7,164.95,0.001108,697.14,2762.75,1.9921,6.7070,book
5,151.84,0.001093,640.19,2748.11,1.8606,6.8206,book
4,143.61,0.001084,604.72,2738.06,1.7766,6.8954,book
3,133.53,0.001073,561.46,2724.89,1.6718,6.9916,book
2,120.21,0.001061,504.68,2706.24,1.5301,7.1269,book
1,99.61,0.001043,417.44,2674.95,1.3026,7.3588,book
0.5,81.32,0.001030,340.48,2645.21,1.0910,7.5930,book
0.2,60.06,0.001017,251.40,2608.95,0.8320,7.9072,book
0.1,45.81,0.001010,191.81,2583.89,0.6492,8.1489,book
0.08,41.51,0.001008,173.85,2576.24,0.5925,8.2274,book
0.05,32.88,0.001005,137.77,2560.77,0.4763,8.3939,book
