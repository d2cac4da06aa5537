p_MPa,T_C,h,s
15,650,3712.41,6.8235
15,600,3583.31,6.6797
15,550,3450.47,6.5230
15,500,3310.79,6.3479
15,450,3157.84,6.1433
15,400,2975.55,5.8817
15,350,2693.00,5.4435
12,650,3734.07,6.9448
12,600,3609.02,6.8055
12,550,3481.68,6.6553
12,500,3349.97,6.4902
12,450,3209.77,6.3027
12,400,3051.90,6.0762
12,350,2848.01,5.7607
8,650,3762.42,7.1557
8,600,3642.42,7.0221
8,550,3521.77,6.8798
8,500,3399.37,6.7264
8,450,3273.23,6.5577
8,400,3139.31,6.3657
8,350,2988.06,6.1319
8,300,2786.38,5.7935
4,650,3790.15,7.4989
4,600,3674.85,7.3704
4,550,3560.22,7.2353
4,500,3445.84,7.0919
4,450,3330.99,6.9383
4,400,3214.37,6.7712
4,350,3093.32,6.5843
4,300,2961.65,6.3638
2,650,3803.79,7.8301
2,600,3690.71,7.7042
2,550,3578.88,7.5723
2,500,3468.09,7.4335
2,450,3358.05,7.2863
2,400,3248.23,7.1290
2,350,3137.64,6.9582
2,300,3024.25,6.7685
2,250,2903.23,6.5474
1,650,3810.55,8.1557
1,600,3698.56,8.0309
1,550,3588.07,7.9007
1,500,3479.00,7.7640
1,450,3371.19,7.6198
1,400,3264.39,7.4668
1,350,3158.16,7.3028
1,300,3051.70,7.1247
1,250,2943.22,6.9266
1,200,2828.27,6.6955
0.5,650,3813.91,8.4784
0.5,600,3702.46,8.3543
0.5,550,3592.64,8.2247
0.5,500,3484.41,8.0891
0.5,450,3377.67,7.9464
0.5,400,3272.29,7.7954
0.5,350,3168.06,7.6345
0.5,300,3064.60,7.4614
0.5,250,2961.13,7.2726
0.5,200,2855.90,7.0611
0.2,650,3815.93,8.9029
0.2,600,3704.79,8.7792
0.2,550,3595.37,8.6501
0.2,500,3487.64,8.5151
0.2,450,3381.53,8.3733
0.2,400,3276.98,8.2235
0.2,350,3173.89,8.0643
0.2,300,3072.08,7.8940
0.2,250,2971.26,7.7100
0.2,200,2870.78,7.5081
0.2,150,2769.09,7.2809
0.1,650,3816.60,9.2234
0.1,600,3705.57,9.0998
0.1,550,3596.28,8.9709
0.1,500,3488.71,8.8361
0.1,450,3382.81,8.6945
0.1,400,3278.54,8.5451
0.1,350,3175.82,8.3865
0.1,300,3074.54,8.2171
0.1,250,2974.54,8.0346
0.1,200,2875.48,7.8356
0.1,150,2776.59,7.6147
0.05,650,3816.94,9.5436
0.05,600,3705.96,9.4200
0.05,550,3596.74,9.2912
0.05,500,3489.24,9.1565
0.05,450,3383.45,9.0150
0.05,400,3279.32,8.8658
0.05,350,3176.78,8.7076
0.05,300,3075.76,8.5386
0.05,250,2976.16,8.3568
0.05,200,2877.77,8.1591
0.05,150,2780.20,7.9412
1,Sat.,2777.1,6.5850
