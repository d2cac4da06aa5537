p_kPa,T_C,h,s
50,150,2780.20,7.9412
50,200,2877.77,8.1591
50,250,2976.16,8.3568
50,300,3075.76,8.5386
50,350,3176.78,8.7076
50,400,3279.32,8.8658
50,450,3383.45,9.0150
50,500,3489.24,9.1565
50,550,3596.74,9.2912
50,600,3705.96,9.4200
50,650,3816.94,9.5436
100,150,2776.59,7.6147
100,200,2875.48,7.8356
100,250,2974.54,8.0346
100,300,3074.54,8.2171
100,350,3175.82,8.3865
100,400,3278.54,8.5451
100,450,3382.81,8.6945
100,500,3488.71,8.8361
100,550,3596.28,8.9709
100,600,3705.57,9.0998
100,650,3816.60,9.2234
200,150,2769.09,7.2809
200,200,2870.78,7.5081
200,250,2971.26,7.7100
200,300,3072.08,7.8940
200,350,3173.89,8.0643
200,400,3276.98,8.2235
200,450,3381.53,8.3733
200,500,3487.64,8.5151
200,550,3595.37,8.6501
200,600,3704.79,8.7792
200,650,3815.93,8.9029
500,200,2855.90,7.0611
500,250,2961.13,7.2726
500,300,3064.60,7.4614
500,350,3168.06,7.6345
500,400,3272.29,7.7954
500,450,3377.67,7.9464
500,500,3484.41,8.0891
500,550,3592.64,8.2247
500,600,3702.46,8.3543
500,650,3813.91,8.4784
1000,200,2828.27,6.6955
1000,250,2943.22,6.9266
1000,300,3051.70,7.1247
1000,350,3158.16,7.3028
1000,400,3264.39,7.4668
1000,450,3371.19,7.6198
1000,500,3479.00,7.7640
1000,550,3588.07,7.9007
1000,600,3698.56,8.0309
1000,650,3810.55,8.1557
2000,250,2903.23,6.5474
2000,300,3024.25,6.7685
2000,350,3137.64,6.9582
2000,400,3248.23,7.1290
2000,450,3358.05,7.2863
2000,500,3468.09,7.4335
2000,550,3578.88,7.5723
2000,600,3690.71,7.7042
2000,650,3803.79,7.8301
4000,300,2961.65,6.3638
4000,350,3093.32,6.5843
4000,400,3214.37,6.7712
4000,450,3330.99,6.9383
4000,500,3445.84,7.0919
4000,550,3560.22,7.2353
4000,600,3674.85,7.3704
4000,650,3790.15,7.4989
8000,300,2786.38,5.7935
8000,350,2988.06,6.1319
8000,400,3139.31,6.3657
8000,450,3273.23,6.5577
8000,500,3399.37,6.7264
8000,550,3521.77,6.8798
8000,600,3642.42,7.0221
8000,650,3762.42,7.1557
12000,350,2848.01,5.7607
12000,400,3051.90,6.0762
12000,450,3209.77,6.3027
12000,500,3349.97,6.4902
12000,550,3481.68,6.6553
12000,600,3609.02,6.8055
12000,650,3734.07,6.9448
15000,350,2693.00,5.4435
15000,400,2975.55,5.8817
15000,450,3157.84,6.1433
15000,500,3310.79,6.3479
15000,550,3450.47,6.5230
15000,600,3583.31,6.6797
15000,650,3712.41,6.8235
