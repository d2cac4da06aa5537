p_kPa,T_C,h,s
2,25,2547.12,8.7710
2,50,2594.14,8.9224
2,75,2641.20,9.0627
2,100,2688.41,9.1937
2,125,2735.86,9.3167
2,150,2783.58,9.4330
2,175,2831.60,9.5432
2,200,2879.95,9.6482
2,225,2928.65,9.7485
2,250,2977.70,9.8446
2,275,3027.13,9.9369
2,300,3076.93,10.0257
2,325,3127.12,10.1114
2,350,3177.70,10.1943
2,375,3228.68,10.2745
2,400,3280.06,10.3522
2,425,3331.86,10.4278
2,450,3384.07,10.5013
2,475,3436.70,10.5728
2,500,3489.76,10.6426
2,525,3543.25,10.7107
2,550,3597.17,10.7772
2,575,3651.53,10.8422
2,600,3706.33,10.9059
2,625,3761.57,10.9683
2,650,3817.26,11.0294
2,675,3873.38,11.0894
2,700,3929.95,11.1483
5,50,2593.36,8.4976
5,75,2640.68,8.6386
5,100,2688.05,8.7700
5,125,2735.59,8.8933
5,150,2783.37,9.0097
5,175,2831.43,9.1201
5,200,2879.82,9.2251
5,225,2928.53,9.3254
5,250,2977.61,9.4216
5,275,3027.04,9.5139
5,300,3076.86,9.6027
5,325,3127.05,9.6884
5,350,3177.64,9.7713
5,375,3228.62,9.8515
5,400,3280.01,9.9293
5,425,3331.81,10.0049
5,450,3384.03,10.0783
5,475,3436.66,10.1499
5,500,3489.73,10.2197
5,525,3543.22,10.2877
5,550,3597.14,10.3543
5,575,3651.51,10.4193
5,600,3706.31,10.4830
5,625,3761.55,10.5454
5,650,3817.24,10.6065
5,675,3873.37,10.6665
5,700,3929.94,10.7254
10,50,2591.99,8.1741
10,75,2639.80,8.3167
10,100,2687.43,8.4488
10,125,2735.13,8.5725
10,150,2783.02,8.6892
10,175,2831.16,8.7997
10,200,2879.59,8.9048
10,225,2928.35,9.0052
10,250,2977.45,9.1014
10,275,3026.90,9.1938
10,300,3076.73,9.2827
10,325,3126.94,9.3684
10,350,3177.54,9.4513
10,375,3228.54,9.5315
10,400,3279.94,9.6093
10,425,3331.74,9.6849
10,450,3383.96,9.7584
10,475,3436.61,9.8299
10,500,3489.67,9.8997
10,525,3543.17,9.9678
10,550,3597.10,10.0343
10,575,3651.47,10.0994
10,600,3706.27,10.1631
10,625,3761.52,10.2255
10,650,3817.20,10.2866
10,675,3873.33,10.3466
10,700,3929.91,10.4055
20,75,2638.03,7.9926
20,100,2686.19,8.1262
20,125,2734.22,8.2508
20,150,2782.32,8.3680
20,175,2830.60,8.4788
20,200,2879.14,8.5842
20,225,2927.97,8.6848
20,250,2977.12,8.7811
20,275,3026.63,8.8735
20,300,3076.49,8.9624
20,325,3126.73,9.0482
20,350,3177.35,9.1311
20,375,3228.37,9.2114
20,400,3279.78,9.2892
20,425,3331.60,9.3648
20,450,3383.84,9.4383
20,475,3436.49,9.5099
20,500,3489.57,9.5797
20,525,3543.07,9.6478
20,550,3597.01,9.7143
20,575,3651.38,9.7794
20,600,3706.19,9.8431
20,625,3761.44,9.9055
20,650,3817.14,9.9666
20,675,3873.27,10.0266
20,700,3929.85,10.0855
50,100,2682.40,7.6952
50,125,2731.44,7.8224
50,150,2780.20,7.9412
50,175,2828.93,8.0531
50,200,2877.77,8.1591
50,225,2926.83,8.2602
50,250,2976.16,8.3568
50,275,3025.79,8.4495
50,300,3075.76,8.5386
50,325,3126.08,8.6245
50,350,3176.78,8.7076
50,375,3227.85,8.7879
50,400,3279.32,8.8658
50,425,3331.18,8.9415
50,450,3383.45,9.0150
50,475,3436.14,9.0867
50,500,3489.24,9.1565
50,525,3542.78,9.2246
50,550,3596.74,9.2912
50,575,3651.13,9.3563
50,600,3705.96,9.4200
50,625,3761.23,9.4824
50,650,3816.94,9.5436
50,675,3873.08,9.6036
50,700,3929.67,9.6625
100,125,2726.68,7.4931
100,150,2776.59,7.6147
100,175,2826.09,7.7283
100,200,2875.48,7.8356
100,225,2924.92,7.9374
100,250,2974.54,8.0346
100,275,3024.39,8.1277
100,300,3074.54,8.2171
100,325,3125.01,8.3033
100,350,3175.82,8.3865
100,375,3226.99,8.4670
100,400,3278.54,8.5451
100,425,3330.48,8.6208
100,450,3382.81,8.6945
100,475,3435.55,8.7662
100,500,3488.71,8.8361
100,525,3542.28,8.9043
100,550,3596.28,8.9709
100,575,3650.71,9.0360
100,600,3705.57,9.0998
100,625,3760.87,9.1622
100,650,3816.60,9.2234
100,675,3872.77,9.2834
100,700,3929.38,9.3424
200,125,2716.58,7.1530
200,150,2769.09,7.2809
200,175,2820.25,7.3984
200,200,2870.78,7.5081
200,225,2921.04,7.6116
200,250,2971.26,7.7100
200,275,3021.58,7.8039
200,300,3072.08,7.8940
200,325,3122.84,7.9807
200,350,3173.89,8.0643
200,375,3225.26,8.1452
200,400,3276.98,8.2235
200,425,3329.07,8.2994
200,450,3381.53,8.3733
200,475,3434.38,8.4451
200,500,3487.64,8.5151
200,525,3541.30,8.5834
200,550,3595.37,8.6501
200,575,3649.87,8.7154
200,600,3704.79,8.7792
200,625,3760.15,8.8417
200,650,3815.93,8.9029
200,675,3872.15,8.9630
200,700,3928.80,9.0220
300,150,2761.18,7.0791
300,175,2814.19,7.2008
300,200,2865.95,7.3132
300,225,2917.08,7.4185
300,250,2967.93,7.5181
300,275,3018.73,7.6129
300,300,3069.61,7.7037
300,325,3120.66,7.7909
300,350,3171.96,7.8749
300,375,3223.53,7.9561
300,400,3275.42,8.0346
300,425,3327.66,8.1108
300,450,3380.25,8.1848
300,475,3433.21,8.2568
300,500,3486.56,8.3269
300,525,3540.31,8.3954
300,550,3594.46,8.4622
300,575,3649.03,8.5275
300,600,3704.02,8.5914
300,625,3759.42,8.6539
300,650,3815.26,8.7152
300,675,3871.52,8.7754
300,700,3928.21,8.8344
500,175,2801.38,6.9427
500,200,2855.90,7.0611
500,225,2908.92,7.1703
500,250,2961.13,7.2726
500,275,3012.94,7.3693
500,300,3064.60,7.4614
500,325,3116.27,7.5497
500,350,3168.06,7.6345
500,375,3220.05,7.7163
500,400,3272.29,7.7954
500,425,3324.82,7.8720
500,450,3377.67,7.9464
500,475,3430.86,8.0187
500,500,3484.41,8.0891
500,525,3538.33,8.1577
500,550,3592.64,8.2247
500,575,3647.35,8.2902
500,600,3702.46,8.3543
500,625,3757.98,8.4169
500,650,3813.91,8.4784
500,675,3870.27,8.5386
500,700,3927.05,8.5977
700,175,2787.49,6.7628
700,200,2845.29,6.8884
700,225,2900.43,7.0019
700,250,2954.12,7.1071
700,275,3007.02,7.2059
700,300,3059.50,7.2995
700,325,3111.82,7.3889
700,350,3164.13,7.4745
700,375,3216.55,7.5570
700,400,3269.14,7.6366
700,425,3321.98,7.7137
700,450,3375.08,7.7884
700,475,3428.50,7.8611
700,500,3482.25,7.9317
700,525,3536.35,8.0006
700,550,3590.82,8.0678
700,575,3645.66,8.1334
700,600,3700.90,8.1976
700,625,3756.53,8.2604
700,650,3812.57,8.3220
700,675,3869.02,8.3823
700,700,3925.88,8.4415
1000,200,2828.27,6.6955
1000,225,2887.05,6.8166
1000,250,2943.22,6.9266
1000,275,2997.90,7.0287
1000,300,3051.70,7.1247
1000,325,3105.04,7.2158
1000,350,3158.16,7.3028
1000,375,3211.24,7.3863
1000,400,3264.39,7.4668
1000,425,3317.68,7.5445
1000,450,3371.19,7.6198
1000,475,3424.95,7.6929
1000,500,3479.00,7.7640
1000,525,3533.37,7.8332
1000,550,3588.07,7.9007
1000,575,3643.13,7.9665
1000,600,3698.56,8.0309
1000,625,3754.36,8.0940
1000,650,3810.55,8.1557
1000,675,3867.13,8.2161
1000,700,3924.12,8.2755
1500,200,2796.02,6.4537
1500,225,2862.93,6.5915
1500,250,2923.96,6.7111
1500,275,2982.00,6.8195
1500,300,3038.27,6.9199
1500,325,3093.46,7.0142
1500,350,3148.03,7.1035
1500,375,3202.27,7.1889
1500,400,3256.37,7.2708
1500,425,3310.46,7.3497
1500,450,3364.65,7.4259
1500,475,3419.00,7.4998
1500,500,3473.57,7.5716
1500,525,3528.38,7.6413
1500,550,3583.49,7.7093
1500,575,3638.90,7.7756
1500,600,3694.64,7.8404
1500,625,3750.73,7.9037
1500,650,3807.17,7.9657
1500,675,3863.99,8.0264
1500,700,3921.18,8.0860
2000,225,2836.15,6.4160
2000,250,2903.23,6.5474
2000,275,2965.21,6.6632
2000,300,3024.25,6.7685
2000,325,3081.50,6.8663
2000,350,3137.64,6.9582
2000,375,3193.12,7.0455
2000,400,3248.23,7.1290
2000,425,3303.16,7.2091
2000,450,3358.05,7.2863
2000,475,3413.01,7.3610
2000,500,3468.09,7.4335
2000,525,3523.37,7.5038
2000,550,3578.88,7.5723
2000,575,3634.65,7.6391
2000,600,3690.71,7.7042
2000,625,3747.08,7.7679
2000,650,3803.79,7.8301
2000,675,3860.84,7.8911
2000,700,3918.24,7.9509
3000,250,2856.55,6.2893
3000,275,2928.62,6.4239
3000,300,2994.35,6.5412
3000,325,3056.37,6.6471
3000,350,3116.06,6.7449
3000,375,3174.28,6.8365
3000,400,3231.57,6.9233
3000,425,3288.28,7.0060
3000,450,3344.66,7.0853
3000,475,3400.87,7.1617
3000,500,3457.04,7.2356
3000,525,3513.26,7.3072
3000,550,3569.59,7.3767
3000,575,3626.09,7.4443
3000,600,3682.81,7.5102
3000,625,3739.76,7.5745
3000,650,3796.99,7.6373
3000,675,3854.51,7.6988
3000,700,3912.34,7.7590
4000,275,2887.28,6.2311
4000,300,2961.65,6.3638
4000,325,3029.46,6.4797
4000,350,3093.32,6.5843
4000,375,3154.66,6.6808
4000,400,3214.37,6.7712
4000,425,3273.02,6.8567
4000,450,3330.99,6.9383
4000,475,3388.53,7.0166
4000,500,3445.84,7.0919
4000,525,3503.03,7.1647
4000,550,3560.22,7.2353
4000,575,3617.47,7.3038
4000,600,3674.85,7.3704
4000,625,3732.40,7.4354
4000,650,3790.15,7.4989
4000,675,3848.15,7.5608
4000,700,3906.41,7.6215
5000,275,2839.47,6.0571
5000,300,2925.64,6.2109
5000,325,3000.57,6.3389
5000,350,3069.29,6.4515
5000,375,3134.18,6.5536
5000,400,3196.59,6.6481
5000,425,3257.36,6.7368
5000,450,3317.03,6.8208
5000,475,3375.99,6.9009
5000,500,3434.48,6.9778
5000,525,3492.69,7.0519
5000,550,3550.75,7.1235
5000,575,3608.77,7.1930
5000,600,3666.83,7.2604
5000,625,3724.98,7.3261
5000,650,3783.28,7.3901
5000,675,3841.76,7.4526
5000,700,3900.45,7.5137
6000,300,2885.49,6.0702
6000,325,2969.39,6.2136
6000,350,3043.86,6.3356
6000,375,3112.78,6.4440
6000,400,3178.18,6.5431
6000,425,3241.26,6.6351
6000,450,3302.76,6.7216
6000,475,3363.21,6.8038
6000,500,3422.95,6.8824
6000,525,3482.22,6.9578
6000,550,3541.19,7.0306
6000,575,3600.00,7.1009
6000,600,3658.76,7.1692
6000,625,3717.52,7.2356
6000,650,3776.36,7.3002
6000,675,3835.33,7.3632
6000,700,3894.47,7.4248
7000,300,2839.83,5.9335
7000,325,2935.52,6.0970
7000,350,3016.85,6.2303
7000,375,3090.38,6.3460
7000,400,3159.10,6.4501
7000,425,3224.69,6.5458
7000,450,3288.17,6.6351
7000,475,3350.21,6.7195
7000,500,3411.25,6.7997
7000,525,3471.62,6.8766
7000,550,3531.53,6.9505
7000,575,3591.16,7.0218
7000,600,3650.62,7.0909
7000,625,3710.01,7.1580
7000,650,3769.41,7.2232
7000,675,3828.88,7.2868
7000,700,3888.46,7.3488
8000,300,2786.38,5.7935
8000,325,2898.35,5.9849
8000,350,2988.06,6.1319
8000,375,3066.89,6.2560
8000,400,3139.31,6.3657
8000,425,3207.64,6.4654
8000,450,3273.23,6.5577
8000,475,3336.95,6.6443
8000,500,3399.37,6.7264
8000,525,3460.89,6.8047
8000,550,3521.77,6.8798
8000,575,3582.23,6.9522
8000,600,3642.42,7.0221
8000,625,3702.45,7.0899
8000,650,3762.42,7.1557
8000,675,3822.39,7.2198
8000,700,3882.42,7.2823
10000,325,2810.19,5.7593
10000,350,2923.96,5.9458
10000,375,3016.18,6.0910
10000,400,3097.38,6.2139
10000,425,3171.97,6.3228
10000,450,3242.28,6.4217
10000,475,3309.68,6.5134
10000,500,3375.06,6.5993
10000,525,3439.01,6.6807
10000,550,3501.94,6.7584
10000,575,3564.15,6.8328
10000,600,3625.84,6.9045
10000,625,3687.19,6.9738
10000,650,3748.32,7.0409
10000,675,3809.32,7.1061
10000,700,3870.27,7.1696
12000,350,2848.01,5.7607
12000,375,2959.48,5.9362
12000,400,3051.90,6.0762
12000,425,3134.02,6.1960
12000,450,3209.77,6.3027
12000,475,3281.32,6.3999
12000,500,3349.97,6.4902
12000,525,3416.56,6.5750
12000,550,3481.68,6.6553
12000,575,3545.74,6.7320
12000,600,3609.02,6.8055
12000,625,3671.74,6.8763
12000,650,3734.07,6.9448
12000,675,3796.13,7.0111
12000,700,3858.03,7.0756
14000,350,2752.92,5.5595
14000,375,2894.95,5.7832
14000,400,3002.23,5.9457
14000,425,3093.51,6.0789
14000,450,3175.60,6.1945
14000,475,3251.81,6.2981
14000,500,3324.06,6.3931
14000,525,3393.52,6.4815
14000,550,3460.99,6.5648
14000,575,3527.00,6.6438
14000,600,3591.94,6.7192
14000,625,3656.09,6.7917
14000,650,3719.67,6.8615
14000,675,3782.82,6.9290
14000,700,3845.69,6.9944
15000,350,2693.00,5.4435
15000,375,2858.86,5.7049
15000,400,2975.55,5.8817
15000,425,3072.20,6.0227
15000,450,3157.84,6.1433
15000,475,3236.61,6.2504
15000,500,3310.79,6.3479
15000,525,3381.78,6.4383
15000,550,3450.47,6.5230
15000,575,3517.51,6.6033
15000,600,3583.31,6.6797
15000,625,3648.20,6.7530
15000,650,3712.41,6.8235
15000,675,3776.12,6.8916
15000,700,3839.48,6.9576
16500,375,2798.30,5.5818
16500,400,2932.83,5.7856
16500,425,3038.77,5.9402
16500,450,3130.31,6.0691
16500,475,3213.22,6.1818
16500,500,3290.49,6.2834
16500,525,3363.87,6.3769
16500,550,3434.50,6.4640
16500,575,3503.11,6.5461
16500,600,3570.24,6.6241
16500,625,3636.26,6.6987
16500,650,3701.46,6.7703
16500,675,3766.02,6.8393
16500,700,3830.14,6.9060
18000,375,2726.93,5.4465
18000,400,2886.31,5.6881
18000,425,3003.41,5.8590
18000,450,3101.65,5.9973
18000,475,3189.11,6.1162
18000,500,3269.69,6.2222
18000,525,3345.62,6.3189
18000,550,3418.27,6.4085
18000,575,3488.53,6.4926
18000,600,3557.04,6.5722
18000,625,3624.23,6.6481
18000,650,3690.42,6.7208
18000,675,3755.87,6.7907
18000,700,3820.74,6.8583
20000,400,2816.84,5.5525
20000,425,2952.86,5.7510
20000,450,3061.53,5.9041
20000,475,3155.78,6.0322
20000,500,3241.19,6.1445
20000,525,3320.75,6.2458
20000,550,3396.24,6.3390
20000,575,3468.81,6.4258
20000,600,3539.23,6.5077
20000,625,3608.02,6.5854
20000,650,3675.59,6.6596
20000,675,3742.23,6.7308
20000,700,3808.15,6.7994
22000,400,2735.76,5.4050
22000,425,2897.81,5.6417
22000,450,3019.05,5.8124
22000,475,3121.04,5.9511
22000,500,3211.77,6.0704
22000,525,3295.25,6.1767
22000,550,3373.78,6.2736
22000,575,3448.77,6.3634
22000,600,3521.18,6.4475
22000,625,3591.64,6.5271
22000,650,3660.64,6.6029
22000,675,3728.50,6.6754
22000,700,3795.49,6.7451
25000,425,2804.90,5.4706
25000,450,2950.38,5.6755
25000,475,3066.13,5.8330
25000,500,3165.92,5.9642
25000,525,3255.86,6.0787
25000,550,3339.28,6.1816
25000,575,3418.14,6.2760
25000,600,3493.69,6.3638
25000,625,3566.77,6.4464
25000,650,3637.97,6.5246
25000,675,3707.73,6.5991
25000,700,3776.37,6.6706
27500,425,2715.36,5.3166
27500,450,2888.15,5.5601
27500,475,3017.67,5.7363
27500,500,3126.09,5.8789
27500,525,3222.00,6.0010
27500,550,3309.84,6.1094
27500,575,3392.12,6.2079
27500,600,3470.43,6.2989
27500,625,3545.78,6.3840
27500,650,3618.90,6.4643
27500,675,3690.29,6.5406
27500,700,3760.34,6.6135
30000,450,2820.91,5.4419
30000,475,2966.68,5.6402
30000,500,3084.79,5.7956
30000,525,3187.23,5.9261
30000,550,3279.79,6.0403
30000,575,3365.69,6.1431
30000,600,3446.87,6.2374
30000,625,3524.59,6.3252
30000,650,3599.68,6.4077
30000,675,3672.75,6.4858
30000,700,3744.24,6.5602
