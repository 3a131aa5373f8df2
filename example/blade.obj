# A made-up blade, 24 m long, and the tower that stands behind it.
o blade
v 0.000 0.000 59.000
vt 0.0100 0.1135
v 0.000 0.259 59.034
vt 0.0100 0.1457
v 0.000 0.500 59.134
vt 0.0100 0.1779
v 0.000 0.707 59.293
vt 0.0100 0.2102
v 0.000 0.866 59.500
vt 0.0100 0.2424
v 0.000 0.966 59.741
vt 0.0100 0.2746
v 0.000 1.000 60.000
vt 0.0100 0.3068
v 0.000 0.966 60.259
vt 0.0100 0.3390
v 0.000 0.866 60.500
vt 0.0100 0.3712
v 0.000 0.707 60.707
vt 0.0100 0.4034
v 0.000 0.500 60.866
vt 0.0100 0.4356
v 0.000 0.259 60.966
vt 0.0100 0.4678
v 0.000 0.000 61.000
vt 0.0100 0.5000
v 0.000 -0.259 60.966
vt 0.0100 0.5322
v 0.000 -0.500 60.866
vt 0.0100 0.5644
v 0.000 -0.707 60.707
vt 0.0100 0.5966
v 0.000 -0.866 60.500
vt 0.0100 0.6288
v 0.000 -0.966 60.259
vt 0.0100 0.6610
v 0.000 -1.000 60.000
vt 0.0100 0.6932
v 0.000 -0.966 59.741
vt 0.0100 0.7254
v 0.000 -0.866 59.500
vt 0.0100 0.7576
v 0.000 -0.707 59.293
vt 0.0100 0.7898
v 0.000 -0.500 59.134
vt 0.0100 0.8221
v 0.000 -0.259 59.034
vt 0.0100 0.8543
v 0.000 -0.000 59.000
vt 0.0100 0.8865
v 0.600 0.000 59.000
vt 0.0345 0.1135
v 0.600 0.259 59.034
vt 0.0345 0.1457
v 0.600 0.500 59.134
vt 0.0345 0.1779
v 0.600 0.707 59.293
vt 0.0345 0.2102
v 0.600 0.866 59.500
vt 0.0345 0.2424
v 0.600 0.966 59.741
vt 0.0345 0.2746
v 0.600 1.000 60.000
vt 0.0345 0.3068
v 0.600 0.966 60.259
vt 0.0345 0.3390
v 0.600 0.866 60.500
vt 0.0345 0.3712
v 0.600 0.707 60.707
vt 0.0345 0.4034
v 0.600 0.500 60.866
vt 0.0345 0.4356
v 0.600 0.259 60.966
vt 0.0345 0.4678
v 0.600 0.000 61.000
vt 0.0345 0.5000
v 0.600 -0.259 60.966
vt 0.0345 0.5322
v 0.600 -0.500 60.866
vt 0.0345 0.5644
v 0.600 -0.707 60.707
vt 0.0345 0.5966
v 0.600 -0.866 60.500
vt 0.0345 0.6288
v 0.600 -0.966 60.259
vt 0.0345 0.6610
v 0.600 -1.000 60.000
vt 0.0345 0.6932
v 0.600 -0.966 59.741
vt 0.0345 0.7254
v 0.600 -0.866 59.500
vt 0.0345 0.7576
v 0.600 -0.707 59.293
vt 0.0345 0.7898
v 0.600 -0.500 59.134
vt 0.0345 0.8221
v 0.600 -0.259 59.034
vt 0.0345 0.8543
v 0.600 -0.000 59.000
vt 0.0345 0.8865
v 1.200 0.007 58.969
vt 0.0590 0.1084
v 1.200 0.264 59.006
vt 0.0590 0.1410
v 1.200 0.504 59.109
vt 0.0590 0.1737
v 1.200 0.710 59.273
vt 0.0590 0.2063
v 1.200 0.867 59.486
vt 0.0590 0.2389
v 1.200 0.966 59.733
vt 0.0590 0.2716
v 1.200 1.000 59.998
vt 0.0590 0.3042
v 1.200 0.965 60.262
vt 0.0590 0.3368
v 1.200 0.865 60.508
vt 0.0590 0.3695
v 1.200 0.705 60.719
vt 0.0590 0.4021
v 1.200 0.496 60.880
vt 0.0590 0.4347
v 1.200 0.253 60.981
vt 0.0590 0.4674
v 1.200 -0.007 61.014
vt 0.0590 0.5000
v 1.200 -0.266 60.977
vt 0.0590 0.5326
v 1.200 -0.508 60.873
vt 0.0590 0.5653
v 1.200 -0.714 60.710
vt 0.0590 0.5979
v 1.200 -0.871 60.497
vt 0.0590 0.6305
v 1.200 -0.969 60.250
vt 0.0590 0.6632
v 1.200 -1.000 59.985
vt 0.0590 0.6958
v 1.200 -0.963 59.720
vt 0.0590 0.7284
v 1.200 -0.861 59.474
vt 0.0590 0.7611
v 1.200 -0.700 59.264
vt 0.0590 0.7937
v 1.200 -0.492 59.103
vt 0.0590 0.8263
v 1.200 -0.251 59.002
vt 0.0590 0.8590
v 1.200 0.007 58.969
vt 0.0590 0.8916
v 1.800 0.034 58.855
vt 0.0835 0.0912
v 1.800 0.284 58.900
vt 0.0835 0.1252
v 1.800 0.515 59.017
vt 0.0835 0.1593
v 1.800 0.714 59.198
vt 0.0835 0.1934
v 1.800 0.866 59.431
vt 0.0835 0.2274
v 1.800 0.961 59.700
vt 0.0835 0.2615
v 1.800 0.992 59.987
vt 0.0835 0.2956
v 1.800 0.955 60.271
vt 0.0835 0.3296
v 1.800 0.852 60.535
vt 0.0835 0.3637
v 1.800 0.690 60.758
vt 0.0835 0.3978
v 1.800 0.478 60.927
vt 0.0835 0.4319
v 1.800 0.231 61.030
vt 0.0835 0.4659
v 1.800 -0.032 61.060
vt 0.0835 0.5000
v 1.800 -0.292 61.015
vt 0.0835 0.5341
v 1.800 -0.532 60.897
vt 0.0835 0.5681
v 1.800 -0.734 60.716
vt 0.0835 0.6022
v 1.800 -0.883 60.483
vt 0.0835 0.6363
v 1.800 -0.970 60.214
vt 0.0835 0.6704
v 1.800 -0.989 59.928
vt 0.0835 0.7044
v 1.800 -0.941 59.643
vt 0.0835 0.7385
v 1.800 -0.830 59.381
vt 0.0835 0.7726
v 1.800 -0.665 59.157
vt 0.0835 0.8066
v 1.800 -0.456 58.988
vt 0.0835 0.8407
v 1.800 -0.218 58.885
vt 0.0835 0.8748
v 1.800 0.034 58.855
vt 0.0835 0.9088
v 2.400 0.084 58.674
vt 0.1080 0.0689
v 2.400 0.314 58.730
vt 0.1080 0.1048
v 2.400 0.526 58.866
vt 0.1080 0.1408
v 2.400 0.707 59.073
vt 0.1080 0.1767
v 2.400 0.845 59.336
vt 0.1080 0.2126
v 2.400 0.931 59.638
vt 0.1080 0.2485
v 2.400 0.957 59.957
vt 0.1080 0.2845
v 2.400 0.918 60.272
vt 0.1080 0.3204
v 2.400 0.814 60.562
vt 0.1080 0.3563
v 2.400 0.650 60.806
vt 0.1080 0.3922
v 2.400 0.438 60.987
vt 0.1080 0.4282
v 2.400 0.191 61.094
vt 0.1080 0.4641
v 2.400 -0.071 61.120
vt 0.1080 0.5000
v 2.400 -0.328 61.061
vt 0.1080 0.5359
v 2.400 -0.559 60.924
vt 0.1080 0.5718
v 2.400 -0.747 60.717
vt 0.1080 0.6078
v 2.400 -0.878 60.454
vt 0.1080 0.6437
v 2.400 -0.945 60.154
vt 0.1080 0.6796
v 2.400 -0.944 59.836
vt 0.1080 0.7155
v 2.400 -0.878 59.523
vt 0.1080 0.7515
v 2.400 -0.755 59.234
vt 0.1080 0.7874
v 2.400 -0.584 58.991
vt 0.1080 0.8233
v 2.400 -0.378 58.809
vt 0.1080 0.8592
v 2.400 -0.151 58.701
vt 0.1080 0.8952
v 2.400 0.084 58.674
vt 0.1080 0.9311
v 3.000 0.158 58.448
vt 0.1325 0.0485
v 3.000 0.352 58.515
vt 0.1325 0.0862
v 3.000 0.529 58.670
vt 0.1325 0.1238
v 3.000 0.679 58.904
vt 0.1325 0.1614
v 3.000 0.794 59.201
vt 0.1325 0.1990
v 3.000 0.865 59.540
vt 0.1325 0.2366
v 3.000 0.882 59.898
vt 0.1325 0.2743
v 3.000 0.841 60.251
vt 0.1325 0.3119
v 3.000 0.739 60.573
vt 0.1325 0.3495
v 3.000 0.580 60.842
vt 0.1325 0.3871
v 3.000 0.373 61.039
vt 0.1325 0.4248
v 3.000 0.133 61.153
vt 0.1325 0.4624
v 3.000 -0.119 61.174
vt 0.1325 0.5000
v 3.000 -0.362 61.102
vt 0.1325 0.5376
v 3.000 -0.574 60.943
vt 0.1325 0.5752
v 3.000 -0.737 60.708
vt 0.1325 0.6129
v 3.000 -0.839 60.412
vt 0.1325 0.6505
v 3.000 -0.874 60.077
vt 0.1325 0.6881
v 3.000 -0.844 59.723
vt 0.1325 0.7257
v 3.000 -0.755 59.376
vt 0.1325 0.7634
v 3.000 -0.617 59.058
vt 0.1325 0.8010
v 3.000 -0.445 58.790
vt 0.1325 0.8386
v 3.000 -0.251 58.591
vt 0.1325 0.8762
v 3.000 -0.046 58.474
vt 0.1325 0.9138
v 3.000 0.158 58.448
vt 0.1325 0.9515
v 3.600 0.249 58.204
vt 0.1570 0.0343
v 3.600 0.394 58.276
vt 0.1570 0.0731
v 3.600 0.522 58.447
vt 0.1570 0.1119
v 3.600 0.630 58.705
vt 0.1570 0.1507
v 3.600 0.712 59.034
vt 0.1570 0.1895
v 3.600 0.762 59.411
vt 0.1570 0.2283
v 3.600 0.769 59.809
vt 0.1570 0.2671
v 3.600 0.728 60.200
vt 0.1570 0.3060
v 3.600 0.631 60.556
vt 0.1570 0.3448
v 3.600 0.482 60.853
vt 0.1570 0.3836
v 3.600 0.288 61.069
vt 0.1570 0.4224
v 3.600 0.065 61.192
vt 0.1570 0.4612
v 3.600 -0.168 61.212
vt 0.1570 0.5000
v 3.600 -0.386 61.129
vt 0.1570 0.5388
v 3.600 -0.568 60.951
vt 0.1570 0.5776
v 3.600 -0.696 60.689
vt 0.1570 0.6164
v 3.600 -0.759 60.363
vt 0.1570 0.6552
v 3.600 -0.754 59.994
vt 0.1570 0.6940
v 3.600 -0.688 59.607
vt 0.1570 0.7329
v 3.600 -0.573 59.226
vt 0.1570 0.7717
v 3.600 -0.423 58.877
vt 0.1570 0.8105
v 3.600 -0.254 58.583
vt 0.1570 0.8493
v 3.600 -0.080 58.363
vt 0.1570 0.8881
v 3.600 0.090 58.234
vt 0.1570 0.9269
v 3.600 0.249 58.204
vt 0.1570 0.9657
v 4.200 0.344 57.973
vt 0.1815 0.0273
v 4.200 0.432 58.046
vt 0.1815 0.0667
v 4.200 0.506 58.225
vt 0.1815 0.1061
v 4.200 0.567 58.502
vt 0.1815 0.1455
v 4.200 0.614 58.857
vt 0.1815 0.1849
v 4.200 0.640 59.266
vt 0.1815 0.2242
v 4.200 0.638 59.699
vt 0.1815 0.2636
v 4.200 0.596 60.125
vt 0.1815 0.3030
v 4.200 0.509 60.515
vt 0.1815 0.3424
v 4.200 0.375 60.839
vt 0.1815 0.3818
v 4.200 0.199 61.075
vt 0.1815 0.4212
v 4.200 -0.002 61.208
vt 0.1815 0.4606
v 4.200 -0.209 61.230
vt 0.1815 0.5000
v 4.200 -0.397 61.142
vt 0.1815 0.5394
v 4.200 -0.543 60.949
vt 0.1815 0.5788
v 4.200 -0.630 60.668
vt 0.1815 0.6182
v 4.200 -0.650 60.318
vt 0.1815 0.6576
v 4.200 -0.604 59.922
vt 0.1815 0.6970
v 4.200 -0.503 59.505
vt 0.1815 0.7364
v 4.200 -0.362 59.095
vt 0.1815 0.7758
v 4.200 -0.202 58.719
vt 0.1815 0.8151
v 4.200 -0.041 58.399
vt 0.1815 0.8545
v 4.200 0.108 58.158
vt 0.1815 0.8939
v 4.200 0.236 58.012
vt 0.1815 0.9333
v 4.200 0.344 57.973
vt 0.1815 0.9727
v 4.800 0.419 57.795
vt 0.2060 0.0256
v 4.800 0.459 57.863
vt 0.2060 0.0651
v 4.800 0.486 58.046
vt 0.2060 0.1047
v 4.800 0.506 58.333
vt 0.2060 0.1442
v 4.800 0.523 58.706
vt 0.2060 0.1837
v 4.800 0.530 59.137
vt 0.2060 0.2233
v 4.800 0.520 59.597
vt 0.2060 0.2628
v 4.800 0.481 60.050
vt 0.2060 0.3023
v 4.800 0.403 60.466
vt 0.2060 0.3419
v 4.800 0.283 60.812
vt 0.2060 0.3814
v 4.800 0.126 61.066
vt 0.2060 0.4209
v 4.800 -0.053 61.210
vt 0.2060 0.4605
v 4.800 -0.235 61.236
vt 0.2060 0.5000
v 4.800 -0.394 61.145
vt 0.2060 0.5395
v 4.800 -0.509 60.945
vt 0.2060 0.5791
v 4.800 -0.561 60.652
vt 0.2060 0.6186
v 4.800 -0.545 60.285
vt 0.2060 0.6581
v 4.800 -0.466 59.871
vt 0.2060 0.6977
v 4.800 -0.336 59.434
vt 0.2060 0.7372
v 4.800 -0.177 59.003
vt 0.2060 0.7767
v 4.800 -0.011 58.604
vt 0.2060 0.8163
v 4.800 0.140 58.264
vt 0.2060 0.8558
v 4.800 0.265 58.004
vt 0.2060 0.8953
v 4.800 0.357 57.844
vt 0.2060 0.9349
v 4.800 0.419 57.795
vt 0.2060 0.9744
v 5.400 0.441 57.748
vt 0.2305 0.0345
v 5.400 0.456 57.812
vt 0.2305 0.0733
v 5.400 0.459 57.993
vt 0.2305 0.1121
v 5.400 0.459 58.279
vt 0.2305 0.1509
v 5.400 0.461 58.652
vt 0.2305 0.1897
v 5.400 0.460 59.085
vt 0.2305 0.2284
v 5.400 0.447 59.549
vt 0.2305 0.2672
v 5.400 0.411 60.007
vt 0.2305 0.3060
v 5.400 0.341 60.428
vt 0.2305 0.3448
v 5.400 0.232 60.779
vt 0.2305 0.3836
v 5.400 0.090 61.037
vt 0.2305 0.4224
v 5.400 -0.074 61.185
vt 0.2305 0.4612
v 5.400 -0.238 61.214
vt 0.2305 0.5000
v 5.400 -0.379 61.125
vt 0.2305 0.5388
v 5.400 -0.474 60.927
vt 0.2305 0.5776
v 5.400 -0.509 60.634
vt 0.2305 0.6164
v 5.400 -0.477 60.268
vt 0.2305 0.6552
v 5.400 -0.383 59.852
vt 0.2305 0.6940
v 5.400 -0.244 59.413
vt 0.2305 0.7328
v 5.400 -0.081 58.980
vt 0.2305 0.7716
v 5.400 0.082 58.577
vt 0.2305 0.8103
v 5.400 0.224 58.233
vt 0.2305 0.8491
v 5.400 0.332 57.968
vt 0.2305 0.8879
v 5.400 0.403 57.802
vt 0.2305 0.9267
v 5.400 0.441 57.748
vt 0.2305 0.9655
v 6.000 0.419 57.790
vt 0.2550 0.0443
v 6.000 0.433 57.853
vt 0.2550 0.0823
v 6.000 0.436 58.029
vt 0.2550 0.1203
v 6.000 0.437 58.309
vt 0.2550 0.1582
v 6.000 0.439 58.675
vt 0.2550 0.1962
v 6.000 0.440 59.099
vt 0.2550 0.2342
v 6.000 0.429 59.553
vt 0.2550 0.2722
v 6.000 0.396 60.003
vt 0.2550 0.3101
v 6.000 0.330 60.415
vt 0.2550 0.3481
v 6.000 0.226 60.760
vt 0.2550 0.3861
v 6.000 0.090 61.014
vt 0.2550 0.4241
v 6.000 -0.067 61.160
vt 0.2550 0.4620
v 6.000 -0.226 61.190
vt 0.2550 0.5000
v 6.000 -0.362 61.104
vt 0.2550 0.5380
v 6.000 -0.455 60.910
vt 0.2550 0.5759
v 6.000 -0.489 60.624
vt 0.2550 0.6139
v 6.000 -0.459 60.265
vt 0.2550 0.6519
v 6.000 -0.369 59.857
vt 0.2550 0.6899
v 6.000 -0.236 59.427
vt 0.2550 0.7278
v 6.000 -0.079 59.001
vt 0.2550 0.7658
v 6.000 0.077 58.606
vt 0.2550 0.8038
v 6.000 0.213 58.267
vt 0.2550 0.8418
v 6.000 0.316 58.007
vt 0.2550 0.8797
v 6.000 0.384 57.844
vt 0.2550 0.9177
v 6.000 0.419 57.790
vt 0.2550 0.9557
v 6.600 0.396 57.838
vt 0.2795 0.0547
v 6.600 0.410 57.899
vt 0.2795 0.0918
v 6.600 0.413 58.071
vt 0.2795 0.1289
v 6.600 0.415 58.345
vt 0.2795 0.1660
v 6.600 0.419 58.702
vt 0.2795 0.2031
v 6.600 0.421 59.117
vt 0.2795 0.2402
v 6.600 0.413 59.560
vt 0.2795 0.2773
v 6.600 0.382 59.999
vt 0.2795 0.3144
v 6.600 0.320 60.402
vt 0.2795 0.3516
v 6.600 0.222 60.740
vt 0.2795 0.3887
v 6.600 0.091 60.990
vt 0.2795 0.4258
v 6.600 -0.060 61.134
vt 0.2795 0.4629
v 6.600 -0.213 61.164
vt 0.2795 0.5000
v 6.600 -0.345 61.081
vt 0.2795 0.5371
v 6.600 -0.436 60.893
vt 0.2795 0.5742
v 6.600 -0.470 60.614
vt 0.2795 0.6113
v 6.600 -0.442 60.263
vt 0.2795 0.6484
v 6.600 -0.357 59.864
vt 0.2795 0.6856
v 6.600 -0.230 59.442
vt 0.2795 0.7227
v 6.600 -0.081 59.025
vt 0.2795 0.7598
v 6.600 0.068 58.637
vt 0.2795 0.7969
v 6.600 0.198 58.305
vt 0.2795 0.8340
v 6.600 0.298 58.050
vt 0.2795 0.8711
v 6.600 0.362 57.890
vt 0.2795 0.9082
v 6.600 0.396 57.838
vt 0.2795 0.9453
v 7.200 0.373 57.888
vt 0.3040 0.0654
v 7.200 0.387 57.947
vt 0.3040 0.1016
v 7.200 0.391 58.115
vt 0.3040 0.1378
v 7.200 0.394 58.382
vt 0.3040 0.1740
v 7.200 0.399 58.730
vt 0.3040 0.2103
v 7.200 0.403 59.135
vt 0.3040 0.2465
v 7.200 0.396 59.567
vt 0.3040 0.2827
v 7.200 0.369 59.996
vt 0.3040 0.3189
v 7.200 0.310 60.390
vt 0.3040 0.3551
v 7.200 0.217 60.721
vt 0.3040 0.3913
v 7.200 0.092 60.965
vt 0.3040 0.4276
v 7.200 -0.054 61.106
vt 0.3040 0.4638
v 7.200 -0.201 61.137
vt 0.3040 0.5000
v 7.200 -0.329 61.058
vt 0.3040 0.5362
v 7.200 -0.417 60.875
vt 0.3040 0.5724
v 7.200 -0.451 60.602
vt 0.3040 0.6087
v 7.200 -0.425 60.260
vt 0.3040 0.6449
v 7.200 -0.345 59.870
vt 0.3040 0.6811
v 7.200 -0.224 59.458
vt 0.3040 0.7173
v 7.200 -0.082 59.049
vt 0.3040 0.7535
v 7.200 0.060 58.670
vt 0.3040 0.7897
v 7.200 0.185 58.345
vt 0.3040 0.8260
v 7.200 0.279 58.095
vt 0.3040 0.8622
v 7.200 0.341 57.939
vt 0.3040 0.8984
v 7.200 0.373 57.888
vt 0.3040 0.9346
v 7.800 0.351 57.939
vt 0.3285 0.0764
v 7.800 0.364 57.997
vt 0.3285 0.1117
v 7.800 0.369 58.160
vt 0.3285 0.1470
v 7.800 0.373 58.420
vt 0.3285 0.1823
v 7.800 0.379 58.759
vt 0.3285 0.2176
v 7.800 0.385 59.154
vt 0.3285 0.2529
v 7.800 0.380 59.575
vt 0.3285 0.2882
v 7.800 0.355 59.993
vt 0.3285 0.3235
v 7.800 0.301 60.378
vt 0.3285 0.3588
v 7.800 0.212 60.700
vt 0.3285 0.3941
v 7.800 0.092 60.939
vt 0.3285 0.4294
v 7.800 -0.047 61.078
vt 0.3285 0.4647
v 7.800 -0.189 61.110
vt 0.3285 0.5000
v 7.800 -0.313 61.033
vt 0.3285 0.5353
v 7.800 -0.398 60.856
vt 0.3285 0.5706
v 7.800 -0.432 60.591
vt 0.3285 0.6059
v 7.800 -0.409 60.257
vt 0.3285 0.6412
v 7.800 -0.333 59.876
vt 0.3285 0.6765
v 7.800 -0.218 59.473
vt 0.3285 0.7118
v 7.800 -0.083 59.074
vt 0.3285 0.7471
v 7.800 0.053 58.704
vt 0.3285 0.7824
v 7.800 0.171 58.386
vt 0.3285 0.8177
v 7.800 0.261 58.142
vt 0.3285 0.8530
v 7.800 0.320 57.989
vt 0.3285 0.8883
v 7.800 0.351 57.939
vt 0.3285 0.9236
v 8.400 0.329 57.991
vt 0.3530 0.0876
v 8.400 0.342 58.047
vt 0.3530 0.1219
v 8.400 0.347 58.207
vt 0.3530 0.1563
v 8.400 0.352 58.460
vt 0.3530 0.1907
v 8.400 0.360 58.790
vt 0.3530 0.2250
v 8.400 0.366 59.173
vt 0.3530 0.2594
v 8.400 0.364 59.584
vt 0.3530 0.2938
v 8.400 0.342 59.991
vt 0.3530 0.3282
v 8.400 0.291 60.365
vt 0.3530 0.3625
v 8.400 0.207 60.680
vt 0.3530 0.3969
v 8.400 0.093 60.913
vt 0.3530 0.4313
v 8.400 -0.041 61.050
vt 0.3530 0.4656
v 8.400 -0.177 61.082
vt 0.3530 0.5000
v 8.400 -0.296 61.008
vt 0.3530 0.5344
v 8.400 -0.379 60.836
vt 0.3530 0.5687
v 8.400 -0.413 60.578
vt 0.3530 0.6031
v 8.400 -0.392 60.253
vt 0.3530 0.6375
v 8.400 -0.321 59.882
vt 0.3530 0.6718
v 8.400 -0.212 59.489
vt 0.3530 0.7062
v 8.400 -0.083 59.100
vt 0.3530 0.7406
v 8.400 0.045 58.738
vt 0.3530 0.7750
v 8.400 0.158 58.428
vt 0.3530 0.8093
v 8.400 0.244 58.190
vt 0.3530 0.8437
v 8.400 0.299 58.040
vt 0.3530 0.8781
v 8.400 0.329 57.991
vt 0.3530 0.9124
v 9.000 0.308 58.045
vt 0.3775 0.0990
v 9.000 0.320 58.099
vt 0.3775 0.1324
v 9.000 0.326 58.254
vt 0.3775 0.1658
v 9.000 0.332 58.500
vt 0.3775 0.1992
v 9.000 0.341 58.821
vt 0.3775 0.2326
v 9.000 0.349 59.194
vt 0.3775 0.2661
v 9.000 0.348 59.592
vt 0.3775 0.2995
v 9.000 0.328 59.988
vt 0.3775 0.3329
v 9.000 0.281 60.353
vt 0.3775 0.3663
v 9.000 0.202 60.659
vt 0.3775 0.3997
v 9.000 0.093 60.887
vt 0.3775 0.4332
v 9.000 -0.035 61.021
vt 0.3775 0.4666
v 9.000 -0.166 61.053
vt 0.3775 0.5000
v 9.000 -0.281 60.982
vt 0.3775 0.5334
v 9.000 -0.361 60.816
vt 0.3775 0.5668
v 9.000 -0.394 60.565
vt 0.3775 0.6003
v 9.000 -0.376 60.249
vt 0.3775 0.6337
v 9.000 -0.309 59.888
vt 0.3775 0.6671
v 9.000 -0.206 59.505
vt 0.3775 0.7005
v 9.000 -0.084 59.125
vt 0.3775 0.7339
v 9.000 0.038 58.773
vt 0.3775 0.7674
v 9.000 0.145 58.470
vt 0.3775 0.8008
v 9.000 0.226 58.238
vt 0.3775 0.8342
v 9.000 0.279 58.093
vt 0.3775 0.8676
v 9.000 0.308 58.045
vt 0.3775 0.9010
v 9.600 0.287 58.099
vt 0.4020 0.1105
v 9.600 0.299 58.152
vt 0.4020 0.1430
v 9.600 0.305 58.302
vt 0.4020 0.1754
v 9.600 0.312 58.541
vt 0.4020 0.2079
v 9.600 0.322 58.852
vt 0.4020 0.2403
v 9.600 0.331 59.214
vt 0.4020 0.2728
v 9.600 0.332 59.602
vt 0.4020 0.3053
v 9.600 0.315 59.986
vt 0.4020 0.3377
v 9.600 0.271 60.340
vt 0.4020 0.3702
v 9.600 0.196 60.638
vt 0.4020 0.4026
v 9.600 0.093 60.861
vt 0.4020 0.4351
v 9.600 -0.029 60.992
vt 0.4020 0.4675
v 9.600 -0.155 61.024
vt 0.4020 0.5000
v 9.600 -0.265 60.956
vt 0.4020 0.5325
v 9.600 -0.343 60.795
vt 0.4020 0.5649
v 9.600 -0.376 60.552
vt 0.4020 0.5974
v 9.600 -0.359 60.245
vt 0.4020 0.6298
v 9.600 -0.297 59.894
vt 0.4020 0.6623
v 9.600 -0.199 59.521
vt 0.4020 0.6947
v 9.600 -0.084 59.152
vt 0.4020 0.7272
v 9.600 0.032 58.808
vt 0.4020 0.7597
v 9.600 0.133 58.514
vt 0.4020 0.7921
v 9.600 0.210 58.288
vt 0.4020 0.8246
v 9.600 0.260 58.146
vt 0.4020 0.8570
v 9.600 0.287 58.099
vt 0.4020 0.8895
v 10.200 0.267 58.155
vt 0.4265 0.1222
v 10.200 0.279 58.206
vt 0.4265 0.1537
v 10.200 0.285 58.351
vt 0.4265 0.1852
v 10.200 0.293 58.583
vt 0.4265 0.2167
v 10.200 0.303 58.884
vt 0.4265 0.2481
v 10.200 0.314 59.236
vt 0.4265 0.2796
v 10.200 0.316 59.611
vt 0.4265 0.3111
v 10.200 0.302 59.984
vt 0.4265 0.3426
v 10.200 0.261 60.328
vt 0.4265 0.3741
v 10.200 0.191 60.618
vt 0.4265 0.4056
v 10.200 0.093 60.834
vt 0.4265 0.4370
v 10.200 -0.024 60.962
vt 0.4265 0.4685
v 10.200 -0.144 60.994
vt 0.4265 0.5000
v 10.200 -0.250 60.929
vt 0.4265 0.5315
v 10.200 -0.325 60.773
vt 0.4265 0.5630
v 10.200 -0.358 60.538
vt 0.4265 0.5944
v 10.200 -0.343 60.240
vt 0.4265 0.6259
v 10.200 -0.285 59.899
vt 0.4265 0.6574
v 10.200 -0.193 59.537
vt 0.4265 0.6889
v 10.200 -0.084 59.178
vt 0.4265 0.7204
v 10.200 0.025 58.844
vt 0.4265 0.7519
v 10.200 0.121 58.558
vt 0.4265 0.7833
v 10.200 0.194 58.338
vt 0.4265 0.8148
v 10.200 0.241 58.200
vt 0.4265 0.8463
v 10.200 0.267 58.155
vt 0.4265 0.8778
v 10.800 0.248 58.211
vt 0.4510 0.1341
v 10.800 0.259 58.260
vt 0.4510 0.1645
v 10.800 0.266 58.401
vt 0.4510 0.1950
v 10.800 0.274 58.625
vt 0.4510 0.2255
v 10.800 0.285 58.917
vt 0.4510 0.2560
v 10.800 0.297 59.257
vt 0.4510 0.2865
v 10.800 0.301 59.621
vt 0.4510 0.3170
v 10.800 0.288 59.982
vt 0.4510 0.3475
v 10.800 0.251 60.315
vt 0.4510 0.3780
v 10.800 0.185 60.597
vt 0.4510 0.4085
v 10.800 0.092 60.807
vt 0.4510 0.4390
v 10.800 -0.019 60.931
vt 0.4510 0.4695
v 10.800 -0.133 60.963
vt 0.4510 0.5000
v 10.800 -0.235 60.902
vt 0.4510 0.5305
v 10.800 -0.308 60.751
vt 0.4510 0.5610
v 10.800 -0.340 60.524
vt 0.4510 0.5915
v 10.800 -0.327 60.235
vt 0.4510 0.6220
v 10.800 -0.273 59.905
vt 0.4510 0.6525
v 10.800 -0.187 59.553
vt 0.4510 0.6830
v 10.800 -0.084 59.205
vt 0.4510 0.7135
v 10.800 0.019 58.881
vt 0.4510 0.7440
v 10.800 0.110 58.603
vt 0.4510 0.7745
v 10.800 0.178 58.389
vt 0.4510 0.8050
v 10.800 0.223 58.255
vt 0.4510 0.8355
v 10.800 0.248 58.211
vt 0.4510 0.8659
v 11.400 0.229 58.268
vt 0.4755 0.1460
v 11.400 0.240 58.315
vt 0.4755 0.1755
v 11.400 0.247 58.452
vt 0.4755 0.2050
v 11.400 0.256 58.668
vt 0.4755 0.2345
v 11.400 0.268 58.951
vt 0.4755 0.2640
v 11.400 0.280 59.279
vt 0.4755 0.2935
v 11.400 0.286 59.631
vt 0.4755 0.3230
v 11.400 0.275 59.981
vt 0.4755 0.3525
v 11.400 0.241 60.303
vt 0.4755 0.3820
v 11.400 0.179 60.576
vt 0.4755 0.4115
v 11.400 0.091 60.779
vt 0.4755 0.4410
v 11.400 -0.014 60.901
vt 0.4755 0.4705
v 11.400 -0.123 60.933
vt 0.4755 0.5000
v 11.400 -0.220 60.874
vt 0.4755 0.5295
v 11.400 -0.291 60.729
vt 0.4755 0.5590
v 11.400 -0.322 60.509
vt 0.4755 0.5885
v 11.400 -0.311 60.230
vt 0.4755 0.6180
v 11.400 -0.261 59.910
vt 0.4755 0.6475
v 11.400 -0.180 59.570
vt 0.4755 0.6770
v 11.400 -0.084 59.231
vt 0.4755 0.7065
v 11.400 0.014 58.917
vt 0.4755 0.7360
v 11.400 0.099 58.648
vt 0.4755 0.7655
v 11.400 0.163 58.441
vt 0.4755 0.7950
v 11.400 0.205 58.311
vt 0.4755 0.8245
v 11.400 0.229 58.268
vt 0.4755 0.8540
v 12.000 0.210 58.325
vt 0.5000 0.1581
v 12.000 0.221 58.371
vt 0.5000 0.1866
v 12.000 0.229 58.503
vt 0.5000 0.2151
v 12.000 0.238 58.712
vt 0.5000 0.2436
v 12.000 0.251 58.985
vt 0.5000 0.2720
v 12.000 0.264 59.302
vt 0.5000 0.3005
v 12.000 0.271 59.641
vt 0.5000 0.3290
v 12.000 0.262 59.979
vt 0.5000 0.3575
v 12.000 0.231 60.291
vt 0.5000 0.3860
v 12.000 0.173 60.554
vt 0.5000 0.4145
v 12.000 0.091 60.752
vt 0.5000 0.4430
v 12.000 -0.009 60.870
vt 0.5000 0.4715
v 12.000 -0.113 60.902
vt 0.5000 0.5000
v 12.000 -0.206 60.845
vt 0.5000 0.5285
v 12.000 -0.274 60.706
vt 0.5000 0.5570
v 12.000 -0.305 60.494
vt 0.5000 0.5855
v 12.000 -0.296 60.225
vt 0.5000 0.6140
v 12.000 -0.249 59.915
vt 0.5000 0.6425
v 12.000 -0.174 59.586
vt 0.5000 0.6710
v 12.000 -0.083 59.258
vt 0.5000 0.6995
v 12.000 0.008 58.954
vt 0.5000 0.7280
v 12.000 0.088 58.693
vt 0.5000 0.7564
v 12.000 0.149 58.493
vt 0.5000 0.7849
v 12.000 0.188 58.367
vt 0.5000 0.8134
v 12.000 0.210 58.325
vt 0.5000 0.8419
v 12.600 0.193 58.384
vt 0.5245 0.1702
v 12.600 0.203 58.428
vt 0.5245 0.1977
v 12.600 0.211 58.555
vt 0.5245 0.2252
v 12.600 0.221 58.756
vt 0.5245 0.2527
v 12.600 0.234 59.019
vt 0.5245 0.2802
v 12.600 0.248 59.325
vt 0.5245 0.3076
v 12.600 0.256 59.652
vt 0.5245 0.3351
v 12.600 0.250 59.978
vt 0.5245 0.3626
v 12.600 0.221 60.279
vt 0.5245 0.3901
v 12.600 0.167 60.533
vt 0.5245 0.4176
v 12.600 0.090 60.724
vt 0.5245 0.4450
v 12.600 -0.005 60.839
vt 0.5245 0.4725
v 12.600 -0.104 60.870
vt 0.5245 0.5000
v 12.600 -0.193 60.817
vt 0.5245 0.5275
v 12.600 -0.257 60.683
vt 0.5245 0.5550
v 12.600 -0.288 60.479
vt 0.5245 0.5824
v 12.600 -0.281 60.219
vt 0.5245 0.6099
v 12.600 -0.237 59.920
vt 0.5245 0.6374
v 12.600 -0.167 59.602
vt 0.5245 0.6649
v 12.600 -0.082 59.286
vt 0.5245 0.6924
v 12.600 0.003 58.992
vt 0.5245 0.7198
v 12.600 0.078 58.739
vt 0.5245 0.7473
v 12.600 0.135 58.546
vt 0.5245 0.7748
v 12.600 0.172 58.424
vt 0.5245 0.8023
v 12.600 0.193 58.384
vt 0.5245 0.8298
v 13.200 0.176 58.443
vt 0.5490 0.1825
v 13.200 0.186 58.485
vt 0.5490 0.2090
v 13.200 0.194 58.607
vt 0.5490 0.2354
v 13.200 0.204 58.801
vt 0.5490 0.2619
v 13.200 0.218 59.054
vt 0.5490 0.2883
v 13.200 0.233 59.348
vt 0.5490 0.3148
v 13.200 0.242 59.663
vt 0.5490 0.3412
v 13.200 0.237 59.977
vt 0.5490 0.3677
v 13.200 0.211 60.267
vt 0.5490 0.3942
v 13.200 0.161 60.512
vt 0.5490 0.4206
v 13.200 0.088 60.697
vt 0.5490 0.4471
v 13.200 -0.001 60.808
vt 0.5490 0.4735
v 13.200 -0.095 60.839
vt 0.5490 0.5000
v 13.200 -0.179 60.788
vt 0.5490 0.5265
v 13.200 -0.242 60.659
vt 0.5490 0.5529
v 13.200 -0.272 60.463
vt 0.5490 0.5794
v 13.200 -0.266 60.213
vt 0.5490 0.6058
v 13.200 -0.226 59.925
vt 0.5490 0.6323
v 13.200 -0.161 59.618
vt 0.5490 0.6588
v 13.200 -0.081 59.313
vt 0.5490 0.6852
v 13.200 -0.002 59.029
vt 0.5490 0.7117
v 13.200 0.068 58.786
vt 0.5490 0.7381
v 13.200 0.122 58.599
vt 0.5490 0.7646
v 13.200 0.156 58.482
vt 0.5490 0.7910
v 13.200 0.176 58.443
vt 0.5490 0.8175
v 13.800 0.160 58.502
vt 0.5735 0.1948
v 13.800 0.170 58.543
vt 0.5735 0.2203
v 13.800 0.178 58.660
vt 0.5735 0.2457
v 13.800 0.188 58.847
vt 0.5735 0.2711
v 13.800 0.202 59.089
vt 0.5735 0.2966
v 13.800 0.218 59.372
vt 0.5735 0.3220
v 13.800 0.228 59.675
vt 0.5735 0.3474
v 13.800 0.225 59.976
vt 0.5735 0.3728
v 13.800 0.202 60.255
vt 0.5735 0.3983
v 13.800 0.155 60.491
vt 0.5735 0.4237
v 13.800 0.087 60.669
vt 0.5735 0.4491
v 13.800 0.003 60.776
vt 0.5735 0.4746
v 13.800 -0.086 60.806
vt 0.5735 0.5000
v 13.800 -0.166 60.758
vt 0.5735 0.5254
v 13.800 -0.226 60.635
vt 0.5735 0.5509
v 13.800 -0.255 60.447
vt 0.5735 0.5763
v 13.800 -0.251 60.206
vt 0.5735 0.6017
v 13.800 -0.214 59.929
vt 0.5735 0.6272
v 13.800 -0.154 59.634
vt 0.5735 0.6526
v 13.800 -0.080 59.340
vt 0.5735 0.6780
v 13.800 -0.006 59.067
vt 0.5735 0.7034
v 13.800 0.059 58.833
vt 0.5735 0.7289
v 13.800 0.109 58.653
vt 0.5735 0.7543
v 13.800 0.141 58.540
vt 0.5735 0.7797
v 13.800 0.160 58.502
vt 0.5735 0.8052
v 14.400 0.144 58.562
vt 0.5980 0.2073
v 14.400 0.154 58.601
vt 0.5980 0.2317
v 14.400 0.162 58.714
vt 0.5980 0.2561
v 14.400 0.173 58.892
vt 0.5980 0.2805
v 14.400 0.187 59.125
vt 0.5980 0.3048
v 14.400 0.203 59.396
vt 0.5980 0.3292
v 14.400 0.214 59.686
vt 0.5980 0.3536
v 14.400 0.212 59.975
vt 0.5980 0.3780
v 14.400 0.192 60.243
vt 0.5980 0.4024
v 14.400 0.149 60.470
vt 0.5980 0.4268
v 14.400 0.085 60.641
vt 0.5980 0.4512
v 14.400 0.006 60.744
vt 0.5980 0.4756
v 14.400 -0.078 60.774
vt 0.5980 0.5000
v 14.400 -0.154 60.728
vt 0.5980 0.5244
v 14.400 -0.211 60.611
vt 0.5980 0.5488
v 14.400 -0.240 60.431
vt 0.5980 0.5732
v 14.400 -0.236 60.200
vt 0.5980 0.5976
v 14.400 -0.203 59.934
vt 0.5980 0.6220
v 14.400 -0.147 59.650
vt 0.5980 0.6464
v 14.400 -0.079 59.368
vt 0.5980 0.6708
v 14.400 -0.010 59.105
vt 0.5980 0.6952
v 14.400 0.051 58.880
vt 0.5980 0.7195
v 14.400 0.097 58.707
vt 0.5980 0.7439
v 14.400 0.127 58.599
vt 0.5980 0.7683
v 14.400 0.144 58.562
vt 0.5980 0.7927
v 15.000 0.129 58.623
vt 0.6225 0.2198
v 15.000 0.139 58.660
vt 0.6225 0.2431
v 15.000 0.147 58.768
vt 0.6225 0.2665
v 15.000 0.158 58.939
vt 0.6225 0.2898
v 15.000 0.173 59.161
vt 0.6225 0.3132
v 15.000 0.189 59.421
vt 0.6225 0.3365
v 15.000 0.200 59.698
vt 0.6225 0.3599
v 15.000 0.200 59.975
vt 0.6225 0.3832
v 15.000 0.182 60.231
vt 0.6225 0.4066
v 15.000 0.143 60.448
vt 0.6225 0.4299
v 15.000 0.083 60.613
vt 0.6225 0.4533
v 15.000 0.009 60.713
vt 0.6225 0.4766
v 15.000 -0.070 60.741
vt 0.6225 0.5000
v 15.000 -0.142 60.698
vt 0.6225 0.5234
v 15.000 -0.196 60.586
vt 0.6225 0.5467
v 15.000 -0.224 60.414
vt 0.6225 0.5701
v 15.000 -0.222 60.193
vt 0.6225 0.5934
v 15.000 -0.192 59.938
vt 0.6225 0.6168
v 15.000 -0.141 59.666
vt 0.6225 0.6401
v 15.000 -0.078 59.396
vt 0.6225 0.6635
v 15.000 -0.013 59.144
vt 0.6225 0.6868
v 15.000 0.043 58.928
vt 0.6225 0.7102
v 15.000 0.085 58.762
vt 0.6225 0.7335
v 15.000 0.113 58.658
vt 0.6225 0.7569
v 15.000 0.129 58.623
vt 0.6225 0.7802
v 15.600 0.115 58.684
vt 0.6470 0.2324
v 15.600 0.124 58.720
vt 0.6470 0.2547
v 15.600 0.132 58.822
vt 0.6470 0.2770
v 15.600 0.144 58.985
vt 0.6470 0.2993
v 15.600 0.159 59.198
vt 0.6470 0.3216
v 15.600 0.175 59.445
vt 0.6470 0.3439
v 15.600 0.187 59.710
vt 0.6470 0.3662
v 15.600 0.189 59.975
vt 0.6470 0.3885
v 15.600 0.173 60.219
vt 0.6470 0.4108
v 15.600 0.137 60.427
vt 0.6470 0.4331
v 15.600 0.081 60.585
vt 0.6470 0.4554
v 15.600 0.012 60.680
vt 0.6470 0.4777
v 15.600 -0.062 60.709
vt 0.6470 0.5000
v 15.600 -0.130 60.668
vt 0.6470 0.5223
v 15.600 -0.182 60.561
vt 0.6470 0.5446
v 15.600 -0.209 60.397
vt 0.6470 0.5669
v 15.600 -0.208 60.186
vt 0.6470 0.5892
v 15.600 -0.181 59.942
vt 0.6470 0.6115
v 15.600 -0.134 59.682
vt 0.6470 0.6338
v 15.600 -0.076 59.423
vt 0.6470 0.6561
v 15.600 -0.017 59.182
vt 0.6470 0.6784
v 15.600 0.035 58.976
vt 0.6470 0.7007
v 15.600 0.075 58.817
vt 0.6470 0.7230
v 15.600 0.101 58.717
vt 0.6470 0.7453
v 15.600 0.115 58.684
vt 0.6470 0.7676
v 16.200 0.102 58.746
vt 0.6715 0.2450
v 16.200 0.111 58.779
vt 0.6715 0.2663
v 16.200 0.119 58.877
vt 0.6715 0.2875
v 16.200 0.130 59.032
vt 0.6715 0.3088
v 16.200 0.145 59.235
vt 0.6715 0.3300
v 16.200 0.162 59.470
vt 0.6715 0.3513
v 16.200 0.174 59.723
vt 0.6715 0.3725
v 16.200 0.177 59.974
vt 0.6715 0.3938
v 16.200 0.163 60.208
vt 0.6715 0.4150
v 16.200 0.131 60.406
vt 0.6715 0.4363
v 16.200 0.079 60.556
vt 0.6715 0.4575
v 16.200 0.015 60.648
vt 0.6715 0.4788
v 16.200 -0.055 60.675
vt 0.6715 0.5000
v 16.200 -0.119 60.637
vt 0.6715 0.5212
v 16.200 -0.168 60.536
vt 0.6715 0.5425
v 16.200 -0.194 60.380
vt 0.6715 0.5637
v 16.200 -0.195 60.178
vt 0.6715 0.5850
v 16.200 -0.170 59.946
vt 0.6715 0.6062
v 16.200 -0.127 59.698
vt 0.6715 0.6275
v 16.200 -0.074 59.451
vt 0.6715 0.6487
v 16.200 -0.020 59.221
vt 0.6715 0.6700
v 16.200 0.028 59.024
vt 0.6715 0.6912
v 16.200 0.064 58.873
vt 0.6715 0.7125
v 16.200 0.088 58.778
vt 0.6715 0.7337
v 16.200 0.102 58.746
vt 0.6715 0.7550
v 16.800 0.090 58.808
vt 0.6960 0.2577
v 16.800 0.098 58.840
vt 0.6960 0.2779
v 16.800 0.106 58.932
vt 0.6960 0.2981
v 16.800 0.117 59.080
vt 0.6960 0.3183
v 16.800 0.132 59.272
vt 0.6960 0.3385
v 16.800 0.149 59.496
vt 0.6960 0.3587
v 16.800 0.162 59.735
vt 0.6960 0.3789
v 16.800 0.165 59.974
vt 0.6960 0.3991
v 16.800 0.154 60.196
vt 0.6960 0.4192
v 16.800 0.124 60.385
vt 0.6960 0.4394
v 16.800 0.077 60.528
vt 0.6960 0.4596
v 16.800 0.017 60.616
vt 0.6960 0.4798
v 16.800 -0.048 60.642
vt 0.6960 0.5000
v 16.800 -0.109 60.606
vt 0.6960 0.5202
v 16.800 -0.155 60.510
vt 0.6960 0.5404
v 16.800 -0.180 60.362
vt 0.6960 0.5606
v 16.800 -0.181 60.171
vt 0.6960 0.5808
v 16.800 -0.160 59.950
vt 0.6960 0.6009
v 16.800 -0.121 59.714
vt 0.6960 0.6211
v 16.800 -0.072 59.479
vt 0.6960 0.6413
v 16.800 -0.022 59.260
vt 0.6960 0.6615
v 16.800 0.022 59.073
vt 0.6960 0.6817
v 16.800 0.055 58.929
vt 0.6960 0.7019
v 16.800 0.077 58.838
vt 0.6960 0.7221
v 16.800 0.090 58.808
vt 0.6960 0.7423
v 17.400 0.078 58.870
vt 0.7205 0.2705
v 17.400 0.086 58.900
vt 0.7205 0.2896
v 17.400 0.094 58.988
vt 0.7205 0.3088
v 17.400 0.105 59.128
vt 0.7205 0.3279
v 17.400 0.120 59.310
vt 0.7205 0.3470
v 17.400 0.137 59.521
vt 0.7205 0.3661
v 17.400 0.150 59.748
vt 0.7205 0.3853
v 17.400 0.154 59.975
vt 0.7205 0.4044
v 17.400 0.145 60.185
vt 0.7205 0.4235
v 17.400 0.118 60.364
vt 0.7205 0.4426
v 17.400 0.074 60.499
vt 0.7205 0.4618
v 17.400 0.019 60.583
vt 0.7205 0.4809
v 17.400 -0.042 60.608
vt 0.7205 0.5000
v 17.400 -0.098 60.575
vt 0.7205 0.5191
v 17.400 -0.142 60.485
vt 0.7205 0.5382
v 17.400 -0.166 60.344
vt 0.7205 0.5574
v 17.400 -0.168 60.163
vt 0.7205 0.5765
v 17.400 -0.149 59.954
vt 0.7205 0.5956
v 17.400 -0.114 59.730
vt 0.7205 0.6147
v 17.400 -0.070 59.507
vt 0.7205 0.6339
v 17.400 -0.024 59.300
vt 0.7205 0.6530
v 17.400 0.016 59.121
vt 0.7205 0.6721
v 17.400 0.046 58.985
vt 0.7205 0.6912
v 17.400 0.066 58.899
vt 0.7205 0.7104
v 17.400 0.078 58.870
vt 0.7205 0.7295
v 18.000 0.067 58.933
vt 0.7450 0.2833
v 18.000 0.074 58.961
vt 0.7450 0.3014
v 18.000 0.082 59.044
vt 0.7450 0.3195
v 18.000 0.093 59.176
vt 0.7450 0.3375
v 18.000 0.108 59.347
vt 0.7450 0.3556
v 18.000 0.125 59.547
vt 0.7450 0.3736
v 18.000 0.138 59.761
vt 0.7450 0.3917
v 18.000 0.143 59.975
vt 0.7450 0.4097
v 18.000 0.135 60.173
vt 0.7450 0.4278
v 18.000 0.111 60.342
vt 0.7450 0.4458
v 18.000 0.072 60.471
vt 0.7450 0.4639
v 18.000 0.020 60.550
vt 0.7450 0.4819
v 18.000 -0.036 60.575
vt 0.7450 0.5000
v 18.000 -0.089 60.543
vt 0.7450 0.5181
v 18.000 -0.130 60.458
vt 0.7450 0.5361
v 18.000 -0.153 60.326
vt 0.7450 0.5542
v 18.000 -0.156 60.155
vt 0.7450 0.5722
v 18.000 -0.139 59.957
vt 0.7450 0.5903
v 18.000 -0.107 59.746
vt 0.7450 0.6083
v 18.000 -0.067 59.535
vt 0.7450 0.6264
v 18.000 -0.026 59.339
vt 0.7450 0.6444
v 18.000 0.010 59.171
vt 0.7450 0.6625
v 18.000 0.038 59.041
vt 0.7450 0.6805
v 18.000 0.056 58.960
vt 0.7450 0.6986
v 18.000 0.067 58.933
vt 0.7450 0.7167
v 18.600 0.057 58.996
vt 0.7695 0.2962
v 18.600 0.063 59.023
vt 0.7695 0.3132
v 18.600 0.071 59.101
vt 0.7695 0.3302
v 18.600 0.082 59.224
vt 0.7695 0.3472
v 18.600 0.097 59.386
vt 0.7695 0.3642
v 18.600 0.113 59.573
vt 0.7695 0.3811
v 18.600 0.127 59.775
vt 0.7695 0.3981
v 18.600 0.133 59.976
vt 0.7695 0.4151
v 18.600 0.126 60.162
vt 0.7695 0.4321
v 18.600 0.105 60.321
vt 0.7695 0.4491
v 18.600 0.069 60.442
vt 0.7695 0.4660
v 18.600 0.021 60.517
vt 0.7695 0.4830
v 18.600 -0.030 60.541
vt 0.7695 0.5000
v 18.600 -0.079 60.511
vt 0.7695 0.5170
v 18.600 -0.118 60.432
vt 0.7695 0.5340
v 18.600 -0.140 60.308
vt 0.7695 0.5509
v 18.600 -0.144 60.147
vt 0.7695 0.5679
v 18.600 -0.129 59.961
vt 0.7695 0.5849
v 18.600 -0.101 59.762
vt 0.7695 0.6019
v 18.600 -0.065 59.563
vt 0.7695 0.6189
v 18.600 -0.027 59.379
vt 0.7695 0.6358
v 18.600 0.005 59.220
vt 0.7695 0.6528
v 18.600 0.030 59.098
vt 0.7695 0.6698
v 18.600 0.047 59.022
vt 0.7695 0.6868
v 18.600 0.057 58.996
vt 0.7695 0.7038
v 19.200 0.047 59.059
vt 0.7940 0.3092
v 19.200 0.054 59.085
vt 0.7940 0.3251
v 19.200 0.061 59.157
vt 0.7940 0.3410
v 19.200 0.072 59.273
vt 0.7940 0.3569
v 19.200 0.086 59.424
vt 0.7940 0.3728
v 19.200 0.102 59.600
vt 0.7940 0.3887
v 19.200 0.116 59.788
vt 0.7940 0.4046
v 19.200 0.122 59.976
vt 0.7940 0.4205
v 19.200 0.117 60.151
vt 0.7940 0.4364
v 19.200 0.098 60.300
vt 0.7940 0.4523
v 19.200 0.065 60.414
vt 0.7940 0.4682
v 19.200 0.022 60.484
vt 0.7940 0.4841
v 19.200 -0.025 60.506
vt 0.7940 0.5000
v 19.200 -0.071 60.479
vt 0.7940 0.5159
v 19.200 -0.106 60.405
vt 0.7940 0.5318
v 19.200 -0.128 60.289
vt 0.7940 0.5477
v 19.200 -0.132 60.138
vt 0.7940 0.5636
v 19.200 -0.119 59.964
vt 0.7940 0.5795
v 19.200 -0.094 59.778
vt 0.7940 0.5954
v 19.200 -0.062 59.592
vt 0.7940 0.6113
v 19.200 -0.028 59.418
vt 0.7940 0.6272
v 19.200 0.001 59.270
vt 0.7940 0.6431
v 19.200 0.023 59.155
vt 0.7940 0.6590
v 19.200 0.038 59.084
vt 0.7940 0.6749
v 19.200 0.047 59.059
vt 0.7940 0.6908
v 19.800 0.038 59.123
vt 0.8185 0.3222
v 19.800 0.044 59.147
vt 0.8185 0.3370
v 19.800 0.052 59.214
vt 0.8185 0.3518
v 19.800 0.062 59.322
vt 0.8185 0.3667
v 19.800 0.076 59.463
vt 0.8185 0.3815
v 19.800 0.092 59.626
vt 0.8185 0.3963
v 19.800 0.105 59.802
vt 0.8185 0.4111
v 19.800 0.112 59.977
vt 0.8185 0.4259
v 19.800 0.108 60.140
vt 0.8185 0.4407
v 19.800 0.092 60.279
vt 0.8185 0.4556
v 19.800 0.062 60.385
vt 0.8185 0.4704
v 19.800 0.023 60.451
vt 0.8185 0.4852
v 19.800 -0.021 60.472
vt 0.8185 0.5000
v 19.800 -0.062 60.447
vt 0.8185 0.5148
v 19.800 -0.096 60.378
vt 0.8185 0.5296
v 19.800 -0.116 60.270
vt 0.8185 0.5444
v 19.800 -0.120 60.130
vt 0.8185 0.5593
v 19.800 -0.109 59.967
vt 0.8185 0.5741
v 19.800 -0.087 59.793
vt 0.8185 0.5889
v 19.800 -0.059 59.620
vt 0.8185 0.6037
v 19.800 -0.029 59.458
vt 0.8185 0.6185
v 19.800 -0.003 59.319
vt 0.8185 0.6333
v 19.800 0.017 59.213
vt 0.8185 0.6482
v 19.800 0.030 59.146
vt 0.8185 0.6630
v 19.800 0.038 59.123
vt 0.8185 0.6778
v 20.400 0.030 59.188
vt 0.8430 0.3353
v 20.400 0.036 59.209
vt 0.8430 0.3490
v 20.400 0.043 59.272
vt 0.8430 0.3627
v 20.400 0.053 59.372
vt 0.8430 0.3765
v 20.400 0.067 59.502
vt 0.8430 0.3902
v 20.400 0.082 59.653
vt 0.8430 0.4039
v 20.400 0.095 59.816
vt 0.8430 0.4176
v 20.400 0.102 59.978
vt 0.8430 0.4314
v 20.400 0.099 60.129
vt 0.8430 0.4451
v 20.400 0.085 60.258
vt 0.8430 0.4588
v 20.400 0.059 60.356
vt 0.8430 0.4725
v 20.400 0.023 60.418
vt 0.8430 0.4863
v 20.400 -0.016 60.437
vt 0.8430 0.5000
v 20.400 -0.055 60.415
vt 0.8430 0.5137
v 20.400 -0.085 60.351
vt 0.8430 0.5275
v 20.400 -0.104 60.251
vt 0.8430 0.5412
v 20.400 -0.109 60.121
vt 0.8430 0.5549
v 20.400 -0.100 59.970
vt 0.8430 0.5686
v 20.400 -0.081 59.809
vt 0.8430 0.5824
v 20.400 -0.055 59.648
vt 0.8430 0.5961
v 20.400 -0.029 59.498
vt 0.8430 0.6098
v 20.400 -0.006 59.369
vt 0.8430 0.6235
v 20.400 0.012 59.271
vt 0.8430 0.6373
v 20.400 0.023 59.209
vt 0.8430 0.6510
v 20.400 0.030 59.188
vt 0.8430 0.6647
v 21.000 0.023 59.252
vt 0.8675 0.3484
v 21.000 0.029 59.272
vt 0.8675 0.3610
v 21.000 0.035 59.330
vt 0.8675 0.3737
v 21.000 0.045 59.421
vt 0.8675 0.3863
v 21.000 0.058 59.541
vt 0.8675 0.3989
v 21.000 0.072 59.680
vt 0.8675 0.4116
v 21.000 0.085 59.830
vt 0.8675 0.4242
v 21.000 0.092 59.979
vt 0.8675 0.4368
v 21.000 0.091 60.118
vt 0.8675 0.4495
v 21.000 0.078 60.237
vt 0.8675 0.4621
v 21.000 0.055 60.328
vt 0.8675 0.4747
v 21.000 0.023 60.384
vt 0.8675 0.4874
v 21.000 -0.013 60.403
vt 0.8675 0.5000
v 21.000 -0.047 60.382
vt 0.8675 0.5126
v 21.000 -0.075 60.324
vt 0.8675 0.5253
v 21.000 -0.093 60.232
vt 0.8675 0.5379
v 21.000 -0.098 60.112
vt 0.8675 0.5505
v 21.000 -0.091 59.973
vt 0.8675 0.5632
v 21.000 -0.074 59.825
vt 0.8675 0.5758
v 21.000 -0.052 59.677
vt 0.8675 0.5884
v 21.000 -0.029 59.538
vt 0.8675 0.6011
v 21.000 -0.009 59.420
vt 0.8675 0.6137
v 21.000 0.007 59.329
vt 0.8675 0.6263
v 21.000 0.017 59.271
vt 0.8675 0.6390
v 21.000 0.023 59.252
vt 0.8675 0.6516
v 21.600 0.017 59.317
vt 0.8920 0.3616
v 21.600 0.022 59.335
vt 0.8920 0.3731
v 21.600 0.028 59.388
vt 0.8920 0.3846
v 21.600 0.037 59.471
vt 0.8920 0.3962
v 21.600 0.049 59.581
vt 0.8920 0.4077
v 21.600 0.063 59.708
vt 0.8920 0.4192
v 21.600 0.075 59.844
vt 0.8920 0.4308
v 21.600 0.083 59.980
vt 0.8920 0.4423
v 21.600 0.082 60.107
vt 0.8920 0.4539
v 21.600 0.071 60.216
vt 0.8920 0.4654
v 21.600 0.051 60.299
vt 0.8920 0.4769
v 21.600 0.023 60.351
vt 0.8920 0.4885
v 21.600 -0.009 60.368
vt 0.8920 0.5000
v 21.600 -0.040 60.349
vt 0.8920 0.5115
v 21.600 -0.066 60.296
vt 0.8920 0.5231
v 21.600 -0.082 60.212
vt 0.8920 0.5346
v 21.600 -0.087 60.103
vt 0.8920 0.5461
v 21.600 -0.082 59.976
vt 0.8920 0.5577
v 21.600 -0.067 59.841
vt 0.8920 0.5692
v 21.600 -0.048 59.705
vt 0.8920 0.5808
v 21.600 -0.028 59.579
vt 0.8920 0.5923
v 21.600 -0.011 59.470
vt 0.8920 0.6038
v 21.600 0.002 59.387
vt 0.8920 0.6154
v 21.600 0.011 59.335
vt 0.8920 0.6269
v 21.600 0.017 59.317
vt 0.8920 0.6384
v 22.200 0.012 59.382
vt 0.9165 0.3748
v 22.200 0.016 59.398
vt 0.9165 0.3852
v 22.200 0.022 59.446
vt 0.9165 0.3956
v 22.200 0.030 59.522
vt 0.9165 0.4061
v 22.200 0.042 59.620
vt 0.9165 0.4165
v 22.200 0.055 59.735
vt 0.9165 0.4269
v 22.200 0.066 59.859
vt 0.9165 0.4374
v 22.200 0.073 59.982
vt 0.9165 0.4478
v 22.200 0.073 60.096
vt 0.9165 0.4583
v 22.200 0.065 60.195
vt 0.9165 0.4687
v 22.200 0.047 60.270
vt 0.9165 0.4791
v 22.200 0.022 60.317
vt 0.9165 0.4896
v 22.200 -0.006 60.333
vt 0.9165 0.5000
v 22.200 -0.034 60.316
vt 0.9165 0.5104
v 22.200 -0.057 60.268
vt 0.9165 0.5209
v 22.200 -0.072 60.192
vt 0.9165 0.5313
v 22.200 -0.077 60.094
vt 0.9165 0.5417
v 22.200 -0.073 59.979
vt 0.9165 0.5522
v 22.200 -0.061 59.856
vt 0.9165 0.5626
v 22.200 -0.045 59.733
vt 0.9165 0.5731
v 22.200 -0.027 59.619
vt 0.9165 0.5835
v 22.200 -0.012 59.521
vt 0.9165 0.5939
v 22.200 -0.001 59.445
vt 0.9165 0.6044
v 22.200 0.007 59.398
vt 0.9165 0.6148
v 22.200 0.012 59.382
vt 0.9165 0.6252
v 22.800 0.007 59.447
vt 0.9410 0.3880
v 22.800 0.011 59.462
vt 0.9410 0.3974
v 22.800 0.016 59.504
vt 0.9410 0.4067
v 22.800 0.024 59.572
vt 0.9410 0.4160
v 22.800 0.035 59.660
vt 0.9410 0.4253
v 22.800 0.047 59.763
vt 0.9410 0.4347
v 22.800 0.057 59.873
vt 0.9410 0.4440
v 22.800 0.064 59.983
vt 0.9410 0.4533
v 22.800 0.065 60.086
vt 0.9410 0.4627
v 22.800 0.058 60.174
vt 0.9410 0.4720
v 22.800 0.043 60.241
vt 0.9410 0.4813
v 22.800 0.021 60.283
vt 0.9410 0.4907
v 22.800 -0.004 60.298
vt 0.9410 0.5000
v 22.800 -0.028 60.283
vt 0.9410 0.5093
v 22.800 -0.049 60.240
vt 0.9410 0.5187
v 22.800 -0.062 60.172
vt 0.9410 0.5280
v 22.800 -0.067 60.084
vt 0.9410 0.5373
v 22.800 -0.064 59.982
vt 0.9410 0.5467
v 22.800 -0.054 59.872
vt 0.9410 0.5560
v 22.800 -0.041 59.762
vt 0.9410 0.5653
v 22.800 -0.026 59.660
vt 0.9410 0.5747
v 22.800 -0.013 59.572
vt 0.9410 0.5840
v 22.800 -0.004 59.504
vt 0.9410 0.5933
v 22.800 0.003 59.462
vt 0.9410 0.6026
v 22.800 0.007 59.447
vt 0.9410 0.6120
v 23.400 0.003 59.513
vt 0.9655 0.4013
v 23.400 0.007 59.526
vt 0.9655 0.4095
v 23.400 0.011 59.563
vt 0.9655 0.4178
v 23.400 0.019 59.623
vt 0.9655 0.4260
v 23.400 0.028 59.700
vt 0.9655 0.4342
v 23.400 0.039 59.791
vt 0.9655 0.4424
v 23.400 0.049 59.888
vt 0.9655 0.4507
v 23.400 0.056 59.985
vt 0.9655 0.4589
v 23.400 0.057 60.075
vt 0.9655 0.4671
v 23.400 0.051 60.153
vt 0.9655 0.4753
v 23.400 0.038 60.212
vt 0.9655 0.4836
v 23.400 0.020 60.250
vt 0.9655 0.4918
v 23.400 -0.002 60.262
vt 0.9655 0.5000
v 23.400 -0.023 60.249
vt 0.9655 0.5082
v 23.400 -0.041 60.212
vt 0.9655 0.5164
v 23.400 -0.053 60.152
vt 0.9655 0.5247
v 23.400 -0.058 60.075
vt 0.9655 0.5329
v 23.400 -0.055 59.984
vt 0.9655 0.5411
v 23.400 -0.048 59.887
vt 0.9655 0.5493
v 23.400 -0.036 59.790
vt 0.9655 0.5576
v 23.400 -0.024 59.700
vt 0.9655 0.5658
v 23.400 -0.014 59.623
vt 0.9655 0.5740
v 23.400 -0.006 59.563
vt 0.9655 0.5822
v 23.400 -0.001 59.526
vt 0.9655 0.5905
v 23.400 0.003 59.513
vt 0.9655 0.5987
v 24.000 0.000 59.579
vt 0.9900 0.4147
v 24.000 0.003 59.590
vt 0.9900 0.4218
v 24.000 0.007 59.622
vt 0.9900 0.4289
v 24.000 0.014 59.674
vt 0.9900 0.4360
v 24.000 0.022 59.741
vt 0.9900 0.4431
v 24.000 0.032 59.819
vt 0.9900 0.4502
v 24.000 0.041 59.903
vt 0.9900 0.4573
v 24.000 0.047 59.987
vt 0.9900 0.4644
v 24.000 0.049 60.065
vt 0.9900 0.4716
v 24.000 0.044 60.132
vt 0.9900 0.4787
v 24.000 0.034 60.183
vt 0.9900 0.4858
v 24.000 0.018 60.216
vt 0.9900 0.4929
v 24.000 0.000 60.227
vt 0.9900 0.5000
v 24.000 -0.018 60.216
vt 0.9900 0.5071
v 24.000 -0.034 60.183
vt 0.9900 0.5142
v 24.000 -0.044 60.132
vt 0.9900 0.5213
v 24.000 -0.049 60.065
vt 0.9900 0.5284
v 24.000 -0.047 59.987
vt 0.9900 0.5356
v 24.000 -0.041 59.903
vt 0.9900 0.5427
v 24.000 -0.032 59.819
vt 0.9900 0.5498
v 24.000 -0.022 59.741
vt 0.9900 0.5569
v 24.000 -0.014 59.674
vt 0.9900 0.5640
v 24.000 -0.007 59.622
vt 0.9900 0.5711
v 24.000 -0.003 59.590
vt 0.9900 0.5782
v 24.000 -0.000 59.579
vt 0.9900 0.5853
f 1/1 2/2 27/27 26/26
f 2/2 3/3 28/28 27/27
f 3/3 4/4 29/29 28/28
f 4/4 5/5 30/30 29/29
f 5/5 6/6 31/31 30/30
f 6/6 7/7 32/32 31/31
f 7/7 8/8 33/33 32/32
f 8/8 9/9 34/34 33/33
f 9/9 10/10 35/35 34/34
f 10/10 11/11 36/36 35/35
f 11/11 12/12 37/37 36/36
f 12/12 13/13 38/38 37/37
f 13/13 14/14 39/39 38/38
f 14/14 15/15 40/40 39/39
f 15/15 16/16 41/41 40/40
f 16/16 17/17 42/42 41/41
f 17/17 18/18 43/43 42/42
f 18/18 19/19 44/44 43/43
f 19/19 20/20 45/45 44/44
f 20/20 21/21 46/46 45/45
f 21/21 22/22 47/47 46/46
f 22/22 23/23 48/48 47/47
f 23/23 24/24 49/49 48/48
f 24/24 25/25 50/50 49/49
f 26/26 27/27 52/52 51/51
f 27/27 28/28 53/53 52/52
f 28/28 29/29 54/54 53/53
f 29/29 30/30 55/55 54/54
f 30/30 31/31 56/56 55/55
f 31/31 32/32 57/57 56/56
f 32/32 33/33 58/58 57/57
f 33/33 34/34 59/59 58/58
f 34/34 35/35 60/60 59/59
f 35/35 36/36 61/61 60/60
f 36/36 37/37 62/62 61/61
f 37/37 38/38 63/63 62/62
f 38/38 39/39 64/64 63/63
f 39/39 40/40 65/65 64/64
f 40/40 41/41 66/66 65/65
f 41/41 42/42 67/67 66/66
f 42/42 43/43 68/68 67/67
f 43/43 44/44 69/69 68/68
f 44/44 45/45 70/70 69/69
f 45/45 46/46 71/71 70/70
f 46/46 47/47 72/72 71/71
f 47/47 48/48 73/73 72/72
f 48/48 49/49 74/74 73/73
f 49/49 50/50 75/75 74/74
f 51/51 52/52 77/77 76/76
f 52/52 53/53 78/78 77/77
f 53/53 54/54 79/79 78/78
f 54/54 55/55 80/80 79/79
f 55/55 56/56 81/81 80/80
f 56/56 57/57 82/82 81/81
f 57/57 58/58 83/83 82/82
f 58/58 59/59 84/84 83/83
f 59/59 60/60 85/85 84/84
f 60/60 61/61 86/86 85/85
f 61/61 62/62 87/87 86/86
f 62/62 63/63 88/88 87/87
f 63/63 64/64 89/89 88/88
f 64/64 65/65 90/90 89/89
f 65/65 66/66 91/91 90/90
f 66/66 67/67 92/92 91/91
f 67/67 68/68 93/93 92/92
f 68/68 69/69 94/94 93/93
f 69/69 70/70 95/95 94/94
f 70/70 71/71 96/96 95/95
f 71/71 72/72 97/97 96/96
f 72/72 73/73 98/98 97/97
f 73/73 74/74 99/99 98/98
f 74/74 75/75 100/100 99/99
f 76/76 77/77 102/102 101/101
f 77/77 78/78 103/103 102/102
f 78/78 79/79 104/104 103/103
f 79/79 80/80 105/105 104/104
f 80/80 81/81 106/106 105/105
f 81/81 82/82 107/107 106/106
f 82/82 83/83 108/108 107/107
f 83/83 84/84 109/109 108/108
f 84/84 85/85 110/110 109/109
f 85/85 86/86 111/111 110/110
f 86/86 87/87 112/112 111/111
f 87/87 88/88 113/113 112/112
f 88/88 89/89 114/114 113/113
f 89/89 90/90 115/115 114/114
f 90/90 91/91 116/116 115/115
f 91/91 92/92 117/117 116/116
f 92/92 93/93 118/118 117/117
f 93/93 94/94 119/119 118/118
f 94/94 95/95 120/120 119/119
f 95/95 96/96 121/121 120/120
f 96/96 97/97 122/122 121/121
f 97/97 98/98 123/123 122/122
f 98/98 99/99 124/124 123/123
f 99/99 100/100 125/125 124/124
f 101/101 102/102 127/127 126/126
f 102/102 103/103 128/128 127/127
f 103/103 104/104 129/129 128/128
f 104/104 105/105 130/130 129/129
f 105/105 106/106 131/131 130/130
f 106/106 107/107 132/132 131/131
f 107/107 108/108 133/133 132/132
f 108/108 109/109 134/134 133/133
f 109/109 110/110 135/135 134/134
f 110/110 111/111 136/136 135/135
f 111/111 112/112 137/137 136/136
f 112/112 113/113 138/138 137/137
f 113/113 114/114 139/139 138/138
f 114/114 115/115 140/140 139/139
f 115/115 116/116 141/141 140/140
f 116/116 117/117 142/142 141/141
f 117/117 118/118 143/143 142/142
f 118/118 119/119 144/144 143/143
f 119/119 120/120 145/145 144/144
f 120/120 121/121 146/146 145/145
f 121/121 122/122 147/147 146/146
f 122/122 123/123 148/148 147/147
f 123/123 124/124 149/149 148/148
f 124/124 125/125 150/150 149/149
f 126/126 127/127 152/152 151/151
f 127/127 128/128 153/153 152/152
f 128/128 129/129 154/154 153/153
f 129/129 130/130 155/155 154/154
f 130/130 131/131 156/156 155/155
f 131/131 132/132 157/157 156/156
f 132/132 133/133 158/158 157/157
f 133/133 134/134 159/159 158/158
f 134/134 135/135 160/160 159/159
f 135/135 136/136 161/161 160/160
f 136/136 137/137 162/162 161/161
f 137/137 138/138 163/163 162/162
f 138/138 139/139 164/164 163/163
f 139/139 140/140 165/165 164/164
f 140/140 141/141 166/166 165/165
f 141/141 142/142 167/167 166/166
f 142/142 143/143 168/168 167/167
f 143/143 144/144 169/169 168/168
f 144/144 145/145 170/170 169/169
f 145/145 146/146 171/171 170/170
f 146/146 147/147 172/172 171/171
f 147/147 148/148 173/173 172/172
f 148/148 149/149 174/174 173/173
f 149/149 150/150 175/175 174/174
f 151/151 152/152 177/177 176/176
f 152/152 153/153 178/178 177/177
f 153/153 154/154 179/179 178/178
f 154/154 155/155 180/180 179/179
f 155/155 156/156 181/181 180/180
f 156/156 157/157 182/182 181/181
f 157/157 158/158 183/183 182/182
f 158/158 159/159 184/184 183/183
f 159/159 160/160 185/185 184/184
f 160/160 161/161 186/186 185/185
f 161/161 162/162 187/187 186/186
f 162/162 163/163 188/188 187/187
f 163/163 164/164 189/189 188/188
f 164/164 165/165 190/190 189/189
f 165/165 166/166 191/191 190/190
f 166/166 167/167 192/192 191/191
f 167/167 168/168 193/193 192/192
f 168/168 169/169 194/194 193/193
f 169/169 170/170 195/195 194/194
f 170/170 171/171 196/196 195/195
f 171/171 172/172 197/197 196/196
f 172/172 173/173 198/198 197/197
f 173/173 174/174 199/199 198/198
f 174/174 175/175 200/200 199/199
f 176/176 177/177 202/202 201/201
f 177/177 178/178 203/203 202/202
f 178/178 179/179 204/204 203/203
f 179/179 180/180 205/205 204/204
f 180/180 181/181 206/206 205/205
f 181/181 182/182 207/207 206/206
f 182/182 183/183 208/208 207/207
f 183/183 184/184 209/209 208/208
f 184/184 185/185 210/210 209/209
f 185/185 186/186 211/211 210/210
f 186/186 187/187 212/212 211/211
f 187/187 188/188 213/213 212/212
f 188/188 189/189 214/214 213/213
f 189/189 190/190 215/215 214/214
f 190/190 191/191 216/216 215/215
f 191/191 192/192 217/217 216/216
f 192/192 193/193 218/218 217/217
f 193/193 194/194 219/219 218/218
f 194/194 195/195 220/220 219/219
f 195/195 196/196 221/221 220/220
f 196/196 197/197 222/222 221/221
f 197/197 198/198 223/223 222/222
f 198/198 199/199 224/224 223/223
f 199/199 200/200 225/225 224/224
f 201/201 202/202 227/227 226/226
f 202/202 203/203 228/228 227/227
f 203/203 204/204 229/229 228/228
f 204/204 205/205 230/230 229/229
f 205/205 206/206 231/231 230/230
f 206/206 207/207 232/232 231/231
f 207/207 208/208 233/233 232/232
f 208/208 209/209 234/234 233/233
f 209/209 210/210 235/235 234/234
f 210/210 211/211 236/236 235/235
f 211/211 212/212 237/237 236/236
f 212/212 213/213 238/238 237/237
f 213/213 214/214 239/239 238/238
f 214/214 215/215 240/240 239/239
f 215/215 216/216 241/241 240/240
f 216/216 217/217 242/242 241/241
f 217/217 218/218 243/243 242/242
f 218/218 219/219 244/244 243/243
f 219/219 220/220 245/245 244/244
f 220/220 221/221 246/246 245/245
f 221/221 222/222 247/247 246/246
f 222/222 223/223 248/248 247/247
f 223/223 224/224 249/249 248/248
f 224/224 225/225 250/250 249/249
f 226/226 227/227 252/252 251/251
f 227/227 228/228 253/253 252/252
f 228/228 229/229 254/254 253/253
f 229/229 230/230 255/255 254/254
f 230/230 231/231 256/256 255/255
f 231/231 232/232 257/257 256/256
f 232/232 233/233 258/258 257/257
f 233/233 234/234 259/259 258/258
f 234/234 235/235 260/260 259/259
f 235/235 236/236 261/261 260/260
f 236/236 237/237 262/262 261/261
f 237/237 238/238 263/263 262/262
f 238/238 239/239 264/264 263/263
f 239/239 240/240 265/265 264/264
f 240/240 241/241 266/266 265/265
f 241/241 242/242 267/267 266/266
f 242/242 243/243 268/268 267/267
f 243/243 244/244 269/269 268/268
f 244/244 245/245 270/270 269/269
f 245/245 246/246 271/271 270/270
f 246/246 247/247 272/272 271/271
f 247/247 248/248 273/273 272/272
f 248/248 249/249 274/274 273/273
f 249/249 250/250 275/275 274/274
f 251/251 252/252 277/277 276/276
f 252/252 253/253 278/278 277/277
f 253/253 254/254 279/279 278/278
f 254/254 255/255 280/280 279/279
f 255/255 256/256 281/281 280/280
f 256/256 257/257 282/282 281/281
f 257/257 258/258 283/283 282/282
f 258/258 259/259 284/284 283/283
f 259/259 260/260 285/285 284/284
f 260/260 261/261 286/286 285/285
f 261/261 262/262 287/287 286/286
f 262/262 263/263 288/288 287/287
f 263/263 264/264 289/289 288/288
f 264/264 265/265 290/290 289/289
f 265/265 266/266 291/291 290/290
f 266/266 267/267 292/292 291/291
f 267/267 268/268 293/293 292/292
f 268/268 269/269 294/294 293/293
f 269/269 270/270 295/295 294/294
f 270/270 271/271 296/296 295/295
f 271/271 272/272 297/297 296/296
f 272/272 273/273 298/298 297/297
f 273/273 274/274 299/299 298/298
f 274/274 275/275 300/300 299/299
f 276/276 277/277 302/302 301/301
f 277/277 278/278 303/303 302/302
f 278/278 279/279 304/304 303/303
f 279/279 280/280 305/305 304/304
f 280/280 281/281 306/306 305/305
f 281/281 282/282 307/307 306/306
f 282/282 283/283 308/308 307/307
f 283/283 284/284 309/309 308/308
f 284/284 285/285 310/310 309/309
f 285/285 286/286 311/311 310/310
f 286/286 287/287 312/312 311/311
f 287/287 288/288 313/313 312/312
f 288/288 289/289 314/314 313/313
f 289/289 290/290 315/315 314/314
f 290/290 291/291 316/316 315/315
f 291/291 292/292 317/317 316/316
f 292/292 293/293 318/318 317/317
f 293/293 294/294 319/319 318/318
f 294/294 295/295 320/320 319/319
f 295/295 296/296 321/321 320/320
f 296/296 297/297 322/322 321/321
f 297/297 298/298 323/323 322/322
f 298/298 299/299 324/324 323/323
f 299/299 300/300 325/325 324/324
f 301/301 302/302 327/327 326/326
f 302/302 303/303 328/328 327/327
f 303/303 304/304 329/329 328/328
f 304/304 305/305 330/330 329/329
f 305/305 306/306 331/331 330/330
f 306/306 307/307 332/332 331/331
f 307/307 308/308 333/333 332/332
f 308/308 309/309 334/334 333/333
f 309/309 310/310 335/335 334/334
f 310/310 311/311 336/336 335/335
f 311/311 312/312 337/337 336/336
f 312/312 313/313 338/338 337/337
f 313/313 314/314 339/339 338/338
f 314/314 315/315 340/340 339/339
f 315/315 316/316 341/341 340/340
f 316/316 317/317 342/342 341/341
f 317/317 318/318 343/343 342/342
f 318/318 319/319 344/344 343/343
f 319/319 320/320 345/345 344/344
f 320/320 321/321 346/346 345/345
f 321/321 322/322 347/347 346/346
f 322/322 323/323 348/348 347/347
f 323/323 324/324 349/349 348/348
f 324/324 325/325 350/350 349/349
f 326/326 327/327 352/352 351/351
f 327/327 328/328 353/353 352/352
f 328/328 329/329 354/354 353/353
f 329/329 330/330 355/355 354/354
f 330/330 331/331 356/356 355/355
f 331/331 332/332 357/357 356/356
f 332/332 333/333 358/358 357/357
f 333/333 334/334 359/359 358/358
f 334/334 335/335 360/360 359/359
f 335/335 336/336 361/361 360/360
f 336/336 337/337 362/362 361/361
f 337/337 338/338 363/363 362/362
f 338/338 339/339 364/364 363/363
f 339/339 340/340 365/365 364/364
f 340/340 341/341 366/366 365/365
f 341/341 342/342 367/367 366/366
f 342/342 343/343 368/368 367/367
f 343/343 344/344 369/369 368/368
f 344/344 345/345 370/370 369/369
f 345/345 346/346 371/371 370/370
f 346/346 347/347 372/372 371/371
f 347/347 348/348 373/373 372/372
f 348/348 349/349 374/374 373/373
f 349/349 350/350 375/375 374/374
f 351/351 352/352 377/377 376/376
f 352/352 353/353 378/378 377/377
f 353/353 354/354 379/379 378/378
f 354/354 355/355 380/380 379/379
f 355/355 356/356 381/381 380/380
f 356/356 357/357 382/382 381/381
f 357/357 358/358 383/383 382/382
f 358/358 359/359 384/384 383/383
f 359/359 360/360 385/385 384/384
f 360/360 361/361 386/386 385/385
f 361/361 362/362 387/387 386/386
f 362/362 363/363 388/388 387/387
f 363/363 364/364 389/389 388/388
f 364/364 365/365 390/390 389/389
f 365/365 366/366 391/391 390/390
f 366/366 367/367 392/392 391/391
f 367/367 368/368 393/393 392/392
f 368/368 369/369 394/394 393/393
f 369/369 370/370 395/395 394/394
f 370/370 371/371 396/396 395/395
f 371/371 372/372 397/397 396/396
f 372/372 373/373 398/398 397/397
f 373/373 374/374 399/399 398/398
f 374/374 375/375 400/400 399/399
f 376/376 377/377 402/402 401/401
f 377/377 378/378 403/403 402/402
f 378/378 379/379 404/404 403/403
f 379/379 380/380 405/405 404/404
f 380/380 381/381 406/406 405/405
f 381/381 382/382 407/407 406/406
f 382/382 383/383 408/408 407/407
f 383/383 384/384 409/409 408/408
f 384/384 385/385 410/410 409/409
f 385/385 386/386 411/411 410/410
f 386/386 387/387 412/412 411/411
f 387/387 388/388 413/413 412/412
f 388/388 389/389 414/414 413/413
f 389/389 390/390 415/415 414/414
f 390/390 391/391 416/416 415/415
f 391/391 392/392 417/417 416/416
f 392/392 393/393 418/418 417/417
f 393/393 394/394 419/419 418/418
f 394/394 395/395 420/420 419/419
f 395/395 396/396 421/421 420/420
f 396/396 397/397 422/422 421/421
f 397/397 398/398 423/423 422/422
f 398/398 399/399 424/424 423/423
f 399/399 400/400 425/425 424/424
f 401/401 402/402 427/427 426/426
f 402/402 403/403 428/428 427/427
f 403/403 404/404 429/429 428/428
f 404/404 405/405 430/430 429/429
f 405/405 406/406 431/431 430/430
f 406/406 407/407 432/432 431/431
f 407/407 408/408 433/433 432/432
f 408/408 409/409 434/434 433/433
f 409/409 410/410 435/435 434/434
f 410/410 411/411 436/436 435/435
f 411/411 412/412 437/437 436/436
f 412/412 413/413 438/438 437/437
f 413/413 414/414 439/439 438/438
f 414/414 415/415 440/440 439/439
f 415/415 416/416 441/441 440/440
f 416/416 417/417 442/442 441/441
f 417/417 418/418 443/443 442/442
f 418/418 419/419 444/444 443/443
f 419/419 420/420 445/445 444/444
f 420/420 421/421 446/446 445/445
f 421/421 422/422 447/447 446/446
f 422/422 423/423 448/448 447/447
f 423/423 424/424 449/449 448/448
f 424/424 425/425 450/450 449/449
f 426/426 427/427 452/452 451/451
f 427/427 428/428 453/453 452/452
f 428/428 429/429 454/454 453/453
f 429/429 430/430 455/455 454/454
f 430/430 431/431 456/456 455/455
f 431/431 432/432 457/457 456/456
f 432/432 433/433 458/458 457/457
f 433/433 434/434 459/459 458/458
f 434/434 435/435 460/460 459/459
f 435/435 436/436 461/461 460/460
f 436/436 437/437 462/462 461/461
f 437/437 438/438 463/463 462/462
f 438/438 439/439 464/464 463/463
f 439/439 440/440 465/465 464/464
f 440/440 441/441 466/466 465/465
f 441/441 442/442 467/467 466/466
f 442/442 443/443 468/468 467/467
f 443/443 444/444 469/469 468/468
f 444/444 445/445 470/470 469/469
f 445/445 446/446 471/471 470/470
f 446/446 447/447 472/472 471/471
f 447/447 448/448 473/473 472/472
f 448/448 449/449 474/474 473/473
f 449/449 450/450 475/475 474/474
f 451/451 452/452 477/477 476/476
f 452/452 453/453 478/478 477/477
f 453/453 454/454 479/479 478/478
f 454/454 455/455 480/480 479/479
f 455/455 456/456 481/481 480/480
f 456/456 457/457 482/482 481/481
f 457/457 458/458 483/483 482/482
f 458/458 459/459 484/484 483/483
f 459/459 460/460 485/485 484/484
f 460/460 461/461 486/486 485/485
f 461/461 462/462 487/487 486/486
f 462/462 463/463 488/488 487/487
f 463/463 464/464 489/489 488/488
f 464/464 465/465 490/490 489/489
f 465/465 466/466 491/491 490/490
f 466/466 467/467 492/492 491/491
f 467/467 468/468 493/493 492/492
f 468/468 469/469 494/494 493/493
f 469/469 470/470 495/495 494/494
f 470/470 471/471 496/496 495/495
f 471/471 472/472 497/497 496/496
f 472/472 473/473 498/498 497/497
f 473/473 474/474 499/499 498/498
f 474/474 475/475 500/500 499/499
f 476/476 477/477 502/502 501/501
f 477/477 478/478 503/503 502/502
f 478/478 479/479 504/504 503/503
f 479/479 480/480 505/505 504/504
f 480/480 481/481 506/506 505/505
f 481/481 482/482 507/507 506/506
f 482/482 483/483 508/508 507/507
f 483/483 484/484 509/509 508/508
f 484/484 485/485 510/510 509/509
f 485/485 486/486 511/511 510/510
f 486/486 487/487 512/512 511/511
f 487/487 488/488 513/513 512/512
f 488/488 489/489 514/514 513/513
f 489/489 490/490 515/515 514/514
f 490/490 491/491 516/516 515/515
f 491/491 492/492 517/517 516/516
f 492/492 493/493 518/518 517/517
f 493/493 494/494 519/519 518/518
f 494/494 495/495 520/520 519/519
f 495/495 496/496 521/521 520/520
f 496/496 497/497 522/522 521/521
f 497/497 498/498 523/523 522/522
f 498/498 499/499 524/524 523/523
f 499/499 500/500 525/525 524/524
f 501/501 502/502 527/527 526/526
f 502/502 503/503 528/528 527/527
f 503/503 504/504 529/529 528/528
f 504/504 505/505 530/530 529/529
f 505/505 506/506 531/531 530/530
f 506/506 507/507 532/532 531/531
f 507/507 508/508 533/533 532/532
f 508/508 509/509 534/534 533/533
f 509/509 510/510 535/535 534/534
f 510/510 511/511 536/536 535/535
f 511/511 512/512 537/537 536/536
f 512/512 513/513 538/538 537/537
f 513/513 514/514 539/539 538/538
f 514/514 515/515 540/540 539/539
f 515/515 516/516 541/541 540/540
f 516/516 517/517 542/542 541/541
f 517/517 518/518 543/543 542/542
f 518/518 519/519 544/544 543/543
f 519/519 520/520 545/545 544/544
f 520/520 521/521 546/546 545/545
f 521/521 522/522 547/547 546/546
f 522/522 523/523 548/548 547/547
f 523/523 524/524 549/549 548/548
f 524/524 525/525 550/550 549/549
f 526/526 527/527 552/552 551/551
f 527/527 528/528 553/553 552/552
f 528/528 529/529 554/554 553/553
f 529/529 530/530 555/555 554/554
f 530/530 531/531 556/556 555/555
f 531/531 532/532 557/557 556/556
f 532/532 533/533 558/558 557/557
f 533/533 534/534 559/559 558/558
f 534/534 535/535 560/560 559/559
f 535/535 536/536 561/561 560/560
f 536/536 537/537 562/562 561/561
f 537/537 538/538 563/563 562/562
f 538/538 539/539 564/564 563/563
f 539/539 540/540 565/565 564/564
f 540/540 541/541 566/566 565/565
f 541/541 542/542 567/567 566/566
f 542/542 543/543 568/568 567/567
f 543/543 544/544 569/569 568/568
f 544/544 545/545 570/570 569/569
f 545/545 546/546 571/571 570/570
f 546/546 547/547 572/572 571/571
f 547/547 548/548 573/573 572/572
f 548/548 549/549 574/574 573/573
f 549/549 550/550 575/575 574/574
f 551/551 552/552 577/577 576/576
f 552/552 553/553 578/578 577/577
f 553/553 554/554 579/579 578/578
f 554/554 555/555 580/580 579/579
f 555/555 556/556 581/581 580/580
f 556/556 557/557 582/582 581/581
f 557/557 558/558 583/583 582/582
f 558/558 559/559 584/584 583/583
f 559/559 560/560 585/585 584/584
f 560/560 561/561 586/586 585/585
f 561/561 562/562 587/587 586/586
f 562/562 563/563 588/588 587/587
f 563/563 564/564 589/589 588/588
f 564/564 565/565 590/590 589/589
f 565/565 566/566 591/591 590/590
f 566/566 567/567 592/592 591/591
f 567/567 568/568 593/593 592/592
f 568/568 569/569 594/594 593/593
f 569/569 570/570 595/595 594/594
f 570/570 571/571 596/596 595/595
f 571/571 572/572 597/597 596/596
f 572/572 573/573 598/598 597/597
f 573/573 574/574 599/599 598/598
f 574/574 575/575 600/600 599/599
f 576/576 577/577 602/602 601/601
f 577/577 578/578 603/603 602/602
f 578/578 579/579 604/604 603/603
f 579/579 580/580 605/605 604/604
f 580/580 581/581 606/606 605/605
f 581/581 582/582 607/607 606/606
f 582/582 583/583 608/608 607/607
f 583/583 584/584 609/609 608/608
f 584/584 585/585 610/610 609/609
f 585/585 586/586 611/611 610/610
f 586/586 587/587 612/612 611/611
f 587/587 588/588 613/613 612/612
f 588/588 589/589 614/614 613/613
f 589/589 590/590 615/615 614/614
f 590/590 591/591 616/616 615/615
f 591/591 592/592 617/617 616/616
f 592/592 593/593 618/618 617/617
f 593/593 594/594 619/619 618/618
f 594/594 595/595 620/620 619/619
f 595/595 596/596 621/621 620/620
f 596/596 597/597 622/622 621/621
f 597/597 598/598 623/623 622/622
f 598/598 599/599 624/624 623/623
f 599/599 600/600 625/625 624/624
f 601/601 602/602 627/627 626/626
f 602/602 603/603 628/628 627/627
f 603/603 604/604 629/629 628/628
f 604/604 605/605 630/630 629/629
f 605/605 606/606 631/631 630/630
f 606/606 607/607 632/632 631/631
f 607/607 608/608 633/633 632/632
f 608/608 609/609 634/634 633/633
f 609/609 610/610 635/635 634/634
f 610/610 611/611 636/636 635/635
f 611/611 612/612 637/637 636/636
f 612/612 613/613 638/638 637/637
f 613/613 614/614 639/639 638/638
f 614/614 615/615 640/640 639/639
f 615/615 616/616 641/641 640/640
f 616/616 617/617 642/642 641/641
f 617/617 618/618 643/643 642/642
f 618/618 619/619 644/644 643/643
f 619/619 620/620 645/645 644/644
f 620/620 621/621 646/646 645/645
f 621/621 622/622 647/647 646/646
f 622/622 623/623 648/648 647/647
f 623/623 624/624 649/649 648/648
f 624/624 625/625 650/650 649/649
f 626/626 627/627 652/652 651/651
f 627/627 628/628 653/653 652/652
f 628/628 629/629 654/654 653/653
f 629/629 630/630 655/655 654/654
f 630/630 631/631 656/656 655/655
f 631/631 632/632 657/657 656/656
f 632/632 633/633 658/658 657/657
f 633/633 634/634 659/659 658/658
f 634/634 635/635 660/660 659/659
f 635/635 636/636 661/661 660/660
f 636/636 637/637 662/662 661/661
f 637/637 638/638 663/663 662/662
f 638/638 639/639 664/664 663/663
f 639/639 640/640 665/665 664/664
f 640/640 641/641 666/666 665/665
f 641/641 642/642 667/667 666/666
f 642/642 643/643 668/668 667/667
f 643/643 644/644 669/669 668/668
f 644/644 645/645 670/670 669/669
f 645/645 646/646 671/671 670/670
f 646/646 647/647 672/672 671/671
f 647/647 648/648 673/673 672/672
f 648/648 649/649 674/674 673/673
f 649/649 650/650 675/675 674/674
f 651/651 652/652 677/677 676/676
f 652/652 653/653 678/678 677/677
f 653/653 654/654 679/679 678/678
f 654/654 655/655 680/680 679/679
f 655/655 656/656 681/681 680/680
f 656/656 657/657 682/682 681/681
f 657/657 658/658 683/683 682/682
f 658/658 659/659 684/684 683/683
f 659/659 660/660 685/685 684/684
f 660/660 661/661 686/686 685/685
f 661/661 662/662 687/687 686/686
f 662/662 663/663 688/688 687/687
f 663/663 664/664 689/689 688/688
f 664/664 665/665 690/690 689/689
f 665/665 666/666 691/691 690/690
f 666/666 667/667 692/692 691/691
f 667/667 668/668 693/693 692/692
f 668/668 669/669 694/694 693/693
f 669/669 670/670 695/695 694/694
f 670/670 671/671 696/696 695/695
f 671/671 672/672 697/697 696/696
f 672/672 673/673 698/698 697/697
f 673/673 674/674 699/699 698/698
f 674/674 675/675 700/700 699/699
f 676/676 677/677 702/702 701/701
f 677/677 678/678 703/703 702/702
f 678/678 679/679 704/704 703/703
f 679/679 680/680 705/705 704/704
f 680/680 681/681 706/706 705/705
f 681/681 682/682 707/707 706/706
f 682/682 683/683 708/708 707/707
f 683/683 684/684 709/709 708/708
f 684/684 685/685 710/710 709/709
f 685/685 686/686 711/711 710/710
f 686/686 687/687 712/712 711/711
f 687/687 688/688 713/713 712/712
f 688/688 689/689 714/714 713/713
f 689/689 690/690 715/715 714/714
f 690/690 691/691 716/716 715/715
f 691/691 692/692 717/717 716/716
f 692/692 693/693 718/718 717/717
f 693/693 694/694 719/719 718/718
f 694/694 695/695 720/720 719/719
f 695/695 696/696 721/721 720/720
f 696/696 697/697 722/722 721/721
f 697/697 698/698 723/723 722/722
f 698/698 699/699 724/724 723/723
f 699/699 700/700 725/725 724/724
f 701/701 702/702 727/727 726/726
f 702/702 703/703 728/728 727/727
f 703/703 704/704 729/729 728/728
f 704/704 705/705 730/730 729/729
f 705/705 706/706 731/731 730/730
f 706/706 707/707 732/732 731/731
f 707/707 708/708 733/733 732/732
f 708/708 709/709 734/734 733/733
f 709/709 710/710 735/735 734/734
f 710/710 711/711 736/736 735/735
f 711/711 712/712 737/737 736/736
f 712/712 713/713 738/738 737/737
f 713/713 714/714 739/739 738/738
f 714/714 715/715 740/740 739/739
f 715/715 716/716 741/741 740/740
f 716/716 717/717 742/742 741/741
f 717/717 718/718 743/743 742/742
f 718/718 719/719 744/744 743/743
f 719/719 720/720 745/745 744/744
f 720/720 721/721 746/746 745/745
f 721/721 722/722 747/747 746/746
f 722/722 723/723 748/748 747/747
f 723/723 724/724 749/749 748/748
f 724/724 725/725 750/750 749/749
f 726/726 727/727 752/752 751/751
f 727/727 728/728 753/753 752/752
f 728/728 729/729 754/754 753/753
f 729/729 730/730 755/755 754/754
f 730/730 731/731 756/756 755/755
f 731/731 732/732 757/757 756/756
f 732/732 733/733 758/758 757/757
f 733/733 734/734 759/759 758/758
f 734/734 735/735 760/760 759/759
f 735/735 736/736 761/761 760/760
f 736/736 737/737 762/762 761/761
f 737/737 738/738 763/763 762/762
f 738/738 739/739 764/764 763/763
f 739/739 740/740 765/765 764/764
f 740/740 741/741 766/766 765/765
f 741/741 742/742 767/767 766/766
f 742/742 743/743 768/768 767/767
f 743/743 744/744 769/769 768/768
f 744/744 745/745 770/770 769/769
f 745/745 746/746 771/771 770/770
f 746/746 747/747 772/772 771/771
f 747/747 748/748 773/773 772/772
f 748/748 749/749 774/774 773/773
f 749/749 750/750 775/775 774/774
f 751/751 752/752 777/777 776/776
f 752/752 753/753 778/778 777/777
f 753/753 754/754 779/779 778/778
f 754/754 755/755 780/780 779/779
f 755/755 756/756 781/781 780/780
f 756/756 757/757 782/782 781/781
f 757/757 758/758 783/783 782/782
f 758/758 759/759 784/784 783/783
f 759/759 760/760 785/785 784/784
f 760/760 761/761 786/786 785/785
f 761/761 762/762 787/787 786/786
f 762/762 763/763 788/788 787/787
f 763/763 764/764 789/789 788/788
f 764/764 765/765 790/790 789/789
f 765/765 766/766 791/791 790/790
f 766/766 767/767 792/792 791/791
f 767/767 768/768 793/793 792/792
f 768/768 769/769 794/794 793/793
f 769/769 770/770 795/795 794/794
f 770/770 771/771 796/796 795/795
f 771/771 772/772 797/797 796/796
f 772/772 773/773 798/798 797/797
f 773/773 774/774 799/799 798/798
f 774/774 775/775 800/800 799/799
f 776/776 777/777 802/802 801/801
f 777/777 778/778 803/803 802/802
f 778/778 779/779 804/804 803/803
f 779/779 780/780 805/805 804/804
f 780/780 781/781 806/806 805/805
f 781/781 782/782 807/807 806/806
f 782/782 783/783 808/808 807/807
f 783/783 784/784 809/809 808/808
f 784/784 785/785 810/810 809/809
f 785/785 786/786 811/811 810/810
f 786/786 787/787 812/812 811/811
f 787/787 788/788 813/813 812/812
f 788/788 789/789 814/814 813/813
f 789/789 790/790 815/815 814/814
f 790/790 791/791 816/816 815/815
f 791/791 792/792 817/817 816/816
f 792/792 793/793 818/818 817/817
f 793/793 794/794 819/819 818/818
f 794/794 795/795 820/820 819/819
f 795/795 796/796 821/821 820/820
f 796/796 797/797 822/822 821/821
f 797/797 798/798 823/823 822/822
f 798/798 799/799 824/824 823/823
f 799/799 800/800 825/825 824/824
f 801/801 802/802 827/827 826/826
f 802/802 803/803 828/828 827/827
f 803/803 804/804 829/829 828/828
f 804/804 805/805 830/830 829/829
f 805/805 806/806 831/831 830/830
f 806/806 807/807 832/832 831/831
f 807/807 808/808 833/833 832/832
f 808/808 809/809 834/834 833/833
f 809/809 810/810 835/835 834/834
f 810/810 811/811 836/836 835/835
f 811/811 812/812 837/837 836/836
f 812/812 813/813 838/838 837/837
f 813/813 814/814 839/839 838/838
f 814/814 815/815 840/840 839/839
f 815/815 816/816 841/841 840/840
f 816/816 817/817 842/842 841/841
f 817/817 818/818 843/843 842/842
f 818/818 819/819 844/844 843/843
f 819/819 820/820 845/845 844/844
f 820/820 821/821 846/846 845/845
f 821/821 822/822 847/847 846/846
f 822/822 823/823 848/848 847/847
f 823/823 824/824 849/849 848/848
f 824/824 825/825 850/850 849/849
f 826/826 827/827 852/852 851/851
f 827/827 828/828 853/853 852/852
f 828/828 829/829 854/854 853/853
f 829/829 830/830 855/855 854/854
f 830/830 831/831 856/856 855/855
f 831/831 832/832 857/857 856/856
f 832/832 833/833 858/858 857/857
f 833/833 834/834 859/859 858/858
f 834/834 835/835 860/860 859/859
f 835/835 836/836 861/861 860/860
f 836/836 837/837 862/862 861/861
f 837/837 838/838 863/863 862/862
f 838/838 839/839 864/864 863/863
f 839/839 840/840 865/865 864/864
f 840/840 841/841 866/866 865/865
f 841/841 842/842 867/867 866/866
f 842/842 843/843 868/868 867/867
f 843/843 844/844 869/869 868/868
f 844/844 845/845 870/870 869/869
f 845/845 846/846 871/871 870/870
f 846/846 847/847 872/872 871/871
f 847/847 848/848 873/873 872/872
f 848/848 849/849 874/874 873/873
f 849/849 850/850 875/875 874/874
f 851/851 852/852 877/877 876/876
f 852/852 853/853 878/878 877/877
f 853/853 854/854 879/879 878/878
f 854/854 855/855 880/880 879/879
f 855/855 856/856 881/881 880/880
f 856/856 857/857 882/882 881/881
f 857/857 858/858 883/883 882/882
f 858/858 859/859 884/884 883/883
f 859/859 860/860 885/885 884/884
f 860/860 861/861 886/886 885/885
f 861/861 862/862 887/887 886/886
f 862/862 863/863 888/888 887/887
f 863/863 864/864 889/889 888/888
f 864/864 865/865 890/890 889/889
f 865/865 866/866 891/891 890/890
f 866/866 867/867 892/892 891/891
f 867/867 868/868 893/893 892/892
f 868/868 869/869 894/894 893/893
f 869/869 870/870 895/895 894/894
f 870/870 871/871 896/896 895/895
f 871/871 872/872 897/897 896/896
f 872/872 873/873 898/898 897/897
f 873/873 874/874 899/899 898/898
f 874/874 875/875 900/900 899/899
f 876/876 877/877 902/902 901/901
f 877/877 878/878 903/903 902/902
f 878/878 879/879 904/904 903/903
f 879/879 880/880 905/905 904/904
f 880/880 881/881 906/906 905/905
f 881/881 882/882 907/907 906/906
f 882/882 883/883 908/908 907/907
f 883/883 884/884 909/909 908/908
f 884/884 885/885 910/910 909/909
f 885/885 886/886 911/911 910/910
f 886/886 887/887 912/912 911/911
f 887/887 888/888 913/913 912/912
f 888/888 889/889 914/914 913/913
f 889/889 890/890 915/915 914/914
f 890/890 891/891 916/916 915/915
f 891/891 892/892 917/917 916/916
f 892/892 893/893 918/918 917/917
f 893/893 894/894 919/919 918/918
f 894/894 895/895 920/920 919/919
f 895/895 896/896 921/921 920/920
f 896/896 897/897 922/922 921/921
f 897/897 898/898 923/923 922/922
f 898/898 899/899 924/924 923/923
f 899/899 900/900 925/925 924/924
f 901/901 902/902 927/927 926/926
f 902/902 903/903 928/928 927/927
f 903/903 904/904 929/929 928/928
f 904/904 905/905 930/930 929/929
f 905/905 906/906 931/931 930/930
f 906/906 907/907 932/932 931/931
f 907/907 908/908 933/933 932/932
f 908/908 909/909 934/934 933/933
f 909/909 910/910 935/935 934/934
f 910/910 911/911 936/936 935/935
f 911/911 912/912 937/937 936/936
f 912/912 913/913 938/938 937/937
f 913/913 914/914 939/939 938/938
f 914/914 915/915 940/940 939/939
f 915/915 916/916 941/941 940/940
f 916/916 917/917 942/942 941/941
f 917/917 918/918 943/943 942/942
f 918/918 919/919 944/944 943/943
f 919/919 920/920 945/945 944/944
f 920/920 921/921 946/946 945/945
f 921/921 922/922 947/947 946/946
f 922/922 923/923 948/948 947/947
f 923/923 924/924 949/949 948/948
f 924/924 925/925 950/950 949/949
f 926/926 927/927 952/952 951/951
f 927/927 928/928 953/953 952/952
f 928/928 929/929 954/954 953/953
f 929/929 930/930 955/955 954/954
f 930/930 931/931 956/956 955/955
f 931/931 932/932 957/957 956/956
f 932/932 933/933 958/958 957/957
f 933/933 934/934 959/959 958/958
f 934/934 935/935 960/960 959/959
f 935/935 936/936 961/961 960/960
f 936/936 937/937 962/962 961/961
f 937/937 938/938 963/963 962/962
f 938/938 939/939 964/964 963/963
f 939/939 940/940 965/965 964/964
f 940/940 941/941 966/966 965/965
f 941/941 942/942 967/967 966/966
f 942/942 943/943 968/968 967/967
f 943/943 944/944 969/969 968/968
f 944/944 945/945 970/970 969/969
f 945/945 946/946 971/971 970/970
f 946/946 947/947 972/972 971/971
f 947/947 948/948 973/973 972/972
f 948/948 949/949 974/974 973/973
f 949/949 950/950 975/975 974/974
f 951/951 952/952 977/977 976/976
f 952/952 953/953 978/978 977/977
f 953/953 954/954 979/979 978/978
f 954/954 955/955 980/980 979/979
f 955/955 956/956 981/981 980/980
f 956/956 957/957 982/982 981/981
f 957/957 958/958 983/983 982/982
f 958/958 959/959 984/984 983/983
f 959/959 960/960 985/985 984/984
f 960/960 961/961 986/986 985/985
f 961/961 962/962 987/987 986/986
f 962/962 963/963 988/988 987/987
f 963/963 964/964 989/989 988/988
f 964/964 965/965 990/990 989/989
f 965/965 966/966 991/991 990/990
f 966/966 967/967 992/992 991/991
f 967/967 968/968 993/993 992/992
f 968/968 969/969 994/994 993/993
f 969/969 970/970 995/995 994/994
f 970/970 971/971 996/996 995/995
f 971/971 972/972 997/997 996/996
f 972/972 973/973 998/998 997/997
f 973/973 974/974 999/999 998/998
f 974/974 975/975 1000/1000 999/999
f 976/976 977/977 1002/1002 1001/1001
f 977/977 978/978 1003/1003 1002/1002
f 978/978 979/979 1004/1004 1003/1003
f 979/979 980/980 1005/1005 1004/1004
f 980/980 981/981 1006/1006 1005/1005
f 981/981 982/982 1007/1007 1006/1006
f 982/982 983/983 1008/1008 1007/1007
f 983/983 984/984 1009/1009 1008/1008
f 984/984 985/985 1010/1010 1009/1009
f 985/985 986/986 1011/1011 1010/1010
f 986/986 987/987 1012/1012 1011/1011
f 987/987 988/988 1013/1013 1012/1012
f 988/988 989/989 1014/1014 1013/1013
f 989/989 990/990 1015/1015 1014/1014
f 990/990 991/991 1016/1016 1015/1015
f 991/991 992/992 1017/1017 1016/1016
f 992/992 993/993 1018/1018 1017/1017
f 993/993 994/994 1019/1019 1018/1018
f 994/994 995/995 1020/1020 1019/1019
f 995/995 996/996 1021/1021 1020/1020
f 996/996 997/997 1022/1022 1021/1021
f 997/997 998/998 1023/1023 1022/1022
f 998/998 999/999 1024/1024 1023/1023
f 999/999 1000/1000 1025/1025 1024/1024
o tower
v 6.700 4.000 0
v 6.700 4.000 70
v 6.495 4.495 0
v 6.495 4.495 70
f -4 -2 -1 -3
v 6.000 4.700 0
v 6.000 4.700 70
f -4 -2 -1 -3
v 5.505 4.495 0
v 5.505 4.495 70
f -4 -2 -1 -3
v 5.300 4.000 0
v 5.300 4.000 70
f -4 -2 -1 -3
v 5.505 3.505 0
v 5.505 3.505 70
f -4 -2 -1 -3
v 6.000 3.300 0
v 6.000 3.300 70
f -4 -2 -1 -3
v 6.495 3.505 0
v 6.495 3.505 70
f -4 -2 -1 -3
v 6.700 4.000 0
v 6.700 4.000 70
f -4 -2 -1 -3
