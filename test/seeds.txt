small 0 4 3 2341257162
small 1 4 2 2353480938
small 2 3 2 507228308
small 3 3 3 2094954039
small 4 3 3 3424688509
small 5 2 2 3704515288
small 6 3 2 3317335813
small 7 2 2 2399492630
small 8 4 2 1504720979
small 9 4 3 4134591357
small 10 4 3 2924853333
small 11 4 2 1142769135
small 12 3 3 3761227919
small 13 3 3 1775679052
small 14 2 2 1207625693
small 15 2 2 1798297748
small 16 2 2 2278265586
small 17 4 3 1859058724
small 18 3 3 519024654
small 19 3 2 4005781422
small 20 3 2 1472754058
small 21 4 3 2458624627
small 22 3 2 3617305366
small 23 4 2 3811442614
small 24 3 2 4114689356
small 25 3 3 759124001
small 26 4 2 3044064594
small 27 2 2 1951243867
small 28 4 3 3730414026
small 29 2 3 1542517838
small 30 3 2 4152769993
small 31 2 2 2345017114
small 32 2 2 1917277827
small 33 3 3 4101137696
small 34 2 2 2433986019
small 35 4 3 4230945789
small 36 4 2 287711607
small 37 2 3 1584386054
small 38 3 2 2610872668
small 39 4 3 922599942
small 40 4 3 2364559918
small 41 3 2 2410768867
small 42 2 2 774498944
small 43 4 3 826775465
small 44 3 3 3737590918
small 45 3 2 1311397962
small 46 4 3 2167066797
small 47 4 2 1352210535
small 48 3 2 2408834069
small 49 3 2 799568813
small 4294967296 3 3 2736886612
small 18446744073709551615 4 2 3913896973
medium 0 4 2 1882275626
medium 1 4 3 368243036
medium 2 4 3 2919248008
medium 3 4 3 2598097877
medium 4 4 2 1509664062
medium 5 4 2 1016061180
medium 6 4 2 1201315536
medium 7 4 2 2869759607
medium 8 4 3 76123431
medium 9 4 2 3775160212
medium 10 4 2 1211308677
medium 11 4 3 2016365221
medium 12 4 3 3455136902
medium 13 4 2 2208264518
medium 14 4 2 1051634438
medium 15 4 2 3491464035
medium 16 4 3 1677703892
medium 17 4 3 768177094
medium 18 5 2 539364452
medium 19 4 2 2398405847
medium 20 4 2 2214563791
medium 21 4 2 3784450660
medium 22 4 3 1762436609
medium 23 4 2 2780854591
medium 24 4 2 2279628628
medium 25 4 2 1765509929
medium 26 4 2 4211816859
medium 27 4 2 1716697475
medium 28 5 2 3622343430
medium 29 4 2 2682862020
medium 30 4 2 3121875418
medium 31 4 3 985238107
medium 32 4 2 2898678988
medium 33 4 2 853770626
medium 34 4 2 1654078794
medium 35 4 2 1900381790
medium 36 4 2 1660144941
medium 37 4 2 3092095679
medium 38 4 2 1585611119
medium 39 4 2 3074294513
medium 40 4 2 2292978969
medium 41 5 2 1750293412
medium 42 4 2 1931287864
medium 43 4 2 2747135946
medium 44 4 3 2637085763
medium 45 4 2 216949334
medium 46 4 2 751661988
medium 47 4 3 3835639570
medium 48 4 3 4165480208
medium 49 4 2 785621636
medium 50 4 2 626169356
medium 51 4 2 3361121485
medium 52 5 2 1043680577
medium 53 4 3 2757523196
medium 54 4 2 3256095030
medium 55 4 2 1817037650
medium 56 4 2 1313654967
medium 57 4 2 663435812
medium 58 4 3 2017836026
medium 59 4 2 2868962206
medium 60 5 2 2406768584
medium 61 4 2 1330701912
medium 62 4 2 4048529819
medium 63 4 2 172893093
medium 64 4 2 603092790
medium 65 4 2 339918456
medium 66 4 3 3269100775
medium 67 4 3 471123622
medium 68 4 3 1586743876
medium 69 4 3 104612206
medium 70 4 2 3560172274
medium 71 4 2 2368635112
medium 72 4 2 1461816411
medium 73 4 2 1078728688
medium 74 4 2 3442079323
medium 75 4 2 3888550012
medium 76 4 3 2950294080
medium 77 4 2 3065168069
medium 78 4 2 3731021976
medium 79 4 3 2796370841
medium 80 4 2 3648008308
medium 81 4 3 3763429701
medium 82 4 2 2320535105
medium 83 4 2 158279485
medium 84 4 2 4235460113
medium 85 4 2 2840368977
medium 86 4 2 211103256
medium 87 4 3 3030602708
medium 88 4 2 377395217
medium 89 4 3 3662767033
medium 90 4 3 1907872784
medium 91 4 3 434489421
medium 92 4 2 72204430
medium 93 4 3 3878338131
medium 94 4 2 2787864343
medium 95 4 2 3166366287
medium 96 4 3 489931081
medium 97 4 2 23337281
medium 98 4 2 1336414632
medium 99 4 2 4175855119
medium 257 6 2 2672476546
medium 4294967296 4 2 340047305
medium 18446744073709551615 4 3 123811674
large 6 4 2 2868850552
large 7 4 2 1096822220
large 8 4 2 2266304903
large 12 4 2 3165055434
large 13 4 2 449317746
large 117 5 2 1334054513
