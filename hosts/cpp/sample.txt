0 0 0 180 0 0 0 0
40 0 0 180 0 0 0 0
80 0 0 180 0 0 0 0
120 0 0 180 0 0 0 0
160 0 0 180 0 0 0 0
200 0 0 180 0 0 0 0
240 0 0 180 0 0 0 0
280 0 0 180 0 0 0 0
320 0 0 180 0 0 0 0
360 0 0 180 0 0 0 0
400 0 0 180 0 0 0 0
440 0 0 180 0 0 0 0
480 0 0 180 0 0 0 0
520 0 0 180 0 0 0 0
560 0 0 180 0 0 0 0
600 0 0 180 0 0 0 0
640 0 0 180 0 0 0 0
680 0 0 180 0 0 0 0
720 0 0 180 0 0 0 0
760 0 0 180 0 0 0 0
800 0 0 180 0 0 0 0
840 0 0 180 0 0 0 0
880 0 0 180 0 0 0 0
920 0 0 180 0 0 0 0
960 0 0 180 0 0 0 0
1000 0 0 180 64 0 0 0
1040 3 3 179 64 0 0 0
1080 7 5 177 64 0 0 0
1120 10 8 176 64 0 0 0
1160 14 11 174 64 0 0 0
1200 17 13 173 64 0 0 0
1240 20 16 171 64 0 0 0
1280 24 19 170 64 0 0 0
1320 27 21 168 64 0 0 0
1360 31 24 167 64 0 0 0
1400 34 27 166 64 0 0 0
1440 37 29 164 64 0 0 0
1480 41 32 163 64 0 0 0
1520 44 35 161 64 3 0 0
1560 48 37 160 64 8 0 0
1600 51 40 158 64 13 0 0
1640 54 43 157 64 18 0 0
1680 58 45 156 64 23 0 0
1720 61 48 154 64 28 0 0
1760 65 51 153 64 33 0 0
1800 68 53 151 64 38 0 0
1840 71 56 150 64 44 0 0
1880 75 59 148 64 49 0 0
1920 78 61 147 64 54 0 0
1960 82 64 145 64 59 0 0
2000 85 67 144 64 64 0 0
2040 88 69 143 64 69 0 0
2080 92 72 141 64 74 0 0
2120 95 75 140 64 79 0 0
2160 99 77 138 64 84 0 0
2200 102 80 137 64 90 0 0
2240 105 83 135 64 95 0 0
2280 109 85 134 64 100 0 0
2320 112 88 132 64 105 0 0
2360 116 91 131 64 110 0 0
2400 119 93 130 64 115 0 0
2440 122 96 128 64 120 0 0
2480 126 99 127 64 125 0 0
2520 129 99 125 64 128 0 0
2560 133 98 124 64 128 0 0
2600 136 97 122 64 128 0 0
2640 139 95 121 64 128 0 0
2680 143 94 120 64 128 0 0
2720 146 92 118 64 128 0 0
2760 150 91 117 64 128 0 0
2800 153 90 115 64 128 0 0
2840 156 88 114 64 128 0 0
2880 160 87 112 64 128 0 0
2920 163 85 111 64 128 0 0
2960 167 84 109 64 128 0 0
3000 170 83 108 64 128 0 0
3040 173 81 107 64 128 0 0
3080 177 80 105 64 128 0 0
3120 180 78 104 64 128 0 0
3160 184 77 102 64 128 0 0
3200 187 76 101 64 128 0 0
3240 190 74 99 64 128 0 0
3280 194 73 98 64 128 0 0
3320 197 71 96 64 128 0 0
3360 201 70 95 64 128 0 0
3400 204 69 94 64 128 0 0
3440 207 67 92 64 128 0 0
3480 211 66 91 64 128 0 0
3520 214 64 89 64 128 0 0
3560 218 63 88 64 128 0 0
3600 221 62 86 64 128 0 0
3640 224 60 85 64 128 0 0
3680 228 59 84 64 128 0 0
3720 231 57 82 64 128 0 0
3760 235 56 81 64 128 0 0
3800 238 55 79 64 128 0 0
3840 241 53 78 64 128 0 0
3880 245 52 76 64 128 0 0
3920 248 50 75 64 128 0 0
3960 252 49 73 64 128 0 0
4000 255 48 72 64 128 0 0
4040 255 46 71 64 128 0 0
4080 255 45 69 64 128 0 0
4120 255 43 68 64 128 0 0
4160 255 42 66 64 128 0 0
4200 255 41 65 64 128 0 0
4240 255 39 63 64 128 0 0
4280 255 38 62 64 128 0 0
4320 255 36 60 64 128 0 0
4360 255 35 59 64 128 0 0
4400 255 34 58 64 128 0 0
4440 255 32 56 64 128 0 0
4480 255 31 55 64 128 0 0
4520 255 30 53 64 128 0 0
4560 255 30 52 64 128 0 0
4600 255 30 50 64 128 0 0
4640 255 30 49 64 128 0 0
4680 255 30 48 64 128 0 0
4720 255 30 46 64 128 0 0
4760 255 30 45 64 128 0 0
4800 255 30 43 64 128 0 0
4840 255 30 42 64 128 0 0
4880 255 30 40 64 128 0 0
4920 255 30 39 64 128 0 0
4960 255 30 37 64 128 0 0
5000 255 30 36 64 128 0 0
5040 255 30 35 64 128 0 0
5080 255 30 33 64 128 0 0
5120 255 30 32 64 128 0 0
5160 255 30 30 64 128 0 0
5200 255 30 29 64 128 0 0
5240 255 30 27 64 128 0 0
5280 255 30 26 64 128 0 0
5320 255 30 24 64 128 0 0
5360 255 30 23 64 128 0 0
5400 255 30 22 64 128 0 0
5440 255 30 20 64 128 0 0
5480 255 30 19 64 128 0 0
5520 255 30 17 64 128 0 0
5560 255 30 16 64 128 0 0
5600 255 30 14 64 128 0 0
5640 255 30 13 64 128 0 0
5680 255 30 12 64 128 0 0
5720 255 30 10 64 128 0 0
5760 255 30 9 64 128 0 0
5800 255 30 7 64 128 0 0
5840 255 30 6 64 128 0 0
5880 255 30 4 64 128 0 0
5920 255 30 3 64 128 0 0
5960 255 30 1 64 128 0 0
6000 255 30 0 64 128 0 0
6040 255 30 0 64 128 0 0
6080 255 30 0 64 128 0 0
6120 255 30 0 64 128 0 0
6160 255 30 0 64 128 0 0
6200 255 30 0 64 128 0 0
6240 255 30 0 64 128 0 0
6280 255 30 0 64 128 0 0
6320 255 30 0 64 128 0 0
6360 255 30 0 64 128 0 0
6400 255 30 0 64 128 0 0
6440 255 30 0 64 128 0 0
6480 255 30 0 64 128 0 0
6520 255 30 0 64 128 0 0
6560 255 30 0 64 128 0 0
6600 255 30 0 64 128 0 0
6640 255 30 0 64 128 0 0
6680 255 30 0 64 128 0 0
6720 255 30 0 64 128 0 0
6760 255 30 0 64 128 0 0
6800 255 30 0 64 128 0 0
6840 255 30 0 64 128 0 0
6880 255 30 0 64 128 0 0
6920 255 30 0 64 128 0 0
6960 255 30 0 64 128 0 0
7000 255 30 0 64 128 0 0
7040 255 30 0 64 128 51 0
7080 255 30 0 64 128 102 0
7120 255 30 0 64 128 153 0
7160 255 30 0 64 128 204 0
7200 255 30 0 64 128 255 0
7240 255 30 0 64 128 255 0
7280 255 30 0 64 128 255 0
7320 255 30 0 64 128 255 0
7360 255 30 0 64 128 255 0
7400 255 30 0 64 128 255 0
7440 255 30 0 64 128 204 51
7480 255 30 0 64 128 153 102
7520 255 30 0 64 128 102 153
7560 255 30 0 64 128 51 204
7600 255 30 0 64 128 0 255
7640 255 30 0 64 128 0 255
7680 255 30 0 64 128 0 255
7720 255 30 0 64 128 0 255
7760 255 30 0 64 128 0 255
7800 255 30 0 64 128 0 255
7840 255 30 0 64 128 51 204
7880 255 30 0 64 128 102 153
7920 255 30 0 64 128 153 102
7960 255 30 0 64 128 204 51
8000 255 30 0 64 128 255 0
8040 255 30 0 64 128 255 0
8080 255 30 0 64 128 255 0
8120 255 30 0 64 128 255 0
8160 255 30 0 64 128 255 0
8200 255 30 0 64 128 255 0
8240 255 30 0 64 128 204 51
8280 255 30 0 64 128 153 102
8320 255 30 0 64 128 102 153
8360 255 30 0 64 128 51 204
8400 255 30 0 64 128 0 255
8440 255 30 0 64 128 0 255
8480 255 30 0 64 128 0 255
8520 255 30 0 64 128 0 255
8560 255 30 0 64 128 0 255
8600 255 30 0 64 128 0 255
8640 255 30 0 64 128 51 204
8680 255 30 0 64 128 102 153
8720 255 30 0 64 128 153 102
8760 255 30 0 64 128 204 51
8800 255 30 0 64 128 255 0
8840 255 30 0 64 128 255 0
8880 255 30 0 64 128 255 0
8920 255 30 0 64 128 255 0
8960 255 30 0 64 128 255 0
9000 255 30 0 64 128 255 0
9040 255 30 0 64 128 204 51
9080 255 30 0 64 128 153 102
9120 255 30 0 64 128 102 153
9160 255 30 0 64 128 51 204
9200 255 30 0 64 128 0 255
9240 255 30 0 64 128 0 255
9280 255 30 0 64 128 0 255
9320 255 30 0 64 128 0 255
9360 255 30 0 64 128 0 255
9400 255 30 0 64 128 0 255
9440 255 30 0 64 128 51 204
9480 255 30 0 64 128 102 153
9520 255 30 0 64 128 153 102
9560 255 30 0 64 128 204 51
9600 255 30 0 64 128 255 0
9640 255 30 0 64 128 255 0
9680 255 30 0 64 128 255 0
9720 255 30 0 64 128 255 0
9760 255 30 0 64 128 255 0
9800 255 30 0 64 128 255 0
9840 255 30 0 64 128 204 51
9880 255 30 0 64 128 153 102
9920 255 30 0 64 128 102 153
9960 255 30 0 64 128 51 204
10000 255 30 0 64 128 0 255
10040 255 30 0 64 128 0 255
10080 255 30 0 64 128 0 255
10120 255 30 0 64 128 0 255
10160 255 30 0 64 128 0 255
10200 255 30 0 64 128 0 255
10240 255 30 0 64 128 0 255
10280 255 30 0 64 128 0 255
10320 255 30 0 64 128 0 255
10360 255 30 0 64 128 0 255
10400 255 30 0 64 128 0 255
10440 255 30 0 64 128 0 255
10480 255 30 0 64 128 0 255
10520 255 30 0 64 128 0 255
10560 255 30 0 64 128 0 255
10600 255 30 0 64 128 0 255
10640 255 30 0 64 128 0 255
10680 255 30 0 64 128 0 255
10720 255 30 0 64 128 0 255
10760 255 30 0 64 128 0 255
10800 255 30 0 64 128 0 255
10840 255 30 0 64 128 0 255
10880 255 30 0 64 128 0 255
10920 255 30 0 64 128 0 255
10960 255 30 0 64 128 0 255
