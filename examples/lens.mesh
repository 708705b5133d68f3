# A barrel-shaped mesh for one eye. Its middle has cells of half the size, which meet the
# larger ones at T-junctions.
bits 8
vertex 19276 20300
vertex 40166 12468
vertex 34198 37088
vertex 12314 43802
vertex 65234 6200
vertex 60832 31672
vertex 93574 2130
vertex 91230 28134
vertex 123724 716
vertex 123724 26902
vertex 153874 2130
vertex 156220 28134
vertex 182216 6200
vertex 186618 31672
vertex 207284 12468
vertex 213252 37088
vertex 228172 20300
vertex 235136 43802
vertex 29384 67050
vertex 6744 72002
vertex 57258 63030
vertex 89318 60390
vertex 123724 59468
vertex 158132 60390
vertex 190192 63030
vertex 218064 67050
vertex 240706 72002
vertex 26240 101248
vertex 3126 103886
vertex 54912 99098
vertex 73288 61710
vertex 71810 79400
vertex 56085 81064
vertex 88596 78524
vertex 71030 98284
vertex 88060 97682
vertex 106521 59929
vertex 106000 77984
vertex 123724 77802
vertex 105728 97312
vertex 123724 97186
vertex 140928 59929
vertex 141450 77984
vertex 158854 78524
vertex 141722 97312
vertex 159390 97682
vertex 174162 61710
vertex 175640 79400
vertex 191365 81064
vertex 176420 98284
vertex 192538 99098
vertex 221210 101248
vertex 244324 103886
vertex 25144 137804
vertex 1868 137804
vertex 54092 137804
vertex 70552 117864
vertex 54502 118451
vertex 87730 117558
vertex 70390 137804
vertex 87620 137804
vertex 105560 117370
vertex 123724 117306
vertex 105504 137804
vertex 123724 137804
vertex 141890 117370
vertex 159720 117558
vertex 141946 137804
vertex 159830 137804
vertex 176898 117864
vertex 192947 118451
vertex 177060 137804
vertex 193356 137804
vertex 222304 137804
vertex 245580 137804
vertex 26240 174362
vertex 3126 171724
vertex 54912 176512
vertex 70552 157744
vertex 54502 157158
vertex 87730 158052
vertex 71030 177326
vertex 88060 177928
vertex 105560 158240
vertex 123724 158304
vertex 105728 178298
vertex 123724 178424
vertex 141890 158240
vertex 159720 158052
vertex 141722 178298
vertex 159390 177928
vertex 176898 157744
vertex 192947 157158
vertex 176420 177326
vertex 192538 176512
vertex 221210 174362
vertex 244324 171724
vertex 29384 208560
vertex 6744 203608
vertex 57258 212580
vertex 71810 196210
vertex 56085 194546
vertex 88596 197086
vertex 73288 213900
vertex 89318 215220
vertex 106000 197626
vertex 123724 197806
vertex 106521 215680
vertex 123724 216140
vertex 141450 197626
vertex 158854 197086
vertex 140928 215680
vertex 158132 215220
vertex 175640 196210
vertex 191365 194546
vertex 174162 213900
vertex 190192 212580
vertex 218064 208560
vertex 240706 203608
vertex 34198 238522
vertex 12314 231808
vertex 60832 243938
vertex 91230 247476
vertex 123724 248708
vertex 156220 247476
vertex 186618 243938
vertex 213252 238522
vertex 235136 231808
vertex 40166 263142
vertex 19276 255308
vertex 65234 269410
vertex 93574 273480
vertex 123724 274892
vertex 153874 273480
vertex 182216 269410
vertex 207284 263142
vertex 228172 255308
triangle 0 1 2
triangle 0 2 3
triangle 1 4 5
triangle 1 5 2
triangle 4 6 7
triangle 4 7 5
triangle 6 8 9
triangle 6 9 7
triangle 8 10 11
triangle 8 11 9
triangle 10 12 13
triangle 10 13 11
triangle 12 14 15
triangle 12 15 13
triangle 14 16 17
triangle 14 17 15
triangle 3 2 18
triangle 3 18 19
triangle 2 5 20
triangle 2 20 18
triangle 5 7 21
triangle 5 21 20
triangle 7 9 22
triangle 7 22 21
triangle 9 11 23
triangle 9 23 22
triangle 11 13 24
triangle 11 24 23
triangle 13 15 25
triangle 13 25 24
triangle 15 17 26
triangle 15 26 25
triangle 19 18 27
triangle 19 27 28
triangle 18 20 29
triangle 18 29 27
triangle 20 30 31
triangle 20 31 32
triangle 30 21 33
triangle 30 33 31
triangle 32 31 34
triangle 32 34 29
triangle 31 33 35
triangle 31 35 34
triangle 21 36 37
triangle 21 37 33
triangle 36 22 38
triangle 36 38 37
triangle 33 37 39
triangle 33 39 35
triangle 37 38 40
triangle 37 40 39
triangle 22 41 42
triangle 22 42 38
triangle 41 23 43
triangle 41 43 42
triangle 38 42 44
triangle 38 44 40
triangle 42 43 45
triangle 42 45 44
triangle 23 46 47
triangle 23 47 43
triangle 46 24 48
triangle 46 48 47
triangle 43 47 49
triangle 43 49 45
triangle 47 48 50
triangle 47 50 49
triangle 24 25 51
triangle 24 51 50
triangle 25 26 52
triangle 25 52 51
triangle 28 27 53
triangle 28 53 54
triangle 27 29 55
triangle 27 55 53
triangle 29 34 56
triangle 29 56 57
triangle 34 35 58
triangle 34 58 56
triangle 57 56 59
triangle 57 59 55
triangle 56 58 60
triangle 56 60 59
triangle 35 39 61
triangle 35 61 58
triangle 39 40 62
triangle 39 62 61
triangle 58 61 63
triangle 58 63 60
triangle 61 62 64
triangle 61 64 63
triangle 40 44 65
triangle 40 65 62
triangle 44 45 66
triangle 44 66 65
triangle 62 65 67
triangle 62 67 64
triangle 65 66 68
triangle 65 68 67
triangle 45 49 69
triangle 45 69 66
triangle 49 50 70
triangle 49 70 69
triangle 66 69 71
triangle 66 71 68
triangle 69 70 72
triangle 69 72 71
triangle 50 51 73
triangle 50 73 72
triangle 51 52 74
triangle 51 74 73
triangle 54 53 75
triangle 54 75 76
triangle 53 55 77
triangle 53 77 75
triangle 55 59 78
triangle 55 78 79
triangle 59 60 80
triangle 59 80 78
triangle 79 78 81
triangle 79 81 77
triangle 78 80 82
triangle 78 82 81
triangle 60 63 83
triangle 60 83 80
triangle 63 64 84
triangle 63 84 83
triangle 80 83 85
triangle 80 85 82
triangle 83 84 86
triangle 83 86 85
triangle 64 67 87
triangle 64 87 84
triangle 67 68 88
triangle 67 88 87
triangle 84 87 89
triangle 84 89 86
triangle 87 88 90
triangle 87 90 89
triangle 68 71 91
triangle 68 91 88
triangle 71 72 92
triangle 71 92 91
triangle 88 91 93
triangle 88 93 90
triangle 91 92 94
triangle 91 94 93
triangle 72 73 95
triangle 72 95 94
triangle 73 74 96
triangle 73 96 95
triangle 76 75 97
triangle 76 97 98
triangle 75 77 99
triangle 75 99 97
triangle 77 81 100
triangle 77 100 101
triangle 81 82 102
triangle 81 102 100
triangle 101 100 103
triangle 101 103 99
triangle 100 102 104
triangle 100 104 103
triangle 82 85 105
triangle 82 105 102
triangle 85 86 106
triangle 85 106 105
triangle 102 105 107
triangle 102 107 104
triangle 105 106 108
triangle 105 108 107
triangle 86 89 109
triangle 86 109 106
triangle 89 90 110
triangle 89 110 109
triangle 106 109 111
triangle 106 111 108
triangle 109 110 112
triangle 109 112 111
triangle 90 93 113
triangle 90 113 110
triangle 93 94 114
triangle 93 114 113
triangle 110 113 115
triangle 110 115 112
triangle 113 114 116
triangle 113 116 115
triangle 94 95 117
triangle 94 117 116
triangle 95 96 118
triangle 95 118 117
triangle 98 97 119
triangle 98 119 120
triangle 97 99 121
triangle 97 121 119
triangle 99 104 122
triangle 99 122 121
triangle 104 108 123
triangle 104 123 122
triangle 108 112 124
triangle 108 124 123
triangle 112 116 125
triangle 112 125 124
triangle 116 117 126
triangle 116 126 125
triangle 117 118 127
triangle 117 127 126
triangle 120 119 128
triangle 120 128 129
triangle 119 121 130
triangle 119 130 128
triangle 121 122 131
triangle 121 131 130
triangle 122 123 132
triangle 122 132 131
triangle 123 124 133
triangle 123 133 132
triangle 124 125 134
triangle 124 134 133
triangle 125 126 135
triangle 125 135 134
triangle 126 127 136
triangle 126 136 135
