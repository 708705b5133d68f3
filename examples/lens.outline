# What can be seen through a round lens.
display 960 1080
bits 4
corner 15040 8640
corner 14899 10263
corner 14480 11824
corner 13800 13262
corner 12884 14523
corner 11769 15558
corner 10497 16327
corner 9116 16800
corner 7680 16960
corner 6244 16800
corner 4863 16327
corner 3591 15558
corner 2476 14523
corner 1560 13262
corner 880 11824
corner 461 10263
corner 320 8640
corner 461 7017
corner 880 5456
corner 1560 4018
corner 2476 2757
corner 3591 1722
corner 4863 953
corner 6244 480
corner 7680 320
corner 9116 480
corner 10497 953
corner 11769 1722
corner 12884 2757
corner 13800 4018
corner 14480 5456
corner 14899 7017
