P1
# The word BLOOM
31 9
0000000000000000000000000000000
0111100100000111110111110110110
0100100100000100010100010111110
0100100100000100010100010101010
0111110100000100010100010101010
0100010100000100010100010100010
0100010100000100010100010100010
0111110111110111110111110100010
0000000000000000000000000000000
