Any one of these would give a layout:

1. pack 'L1' 52 more, pack 'L2' 71 more, pack 'L3' 2 more, pack 'L4' 35 more, pack 'L6' 73 more, pack 'L7' 94 more, pack 'L8' 60 more, pack 'L9' 50 more, pack 'L10' 62 more, pack 'L11' 24 more, pack 'L12' 100 more, pack 'L13' 107 more, pack 'L14' 31 more, pack 'L15' 26 more, pack 'L16' 90 more, pack 'L17' 9 more, pack 'L18' 50 more; steps 10 + 10 + 10 + 9 + 10 + 10 + 9 + 9 + 9 + 10 + 10 + 10 + 10 + 10 + 9 + 11 + 9 + 9 + 9 + 10
  level L1: height 1480, pack 72, finish 20
  level L2: height 3013, pack 91, finish 20
  level L3: height 4634, pack 22, finish 20
  level L4: height 5998, pack 55, finish 20
  level L6: height 9063, pack 93, finish 20
  level L7: height 10439, pack 114, finish 20
  level L8: height 11869, pack 80, finish 20
  level L9: height 13276, pack 70, finish 20
  level L10: height 14816, pack 82, finish 20
  level L11: height 16406, pack 44, finish 20
  level L12: height 17882, pack 120, finish 20
  level L13: height 19426, pack 127, finish 20
  level L14: height 21054, pack 51, finish 20
  level L15: height 22456, pack 46, finish 20
  level L16: height 24099, pack 110, finish 20
  level L17: height 25576, pack 29, finish 20
  level L18: height 26932, pack 70, finish 20

2. pack 'L1' 29 more, pack 'L2' 24 more, cut 'L3' by 50, cut 'L4' by 39, pack 'L5' 35 more, cut 'L6' by 48, cut 'L7' by 49, pack 'L8' 30 more, cut 'L11' by 56, cut 'L12' by 4, cut 'L13' by 20, pack 'L14' 14 more, pack 'L16' 25 more, cut 'L17' by 58, cut 'L18' by 39, pack 'L19' 10 more; steps 10 + 10 + 10 + 9 + 11 + 9 + 9 + 10 + 9 + 10 + 10 + 10 + 10 + 11 + 9 + 11 + 9 + 9 + 10 + 10
  level L1: height 1480, pack 49, finish 20
  level L2: height 3013, pack 44, finish 20
  level L3: height 4584, pack 70, finish 20
  level L4: height 5959, pack 59, finish 20
  level L5: height 7586, pack 55, finish 20
  level L6: height 9015, pack 68, finish 20
  level L7: height 10390, pack 69, finish 20
  level L8: height 11869, pack 50, finish 20
  level L11: height 16350, pack 76, finish 20
  level L12: height 17878, pack 24, finish 20
  level L13: height 19406, pack 40, finish 20
  level L14: height 21054, pack 34, finish 20
  level L16: height 24099, pack 45, finish 20
  level L17: height 25518, pack 78, finish 20
  level L18: height 26893, pack 59, finish 20
  level L19: height 28392, pack 30, finish 20
