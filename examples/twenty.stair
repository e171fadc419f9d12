# A stair tower of twenty flights, which has no layout until many of its landings are changed.
rise 150 to 190
going 230 to 300
level L0: height 0, finish 20
flight F1: length 2600, finish 25
level L1: height 1480, pack 20, finish 20
flight F2: length 2600, finish 25
level L2: height 3013, pack 20, finish 20
flight F3: length 2600, finish 25
level L3: height 4634, pack 20, finish 20
flight F4: length 2600, finish 25
level L4: height 5998, pack 20, finish 20
flight F5: length 2600, finish 25
level L5: height 7586, pack 20, finish 20
flight F6: length 2600, finish 25
level L6: height 9063, pack 20, finish 20
flight F7: length 2600, finish 25
level L7: height 10439, pack 20, finish 20
flight F8: length 2600, finish 25
level L8: height 11869, pack 20, finish 20
flight F9: length 2600, finish 25
level L9: height 13276, pack 20, finish 20
flight F10: length 2600, finish 25
level L10: height 14816, pack 20, finish 20
flight F11: length 2600, finish 25
level L11: height 16406, pack 20, finish 20
flight F12: length 2600, finish 25
level L12: height 17882, pack 20, finish 20
flight F13: length 2600, finish 25
level L13: height 19426, pack 20, finish 20
flight F14: length 2600, finish 25
level L14: height 21054, pack 20, finish 20
flight F15: length 2600, finish 25
level L15: height 22456, pack 20, finish 20
flight F16: length 2600, finish 25
level L16: height 24099, pack 20, finish 20
flight F17: length 2600, finish 25
level L17: height 25576, pack 20, finish 20
flight F18: length 2600, finish 25
level L18: height 26932, pack 20, finish 20
flight F19: length 2600, finish 25
level L19: height 28392, pack 20, finish 20
flight F20: length 2600, finish 25
level L20: height 29950, pack 0, finish 20
