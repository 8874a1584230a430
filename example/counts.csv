site,date,start,minutes,from,turn,car,truck,bicycle
oak,2026-09-15,07:00,15,north,left,7,1,0
oak,2026-09-15,07:00,15,north,straight,22,2,0
oak,2026-09-15,07:00,15,north,right,7,0,0
oak,2026-09-15,07:00,15,east,straight,53,3,4
oak,2026-09-15,07:00,15,east,right,7,0,0
oak,2026-09-15,07:00,15,south,left,5,0,1
oak,2026-09-15,07:00,15,south,straight,21,1,1
oak,2026-09-15,07:00,15,south,right,9,1,0
oak,2026-09-15,07:00,15,west,left,6,2,0
oak,2026-09-15,07:00,15,west,straight,86,3,4
oak,2026-09-15,07:00,15,west,right,8,1,0
oak,2026-09-15,07:15,15,north,left,11,0,0
oak,2026-09-15,07:15,15,north,straight,25,5,1
oak,2026-09-15,07:15,15,north,right,7,0,1
oak,2026-09-15,07:15,15,east,straight,63,6,4
oak,2026-09-15,07:15,15,east,right,7,2,1
oak,2026-09-15,07:15,15,south,left,7,1,0
oak,2026-09-15,07:15,15,south,straight,27,0,1
oak,2026-09-15,07:15,15,south,right,12,0,1
oak,2026-09-15,07:15,15,west,left,10,0,0
oak,2026-09-15,07:15,15,west,straight,102,7,7
oak,2026-09-15,07:15,15,west,right,11,0,1
oak,2026-09-15,07:30,15,north,left,14,0,0
oak,2026-09-15,07:30,15,north,straight,34,4,1
oak,2026-09-15,07:30,15,north,right,9,2,0
oak,2026-09-15,07:30,15,east,straight,91,4,5
oak,2026-09-15,07:30,15,east,right,12,0,0
oak,2026-09-15,07:30,15,south,left,7,2,1
oak,2026-09-15,07:30,15,south,straight,33,1,0
oak,2026-09-15,07:30,15,south,right,15,1,1
oak,2026-09-15,07:30,15,west,left,11,1,0
oak,2026-09-15,07:30,15,west,straight,118,7,4
oak,2026-09-15,07:30,15,west,right,14,0,0
oak,2026-09-15,07:45,15,north,left,17,0,0
oak,2026-09-15,07:45,15,north,straight,43,4,3
oak,2026-09-15,07:45,15,north,right,13,0,0
oak,2026-09-15,07:45,15,east,straight,106,5,2
oak,2026-09-15,07:45,15,east,right,13,1,1
oak,2026-09-15,07:45,15,south,left,9,1,1
oak,2026-09-15,07:45,15,south,straight,40,0,1
oak,2026-09-15,07:45,15,south,right,16,1,1
oak,2026-09-15,07:45,15,west,left,15,0,1
oak,2026-09-15,07:45,15,west,straight,163,5,9
oak,2026-09-15,07:45,15,west,right,18,0,1
oak,2026-09-15,08:00,15,north,left,15,0,1
oak,2026-09-15,08:00,15,north,straight,43,2,1
oak,2026-09-15,08:00,15,north,right,10,2,0
oak,2026-09-15,08:00,15,east,straight,98,7,1
oak,2026-09-15,08:00,15,east,right,12,0,1
oak,2026-09-15,08:00,15,south,left,10,1,0
oak,2026-09-15,08:00,15,south,straight,29,3,5
oak,2026-09-15,08:00,15,south,right,16,0,0
oak,2026-09-15,08:00,15,west,left,15,0,0
oak,2026-09-15,08:00,15,west,straight,136,6,5
oak,2026-09-15,08:00,15,west,right,16,1,0
oak,2026-09-15,08:15,15,north,left,11,1,1
oak,2026-09-15,08:15,15,north,straight,39,0,1
oak,2026-09-15,08:15,15,north,right,11,0,0
oak,2026-09-15,08:15,15,east,straight,88,7,0
oak,2026-09-15,08:15,15,east,right,11,1,0
oak,2026-09-15,08:15,15,south,left,9,0,1
oak,2026-09-15,08:15,15,south,straight,29,2,0
oak,2026-09-15,08:15,15,south,right,15,0,0
oak,2026-09-15,08:15,15,west,left,12,1,0
oak,2026-09-15,08:15,15,west,straight,121,4,4
oak,2026-09-15,08:15,15,west,right,12,2,0
oak,2026-09-15,08:30,15,north,left,11,0,0
oak,2026-09-15,08:30,15,north,straight,31,2,1
oak,2026-09-15,08:30,15,north,right,8,0,1
oak,2026-09-15,08:30,15,east,straight,79,2,2
oak,2026-09-15,08:30,15,east,right,9,0,1
oak,2026-09-15,08:30,15,south,left,8,0,0
oak,2026-09-15,08:30,15,south,straight,28,0,1
oak,2026-09-15,08:30,15,south,right,12,0,1
oak,2026-09-15,08:30,15,west,left,8,1,1
oak,2026-09-15,08:30,15,west,straight,104,9,4
oak,2026-09-15,08:30,15,west,right,12,0,0
oak,2026-09-15,08:45,15,north,left,10,0,0
oak,2026-09-15,08:45,15,north,straight,27,1,1
oak,2026-09-15,08:45,15,north,right,6,1,1
oak,2026-09-15,08:45,15,east,straight,69,2,1
oak,2026-09-15,08:45,15,east,right,8,0,0
oak,2026-09-15,08:45,15,south,left,7,0,0
oak,2026-09-15,08:45,15,south,straight,21,2,0
oak,2026-09-15,08:45,15,south,right,12,0,0
oak,2026-09-15,08:45,15,west,left,9,0,0
oak,2026-09-15,08:45,15,west,straight,85,5,3
oak,2026-09-15,08:45,15,west,right,10,1,0
elm,2026-09-15,07:00,15,east,left,7,0,0
elm,2026-09-15,07:00,15,east,straight,55,2,1
elm,2026-09-15,07:00,15,south,left,9,1,0
elm,2026-09-15,07:00,15,south,right,12,0,0
elm,2026-09-15,07:00,15,west,straight,80,5,4
elm,2026-09-15,07:00,15,west,right,11,1,0
elm,2026-09-15,07:15,15,east,left,9,0,0
elm,2026-09-15,07:15,15,east,straight,72,2,2
elm,2026-09-15,07:15,15,south,left,12,0,0
elm,2026-09-15,07:15,15,south,right,16,0,0
elm,2026-09-15,07:15,15,west,straight,113,5,4
elm,2026-09-15,07:15,15,west,right,13,1,0
elm,2026-09-15,07:30,15,east,left,7,3,1
elm,2026-09-15,07:30,15,east,straight,85,5,1
elm,2026-09-15,07:30,15,south,left,13,1,1
elm,2026-09-15,07:30,15,south,right,16,1,3
elm,2026-09-15,07:30,15,west,straight,128,6,6
elm,2026-09-15,07:30,15,west,right,17,0,0
elm,2026-09-15,07:45,15,east,left,13,0,1
elm,2026-09-15,07:45,15,east,straight,105,9,4
elm,2026-09-15,07:45,15,south,left,17,1,1
elm,2026-09-15,07:45,15,south,right,21,3,0
elm,2026-09-15,07:45,15,west,straight,153,11,7
elm,2026-09-15,07:45,15,west,right,20,1,0
elm,2026-09-15,08:00,15,east,left,12,1,0
elm,2026-09-15,08:00,15,east,straight,90,5,2
elm,2026-09-15,08:00,15,south,left,14,1,2
elm,2026-09-15,08:00,15,south,right,20,2,0
elm,2026-09-15,08:00,15,west,straight,147,10,8
elm,2026-09-15,08:00,15,west,right,18,2,0
elm,2026-09-15,08:15,15,east,left,11,0,0
elm,2026-09-15,08:15,15,east,straight,79,5,4
elm,2026-09-15,08:15,15,south,left,14,0,0
elm,2026-09-15,08:15,15,south,right,15,3,1
elm,2026-09-15,08:15,15,west,straight,129,7,5
elm,2026-09-15,08:15,15,west,right,15,0,2
elm,2026-09-15,08:30,15,east,left,8,2,0
elm,2026-09-15,08:30,15,east,straight,74,3,5
elm,2026-09-15,08:30,15,south,left,13,0,0
elm,2026-09-15,08:30,15,south,right,14,2,1
elm,2026-09-15,08:30,15,west,straight,122,5,3
elm,2026-09-15,08:30,15,west,right,12,1,3
elm,2026-09-15,08:45,15,east,left,8,0,0
elm,2026-09-15,08:45,15,east,straight,60,3,5
elm,2026-09-15,08:45,15,south,left,,,
elm,2026-09-15,08:45,15,south,right,14,1,0
elm,2026-09-15,08:45,15,west,straight,91,7,5
elm,2026-09-15,08:45,15,west,right,10,0,2
quay,2026-09-17,07:00,15,north,left,11,0,0
quay,2026-09-17,07:00,15,north,straight,17,0,0
quay,2026-09-17,07:00,15,north,right,7,1,1
quay,2026-09-17,07:00,15,east,left,5,0,0
quay,2026-09-17,07:00,15,east,straight,45,3,4
quay,2026-09-17,07:00,15,west,straight,74,2,5
quay,2026-09-17,07:00,15,west,right,6,2,1
quay,2026-09-17,07:15,15,north,left,10,1,1
quay,2026-09-17,07:15,15,north,straight,18,3,0
quay,2026-09-17,07:15,15,north,right,9,1,0
quay,2026-09-17,07:15,15,east,left,6,0,0
quay,2026-09-17,07:15,15,east,straight,59,2,2
quay,2026-09-17,07:15,15,west,straight,78,6,4
quay,2026-09-17,07:15,15,west,right,7,1,2
quay,2026-09-17,07:30,15,north,left,17,0,0
quay,2026-09-17,07:30,15,north,straight,24,1,2
quay,2026-09-17,07:30,15,north,right,12,1,0
quay,2026-09-17,07:30,15,east,left,6,3,0
quay,2026-09-17,07:30,15,east,straight,76,2,3
quay,2026-09-17,07:30,15,west,straight,111,4,4
quay,2026-09-17,07:30,15,west,right,11,1,1
quay,2026-09-17,07:45,15,north,left,17,1,1
quay,2026-09-17,07:45,15,north,straight,31,0,3
quay,2026-09-17,07:45,15,north,right,15,0,1
quay,2026-09-17,07:45,15,east,left,10,0,0
quay,2026-09-17,07:45,15,east,straight,96,5,7
quay,2026-09-17,07:45,15,west,straight,123,5,8
quay,2026-09-17,07:45,15,west,right,14,2,0
quay,2026-09-17,08:00,15,north,left,19,0,1
quay,2026-09-17,08:00,15,north,straight,34,1,0
quay,2026-09-17,08:00,15,north,right,15,1,0
quay,2026-09-17,08:00,15,east,left,10,0,0
quay,2026-09-17,08:00,15,east,straight,92,3,3
quay,2026-09-17,08:00,15,west,straight,138,4,6
quay,2026-09-17,08:00,15,west,right,15,0,0
quay,2026-09-17,08:15,15,north,left,19,0,0
quay,2026-09-17,08:15,15,north,straight,25,6,1
quay,2026-09-17,08:15,15,north,right,14,1,0
quay,2026-09-17,08:15,15,east,left,8,0,1
quay,2026-09-17,08:15,15,east,straight,80,3,8
quay,2026-09-17,08:15,15,west,straight,128,2,3
quay,2026-09-17,08:15,15,west,right,13,0,2
quay,2026-09-17,08:30,15,north,left,17,1,0
quay,2026-09-17,08:30,15,north,straight,27,1,2
quay,2026-09-17,08:30,15,north,right,13,0,0
quay,2026-09-17,08:30,15,east,left,8,0,0
quay,2026-09-17,08:30,15,east,straight,85,5,4
quay,2026-09-17,08:30,15,west,straight,124,4,6
quay,2026-09-17,08:30,15,west,right,13,0,0
quay,2026-09-17,08:45,15,north,left,10,1,2
quay,2026-09-17,08:45,15,north,straight,18,1,3
quay,2026-09-17,08:45,15,north,right,11,0,0
quay,2026-09-17,08:45,15,east,left,7,0,0
quay,2026-09-17,08:45,15,east,straight,60,2,3
quay,2026-09-17,08:45,15,west,straight,92,4,2
quay,2026-09-17,08:45,15,west,right,9,1,1
