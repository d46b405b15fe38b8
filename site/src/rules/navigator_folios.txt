e6b5103f565d
bf85e2ec0d63
36d53d5f11b4
13f2b798795c
7dfebbe9de92
96eedc6276a1
2718e0a59ed6
e52e850f8e9a
2c75bbbcd28e
b30c5e975ea5
780d83db2709
b470e253a7db
c5a3d1bdf7b3
5001b6f585a0
b42e1565dbf0
7326c770c00f
45b1461fe4b0
427c8adbe061
a044bf7925d8
e3d9bc424460
60f48469dab6
22ffcf7653d8
e74b5dd0bf46
69d7c7878991
94a79562ed6c
da18ac047121
4940b9acc916
92a3699f358b
3e7452ca1e17
abdd09bd4e35
f0c511782784
12822174b950
87e8da147970
8be054fe4003
1f08f1a5d6cd
0cfd424a0783
6a14a83c2307
54e0bda841b0
29a30972c104
4764f4a955ec
6981262f7669
4e79c8639dbc
99da215d6d90
9e4a5c245ee5
58c31682b60a
03bcd93c414f
be52e3cd431b
541ffc3f2fb7
3c906cd145c6
7e0a48bc9269
6b70d564ee56
4ec9d7a72e76
7a380cf07a3e
1e8b09b5a08e
96576809169e
28b6fe380359
8d44989ef025
60bd9863c189
5cc595d3c702
461a19dc4ad6
deac4798fd3c
fde77220328a
f5daae350648
9fc79e9f2a70
d84025f24ffa
b83554e9ffe5
b858fa9c2856
ed6344c57b7f
c095098dbc9e
3603fc26ca13
a2dfe1ef3536
df586ce7735d
6982751ea3cd
44742ae65ff3
5ef49360f0f1
50101b46770d
14006ee2586f
0faba8571123
a0c821567c4a
734837082152
cd02fde7e194
3725c855c250
c186a061df0d
61aa9d0f267d
593dbd9a7225
947b711e95d9
c28232b332bb
a3a18dde297a
ca7f7a34480c
2195009ed722
48db2ecdb9c8
eb8cfec6f874
d9784caa5d42
3434b053171b
b01f0d89a233
18da032e90d5
9d612c5d73db
3ea662e37008
2215d9543323
11e517c13d35
