48bb25cf859c
e6bd47e0aac9
b94dacabea3b
640d019bc8f0
794fdb3269a4
c2f2d134bd7f
5c7316e806e3
0ee4dd380434
9bcb230656dd
87969acde5ff
2597b8ad0092
d6e78c2205f2
1d96880913cb
2403c5c3e46a
d025c3a840d3
9ce9f9fdd60b
4e6fa5a8218a
5e0a071eddbe
9e9db23243f0
f7e36e732f89
15e751415a38
42d6689406e9
26abe47850b7
5507f7db7607
3421e8577a13
a090345212e9
15c2d8445e24
f5437b91d516
0af0aa92bf33
b8023578e7af
12c143731332
f77bb76f34c6
ab6fc749483e
3b391299e08d
358446b68e11
e2234060acfd
0c978f9fbac0
723a1f7c07e0
442b0ea02dd5
8a91bbe88976
250770ed2024
7bf9c06de194
2b17dd7a8eed
4a20477c8293
26e3a4191e4a
b77eb61e14c4
3a565e31b9c0
1468f4e0da1b
8522da868e07
44a70a458c0e
7fd1c3dcf54c
7976e76b0643
f3f0ec3c3917
eab0baadfbb5
271ca2313468
f642193151cc
2c1c02214bbe
2b1f1f3e709b
ebc251a32b5e
d90888bf55d6
cc915cc7038b
f045c61b4be4
396befdcf2c9
70604b5ce83c
d45bcd5d3149
c52ae10d26ec
f88679d05b61
4c1d13f097ac
e98d789d8f90
c1d4c3afedc3
a0475dcda60a
a54496901aa8
7e95ccd35252
cc4580416b03
a22094e6f611
00d8fdb819f5
2113e7c633ad
88569512f3b9
610ecdd44ef0
fcc53f9fcb3f
586662ed2784
d542fbd821af
fe5e586c0afa
565df15e1ac9
7e658a658bc8
5bda43e4e304
f6fd48714757
60ad274996e0
d150b72d3f46
dc0abfc71209
01b786a71e93
d485f00d666c
456115e0f544
2448dbabfa26
b5309f7809af
633a73580b23
7906a18b2c78
4b274320b980
aceb6e45e88d
a3cb2e1238a1
