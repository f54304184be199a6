# Every member is one stick. Try it with --budget 32.
title Warren truss of sticks

#     length pull push buckle
stick  11.4   400  300   50

joint A 0 0
joint B 11.4 0
joint C 22.8 0
joint D 34.2 0
joint E 45.6 0
joint F 5.7 9
joint G 17.1 9
joint H 28.5 9
joint I 39.9 9

support A pin
support E roller
load C

member A B
member B C
member C D
member D E
member F G
member G H
member H I
member A F
member F B
member B G
member G C
member C H
member H D
member D I
member I E
