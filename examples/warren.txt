# No member is spare, so the first break brings it down.
title Warren truss

joint A 0 0
joint B 11 0
joint C 22 0
joint D 33 0
joint E 44 0
joint F 5.5 9
joint G 16.5 9
joint H 27.5 9
joint I 38.5 9

support A pin
support E roller
load C

#          pull push
member A B  400  150
member B C  400  150
member C D  400  150
member D E  400  150
member F G  400  150
member G H  400  150
member H I  400  150
member A F  400  150
member F B  400  150
member B G  400  150
member G C  400  150
member C H  400  150
member H D  400  150
member D I  400  150
member I E  400  150
