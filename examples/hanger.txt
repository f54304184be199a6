# The ties in the middle go first, and the outer ones take over until one of those goes too.
title Hanging frame
unit lb

joint A 0 20
joint B 10 20
joint C 20 20
joint D 30 20
joint E 40 20
joint F 20 8
joint G 13 3
joint H 27 3
joint I 20 -1

support A pin
support B pin
support C pin
support D pin
support E pin
load I

#          pull push
member A F   95   10
member B F   34   10
member C F   20   10
member D F   48   10
member E F  120   10
member F G  150   90
member F H  150   90
member G H  150  200
member G I  150   90
member H I  150   90
