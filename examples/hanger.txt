# A frame that hangs from the ceiling, with the weight at its lowest joint.
title Hanging frame
unit lb

joint A 0 20
joint B 14 20
joint C 28 20
joint D 7 10
joint E 21 10
joint F 14 0

support A pin
support B pin
support C pin
load F

#          pull push
member A D   60   25
member B D   22   25
member B E   30   25
member C E   75   25
member D E   60   40
member D F   90   25
member E F   90   25
member B F   20   10
