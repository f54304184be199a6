# Each inner panel has two diagonals, so the bridge can lose one of them and stand.
title Cross-braced bridge

joint A 0 0
joint B 10 0
joint C 20 0
joint D 30 0
joint E 40 0
joint F 50 0
joint G 60 0
joint H 10 9
joint I 20 12
joint J 30 13
joint K 40 12
joint L 50 9

support A pin
support G roller
load D 2
load C 1

# The chords are two sticks thick, so they're twice as stiff.
#          pull push stiffness
member A B  800  620  2
member B C  800  620  2
member C D  800  620  2
member D E  800  620  2
member E F  800  620  2
member F G  800  620  2
member A H  800  620  2
member H I  800  620  2
member I J  800  620  2
member J K  800  620  2
member K L  800  620  2
member L G  800  620  2

# Posts
member B H  400  150
member C I  400  150
member D J  400  150
member E K  400  150
member F L  400  150

# Diagonals
member B I  260   60
member H C  260   60
member C J  260   60
member I D  260   60
member D K  260   60
member J E  260   60
member E L  260   60
member K F  260   60
