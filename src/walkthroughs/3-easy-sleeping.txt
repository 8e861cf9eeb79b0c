Let the Buffalo Go · No. 3 · easy · sleeping

Throughout, a piece can't get a square from which it would strike the buffalo, or one that's out
of its reach: too far from its thumbprint, by way of squares that it can still get, for the
squares that it has left to spend.

Only the 12th piece can get H3.
Only the 9th piece can get E7.
Only the 2nd piece can get J5.
Only the 4th piece can get B10 C10 D10.
Only the 4th piece can get A10.
Only the 6th piece can get B2.
Only the 7th piece can get A5 A6.
From its thumbprint, the 3rd piece can only grow into I9.
From its thumbprint, the 8th piece can only grow into H9.
Only the 9th piece can get F7 F8 E9.
Only the 11th piece can get D8 D9.
Only the 9th piece can get E8.
The 3rd piece can't have K8, or it would block an earlier piece.
Only the 2nd piece can get J7.
The 5th piece can't have K5 K7 K8, or it would block an earlier piece.
Only the 2nd piece can get K5 K7 K8.
Only the 3rd piece can get J10 K10.
Only the 4th piece can get F10.
Only the 8th piece can get F9 G9.
Only the 7th piece can get A7.
Only the 2nd piece can get K6.
Only the 3rd piece can get J9 K9.
The 3rd piece has just enough room, so it takes I10.
Only the 6th piece can get A1.
Only the 10th piece can get E1.
Only the 4th piece can get G10 H10.
Only the 7th piece can get A8 A9.
Only the 6th piece can get A2 A3.
Only the 10th piece can get C1 D1.
Only the 1st piece can get G1.
Only the 12th piece can get G2.
Only the 12th piece can get H2.
Only the 1st piece can get H1 I1.
Only the 5th piece can get I2 J2 K3.
Only the 1st piece can get J1.
The 5th piece has just enough room, so it takes K2.

Each square's turn to leave:

     A  B  C  D  E  F  G  H  I  J  K
 1   6  6 10 10 10 10  1  1  1  1  1
 2   6  6  #  #  #  # 12 12  5  5  5
 3   6  #  #  #  #  #  # 12 12  #  5
 4   7  #  #  #  #  #  #  #  #  #  5
 5   7  #  #  #  #  #  #  #  #  2  2
 6   7  #  #  #  #  #  #  #  #  #  2
 7   7  #  #  #  9  9  #  #  #  2  2
 8   7  # 11 11  9  9  9  8  3  2  2
 9   7  #  # 11  9  8  8  8  3  3  3
10   4  4  4  4  4  4  4  4  3  3  3
