Let the Buffalo Go · No. 1 · hard · curled

Throughout, a piece can't get a square from which it would strike the buffalo, or one that's out
of its reach: too far from its thumbprint, by way of squares that it can still get, for the
squares that it has left to spend.

Only the 12th piece can get L2 L3.
Only the 12th piece can get M2 M3.
Only the 6th piece can get I1 J1.
From its thumbprint, the 1st piece can only grow into M8.
Only the 12th piece can get M4.
Only the 12th piece can get M5.
From its thumbprint, the 8th piece can only grow into J9.
From its thumbprint, the 10th piece can only grow into D9.
The 2nd piece can't have E2 F2, or it would strike a waiting piece.
The 4th piece can't have G8 G9, or it would strike a waiting piece.
The 5th piece can't have B4, or it would strike a waiting piece.
The 7th piece can't have I10 J10, or it would strike a waiting piece.
The 8th piece can't have J10, or it would strike a waiting piece.
The 8th piece has just enough room, so it takes I9.
The 9th piece can't have E9 F9 G9 H9 L10 M10, or it would strike a waiting piece.
The 6th piece can't have D1, or it would block an earlier piece.
The 9th piece can't have B10 B11, or it would block an earlier piece.
The 10th piece can't have A10 B10 C10 D10 E10 F10 B11, or it would block an earlier piece.
Only the 4th piece can get A11.
The 11th piece can't have M9 F10, or it would block an earlier piece.
The 13th piece can't have A10 B10 C10 D10 E10 B11 D11, or it would block an earlier piece.
Only the 4th piece can get A10 B10 B11.
The 14th piece can't have B1 C1 C2, or it would block an earlier piece.
The 6th piece can't be finished without F1 G1 H1.
The 3rd piece can't have F2, or it would strike a waiting piece.
Only the 6th piece can get F2.
Only the 12th piece can get M1.
Only the 1st piece can get M7.
The 14th piece can't have A2 B2, or it would block an earlier piece.
The 2nd piece can't be finished without A2.
The 7th piece can't be finished without K11 L11.
The 11th piece can't have M11, or it would block an earlier piece.
Only the 7th piece can get M11.
The 10th piece can't be finished without E9 F9 G9.
The 11th piece can't have E11 F11 G11, or it would block an earlier piece.
Only the 9th piece can get G11.
The 11th piece can't be finished without J10.
The 13th piece can't be finished without B8.
The 4th piece can't have B7, or it would strike a waiting piece.
The 5th piece has only a few shapes. Of those that leave the others room, and no square out of their reach, all have B2 C2, and none has C1 C4 C5.
The 3rd piece has just enough room, so it takes B1 C1 D1 E1 E2.
The 6th piece has just enough room, so it takes L1.
The 12th piece has just enough room, so it takes M6.
The 1st piece has just enough room, so it takes M9.
From its thumbprint, the 2nd piece can only grow into A3.
From its thumbprint, the 2nd piece can only grow into A4.
From its thumbprint, the 7th piece can only grow into L10.
Only the 7th piece can get M10.
The 7th piece has just enough room, so it takes J11.
From its thumbprint, the 11th piece can only grow into I10.
From its thumbprint, the 14th piece can only grow into B4.
Only the 14th piece can get D4.
Only the 2nd piece can get A5 C5.
Only the 13th piece can get B7.
The 2nd piece can't have C4, or it would strike a waiting piece.
Only the 14th piece can get C4.
The 13th piece can't have B5, or it would block an earlier piece.
Only the 2nd piece can get B5.
The 11th piece can't be finished without H8 H9 H10.
The 10th piece has just enough room, so it takes G8 C9.
The 11th piece has just enough room, so it takes H11 I11.
The 2nd piece has only a few shapes. Of those that leave the others room, and no square out of their reach, all have A6, and none has B6 C6.
Only the 13th piece can get B6 C6.
Only the 4th piece can get A7 A8 A9.
Only the 9th piece can get D10 E10 F10 D11 E11 F11.
The 4th piece has only a few shapes. Of those that leave the others room, and no square out of their reach, all have C11, and none has C10.
Only the 9th piece can get C10.

Each square's turn to leave:

     A  B  C  D  E  F  G  H  I  J  K  L  M
 1   2  3  3  3  3  6  6  6  6  6  6  6 12
 2   2  5  5  3  3  6  #  #  #  # 12 12 12
 3   2 14  5  #  #  #  #  #  #  #  # 12 12
 4   2 14 14 14  #  #  #  #  #  #  #  # 12
 5   2  2  2  #  #  #  #  #  #  #  #  # 12
 6   2 13 13  #  #  #  #  #  #  #  #  # 12
 7   4 13  #  #  #  #  #  #  #  #  #  #  1
 8   4 13 13 10  #  # 10 11  #  #  #  1  1
 9   4  4 10 10 10 10 10 11  8  8  8  7  1
10   4  4  9  9  9  9  9 11 11 11 11  7  7
11   4  4  4  9  9  9  9 11 11  7  7  7  7
